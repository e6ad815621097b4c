# Notes

## Open questions about the spec
None.

## Rules that must always hold
1. The item that I'm moved to satisfies what I just asked for.
2. If any other item satisfies it, I'm moved, unless only my current item satisfies it along with all my earlier requests, or it's firm and my item already satisfies it, or each of those items breaks a firm request. If I stay, I keep all my earlier requests, and I'm told why.
3. No request is dropped while any item, even my current one, satisfies them all along with the latest.
4. If I'm told that a request was dropped, no item satisfies it along with my firm ones, my latest and the newer ones that I kept. So my new item never satisfies it.
5. I never lose a request for the sake of an older one, unless that one is firm.
6. Every earlier request that I haven't withdrawn either still stands, and my item satisfies it, or is reported to me once as dropped.
7. No item that satisfies the same requests is more like the one I was looking at, unless I avoid repeats, and I'd seen that item but not my new one.
8. An offer's count is exactly how many of the remaining items make that trade-off, and is never zero.
9. When I take an offer, firmly or not, I get what it said, and lose none of my requests.
10. If a remaining item is better in one number and worse in another, my first offer has both a gain and a loss, unless I asked for no offers.
11. The words that I read say just the changes that they stand for, and the reason that my item stayed is true.
12. No catalog or request crashes the program that I'm using.
13. A firm request that stands goes on standing until I withdraw it, and all that time my item satisfies it.
14. If I'm told that firm requests are in the way, then withdrawing just those lets the same request move me.
15. An item that's past my limit by any amount, or whose value is unknown, never satisfies that limit.
16. Withdrawing a request removes just that one. My item stays, and the others keep their order.
17. When I avoid repeats, I'm not sent back to an item that I've seen if a new one would do. One would do if it satisfies my latest request and the earlier ones that I keep.
18. A step is marked as a repeat exactly when it moved me to an item that I'd seen.
19. A request that my item satisfied once I'd made it stands until I withdraw that very request, or I'm told that it was dropped.
20. I'm never told that I have to give up a firm request that I could keep.
21. If a plainly better item remains and I allow two offers, one of the first two counts such an item. An item is plainly better if it makes at least two gains and no loss.

## Other rules
- A request that no item satisfies isn't remembered, so it never costs a later one. Nor is one that firm requests are in the way of.
- A firm request that the current item satisfies always stands, and the item stays.
- So does an ordinary one that only the current item satisfies. Nothing then remains, and the explanation doesn't mention the earlier requests, even if there are some.
- The firm requests in the way are those that would be dropped if only they stood, and were ordinary. They're given oldest first.
- A request that's made twice stands twice, and each is withdrawn by itself. Once one is withdrawn or dropped, withdrawing it fails and changes nothing, even if the same thing was asked for since.
- A request of several changes is kept or dropped whole. A dropped request never comes back by itself.
- An ordinary request that the current item satisfies, such as `:to` its own brand, still moves to another item if that costs no earlier request. If it would cost one, the item stays, and the request stands with the others.
- An item is seen once it has been the current item, including the first. Withdrawing a request doesn't make it unseen. A copy of a session has seen what the original had, and then keeps its own record.
- Avoiding repeats only changes which item a move goes to. It never decides whether the item moves or which requests are dropped, and seen items still count among the remaining items and in the offers.
- An unknown value is never lower, higher, the same or different. From an item with one, only `:to` and the limits can be met on that attribute.
- Two numbers that are less than `min_change` apart are the same. A limit ignores `min_change`, and includes its bound.
- When no item satisfies a request, the explanation names the first change that none makes, or else says that the changes only fail together.
- The remaining items are the other items that satisfy every standing request, even if that leaves no offers.
- An offer names only a choice's commonest other label, since allowing more would crowd out offers such as "cheaper".
- An offer never contains a limit and is never all losses, and no two offers have just the same items.
- A bundle without both a gain and a loss is offered only when no true trade-off has anything to add, or as the second offer, for plainly better items.
- An unknown value, another label, or a change in a number that has no better way is neither a gain nor a loss, so an item with one can still be plainly better.
- Bundles of gains that tie in score and size are compared by their first attribute, then their second, and then their third.
- Ids, names, words and labels are compared exactly, including their case. A catalog is refused if it repeats an id, an attribute's name or a word.
