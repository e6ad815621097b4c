# Notes

## Open questions about the spec
None.

## Rules that must always hold
1. The item that I'm moved to satisfies what I just asked for.
2. If any other item satisfies it, I'm moved, unless only my current item satisfies it along with all my earlier requests, or it's firm and my item already satisfies it, or each of those items breaks a firm request. If I stay, I keep all my earlier requests, and I'm told why.
3. A request is dropped only if no item, not even my current one, satisfies it along with my firm ones, my latest and the newer ones that I kept. So I lose none while an item satisfies them all, none that my new item satisfies, and none for the sake of an older one that isn't firm.
4. A request that my item satisfied once I'd made it stands, and my item goes on satisfying it, until I withdraw that very request or I'm told, once, that it was dropped. A firm request is never dropped.
5. Of the other items that satisfy my latest request and the ones that I keep, I'm moved to the most like the one I was looking at. If I avoid repeats, that's the most like it of those that I haven't seen, whenever there are any.
6. A step is marked as a repeat exactly when it moved me to an item that I'd seen.
7. An item that's past my limit by any amount, or whose value is unknown, never satisfies that limit.
8. Withdrawing a request removes just that one. My item stays, and the others keep their order.
9. An offer's count is exactly how many of the remaining items make that trade-off, and is never zero.
10. When I take an offer, firmly or not, I get what it said, and lose none of my requests.
11. If a remaining item is better in one number and worse in another, my first offer has both a gain and a loss, unless I asked for no offers.
12. If a plainly better item remains and I allow two offers, one of the first two counts such an item. An item is plainly better if it makes at least two gains and no loss.
13. What I'm told is true. The words say just the changes that they stand for, and the real reason that my item stayed. If firm requests are said to be in the way, withdrawing just those lets the same request move me, and I'm never told that I have to give up one that I could keep.
14. No catalog or request crashes the program that I'm using.

## Other rules
- A request of several changes is kept or dropped whole.
- When no other item satisfies a request that the current item does, the explanation doesn't mention the earlier requests, even if there are some.
- An unknown value is never lower, higher, the same or different. From an item with one, only `:to` and the limits can be met on that attribute.
- Two numbers that are less than `min_change` apart satisfy `:same`.
- Bundles of gains that tie in score and size are compared by their first attribute, then their second, and then their third.
- Ids, attributes' names and words are compared exactly, including their case.
