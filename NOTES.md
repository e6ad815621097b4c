# Notes

## Open questions about the spec
- **Does "oldest first" drop a request that wasn't in the way?** Here it does. After "same brand", "cheaper" and a "pricier" that clashes only with "cheaper", both earlier requests go, since "cheaper" can't go before an older one. Keeping "same brand" would honor more, but would drop a newer request ahead of an older one.
- **Which are "the remaining items"?** Here they're the items, other than the current one, that satisfy every request still standing. So taking an offer never costs a request, and there are no offers once the requests leave only the current item.
- **Should an offer be able to name any label?** Here it can name only a choice's commonest label among the remaining items, other than the current item's. So with three Bolts at my price and two cheaper Crests, there's no offer at all, though "cheaper, with brand Crest (2 items)" is true. Trying more labels would find it, but the search grows with the cube of their number, so it would need a limit.

## Rules that must always hold
1. The item that I'm moved to satisfies what I just asked for.
2. If any other item satisfies it, I'm moved, unless only my current item satisfies it along with all my earlier requests. If I stay, I keep all of those, and I'm told why.
3. My earlier requests are dropped oldest first, and only while no item, not even my current one, satisfies them all along with the latest. I'm told of each one, and the new item satisfies the rest.
4. No item that satisfies the same requests is more like the one I was looking at.
5. An offer's count is exactly how many of the remaining items make that trade-off, and is never zero.
6. When I take an offer, I get what it said, and lose none of my requests.
7. If a remaining item is better in one number and worse in another, my first offer has both a gain and a loss, unless I asked for no offers.
8. The words that I read say just the changes that they stand for, and the reason that my item stayed is true.
9. No catalog or request crashes the program that I'm using.

## Other rules
- A request that no other item satisfies isn't remembered, so it never costs a later one.
- A request of several changes is kept or dropped whole.
- A request that the current item satisfies, such as `:to` its own brand, still moves to another item if that costs no earlier request. If it would cost one, the item stays, and the request stands with the others.
- An item that was seen earlier may come up again.
- An unknown value is never lower, higher, the same or different. From an item with one, only `:to` can be met on that attribute.
- Two numbers that are less than `min_change` apart are the same.
- When no other item satisfies a request, the explanation names the first change that none makes, or else says that the changes only fail together.
- An offer is never all losses, and no two offers have just the same items.
- A bundle without both a gain and a loss is offered only when no true trade-off has anything to add.
- Ids, names, words and labels are compared exactly, including their case. A catalog is refused if it repeats an id, an attribute's name or a word.
