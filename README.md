# critique
"Like this, but cheaper." This package steers a buyer through a catalog. Each request moves to the most similar item that satisfies it, and honors the earlier requests where it can. Each step also offers the trade-offs that the remaining items really make, such as "cheaper and smaller but slower (12 items)". A buyer can set a limit such as a budget, make it firm so that it's never dropped, and withdraw it later. A session that's started with `avoid_repeats: true` prefers items that the buyer hasn't seen, and in any session a step's `is_repeat` says that it went back to one that they have.

Add it to a program with `stet add DIR shop/critique`, where DIR is this folder.

```stet
import shop/critique { Attribute, Catalog, Item, Session, Step }

fn show(wish: Str, step: Step) {
  Console.print("{wish}: {step.item.id}")
  if step.is_repeat { Console.print("  you saw this earlier") }
  if step.explanation is some(why) { Console.print("  stayed: {why}") }
  for request in step.dropped { Console.print("  dropped: {request}") }
  for offer in step.offers { Console.print("  offer: {offer}") }
}

fn main() {
  attributes: List<Attribute> = [
    Attribute.number("price", "cheaper", "pricier", better: :lower, min_change: 25),
    Attribute.number("weight", "lighter", "heavier", better: :lower),
    Attribute.choice("brand", weight: 0.25),
  ]

  catalog = Catalog.new(attributes, [
    Item { id: "Pro", values: [:number(1500), :number(1.4), :label("Acme")] },
    Item { id: "Plus", values: [:number(1200), :number(1.5), :label("Acme")] },
    Item { id: "Work", values: [:number(800), :number(2.1), :label("Acme")] },
    Item { id: "Basic", values: [:number(500), :number(2.3), :unknown] },
    Item { id: "Feather", values: [:number(1900), :number(0.9), :label("Crest")] },
  ])

  var session = Session.new(catalog, "Pro")
  for word in ["cheaper", "lighter", "lighter", "lighter"] { show(word, session.say(word)) }

  // The buyer sets a budget, finds that it's in the way, and withdraws it.
  show("budget", session.ask([:at_most("price", 1000)], firm: true))
  step = session.say("lighter")
  show("lighter", step)
  if step.explanation?.reason is some(:firm_in_the_way(requests)) {
    for request in requests { _ = session.withdraw(request) }
    show("lighter, with no budget", session.say("lighter"))
  }

  // This buyer isn't sent back to Pro, though it's more like Plus than Work is.
  var browsing = Session.new(catalog, "Pro", max_offers: 0, avoid_repeats: true)
  for _ in 0..3 { show("another Acme", browsing.ask([:to("brand", "Acme")])) }
}
```
That prints:
```text
cheaper: Plus
  offer: cheaper but heavier (2 items)
lighter: Pro
  you saw this earlier
  dropped: cheaper (from Pro)
  offer: lighter but pricier, with brand Crest (1 item)
lighter: Feather
lighter: Feather
  stayed: no other item fits "lighter"
budget: Work
  dropped: lighter (from Plus)
  dropped: lighter (from Pro)
  offer: cheaper but heavier (1 item)
lighter: Work
  stayed: no other item fits "lighter" without giving up "price at most 1000 (from Feather)"
  offer: cheaper but heavier (1 item)
lighter, with no budget: Plus
  you saw this earlier
  offer: lighter but pricier (2 items)
  offer: lighter but pricier, with brand Crest (1 item)
another Acme: Plus
another Acme: Work
another Acme: Plus
  you saw this earlier
```
demo/main.stet shops for a laptop in a CSV file. Build it with `stet build demo/main.stet -o tmp/demo`, and try `tmp/demo cheaper 1 lighter`, where a number takes that offer.

## Calls
| Call | What it does |
|-|-|
| `Attribute.number(name, lower_word, higher_word)` | Describes a number. `better` is the way that buyers like it to go, if any, and `min_change` is the least difference that counts. |
| `Attribute.choice(name)` | Describes a label, such as a brand. Both kinds take a `weight`, for how much they count toward similarity. |
| `Catalog.new(attributes, items)` | Checks the items, which each have one value for each attribute, in order. A number is an `Amount`, an exact decimal with six places, within about 9 trillion of zero. |
| `Session.new(catalog, id, max_offers = 3, avoid_repeats = false)` | Starts at an item. Sessions share the catalog's items, and a copy of a session is an undo point, with its own record of what's been seen. |
| `session.say("cheaper")` | Asks for one change by its word, and returns a `Step`. |
| `session.ask([:lower("price"), :same("brand")])` | Asks for several at once, as one request. The others are `:higher`, `:different` and `:to("brand", "Acme")`. |
| `session.ask([:at_most("price", 1000)])` | Sets a limit, alone or with other changes. The other limits are `:at_least` and `:other_than("brand", "Acme")`. |
| `session.ask(offer.changes)` | Takes an offer. |
| `session.ask(changes, firm: true)`, `.say(word, firm: true)` | Makes a firm request, which is never dropped. It stands with the others, with `is_firm` set. |
| `session.withdraw(request)` | Withdraws one request, taken from `session.requests` or an explanation, and returns the offers as they now are. The item stays. It fails with `:not_standing` for one that was already withdrawn or dropped, even if the same thing was asked for since. |
| `session.item()`, `.offers()`, `.requests`, `.remaining()` | Return the current item, its offers, the requests that stand, and the positions in `catalog.items` of the other items that satisfy them. |

A `Step` has the `item`, its `offers`, the `dropped` requests, and an `explanation` if the item stayed. The last three print as English, and have fields for wording them yourself. Its `is_repeat` is true if it moved to an item that was already seen. Only a caller's mistake, such as an unknown attribute, fails. A negative `weight` or `min_change` doesn't fit its type and panics in the caller, so check one that comes from outside with `Weight.of` or `Margin.of`.

## How it decides
- **A request is measured from the item where it was made.** "Cheaper" at a $900 item goes on meaning "under $900" until it's dropped.
- **A limit is exact and inclusive,** whatever the attribute's `min_change` or the current item's value. An unknown value never satisfies one.
- **Labels match exactly,** including their case, and one that no item has is accepted. So `:other_than("brand", "acme")` doesn't rule out an Acme, and nothing fits `:to("brand", "acme")`.
- **A request that only the current item satisfies stands.** The item stays, with the reason `:already_fits`. Nothing then remains, so there are no offers until it's dropped or withdrawn.
- **The item stays rather than break a firm request.** The reason is then `:firm_in_the_way(requests)`, and withdrawing those lets the same request move it. The words are "no other item fits … without giving up …" if each of those has to go, and otherwise "… along with all the firm requests, and one way out is to give up …". A firm request that the current item satisfies stands with no move, and the reason is `:firm_and_met`.
- **A withdrawal names one request, and not its words.** One that stood when a session was copied can be withdrawn in each copy. But requests that are made afterwards in different copies, or in separate sessions, may not be told apart. So after an undo, withdrawing a request that was undone may remove the same one made again.
- **Only the requests that are in the way are dropped.** When a move can't keep them all, the firm requests are kept, and the ordinary ones are taken from newest to oldest. Each is kept if another item satisfies it along with the latest and those kept so far. So one newer request outranks any number of older ordinary ones.
- **Avoiding a repeat never costs a request.** An item is seen once it has been the current one. With `avoid_repeats`, the requests to keep are settled as usual, and the move is to the most similar unseen item that satisfies them. If all that do were seen, it's to the most similar of those. Seen items still count among the remaining items and in the offers.
- **Similarity** is a weighted mean of each attribute's gap. For numbers that's their difference as a share of the catalog's range, so one far outlier makes an attribute count for less. For labels it's 0 or 1, and for an unknown value it's 1. Means are compared to twelve places, and a tie goes to the earlier item.
- **An offer** is two or three changes, counted among the remaining items. Apart from the case below, those with both a gain and a loss come first, and each is the bundle that covers the most of the items' changes that earlier offers didn't. For a choice, only the commonest other label is considered, so a bundle with a rarer label is never offered.
- **Items with no catch get the second offer.** A remaining item is *plainly better* if it makes at least two gains and no loss. If some remain and the first offer counts none of them, the second is two or three gains and nothing else. It's the bundle with the highest score, which is its number of changes times the plainly better items that make them all. A tie goes to fewer changes, and then to earlier attributes. It's counted and taken like any offer, so it may also count, and lead to, an item with a catch: "cheaper and faster" may be heavier.

A step looks at every item, and again for each request that stands, so a step after 400 requests that were all kept took 60 times as long as the first. A session also keeps 8 bytes for each request that has ever stood. With 20 attributes, bench/main.stet averaged 2 ms a step for 10,000 items, 35 ms for 100,000, and 1.2 s in 660 MB for a million. At worst, the search for offers grows with the cube of the number of attributes, so offers can take tens of seconds with hundreds of attributes. From an item in the middle of 100,000 with 300 attributes, they took about 40 s.

## What's proved
These hold for every catalog and every series of requests, firm or ordinary, and withdrawals, whether or not the session avoids repeats. The claims' terms are defined in rules.stet, similarity.stet and phrases.stet, apart from the code.

**Starting**
- `Catalog.new` keeps the attributes and items as given, in order. It fails exactly when an id, a name or a word is repeated, or an item's values don't fit.
- `Session.new` starts at the item with that id, with no requests, and avoids repeats just if it's asked to. It fails exactly when there's no such item.

**Moving**
- `ask` moves to another item that satisfies the request, or else stays and gives an explanation. It stays in just four cases, and the first that applies is the answer.
  1. The request is firm and the current item satisfies it. It's added to the earlier requests.
  2. No item satisfies it, not even the current one. The request isn't remembered.
  3. Only the current item satisfies it along with all the earlier requests. It's added to those.
  4. Every item that satisfies it breaks a firm request. As in case 2, it isn't remembered, even if it's firm itself.
- A request that the buyer's item satisfies once it's made always stands, whether or not the item moved. It goes on standing until it's withdrawn or reported as dropped.
- `ask` fails exactly when a request is empty, names an unknown attribute or doesn't suit the attribute's kind, and then it changes nothing.
- `say` keeps every promise of `ask`, for the change that its word stands for. So "cheaper" never moves to an item that costs as much, or has no price. It fails exactly when no attribute has that word, and then changes nothing.
- No request is dropped while any item, including the current one, satisfies them all.
- A request is dropped only if no item satisfies it along with the firm ones, the latest and the newer ones that were kept. So the new item never satisfies it, and it's never lost for the sake of an older one that isn't firm.
- After a move, the earlier requests that the new item satisfies stand in their old order, followed by the latest. Each of the others is reported once, oldest first.
- Of the other items that satisfy the latest request and the kept ones, a move goes to the nearest by `catalog.distance`, and a tie goes to the earlier in the catalog. In a session that avoids repeats, unseen items come before seen ones.
- That distance is the weighted mean of the gaps, in trillionths. Rounding puts it off by at most half a trillionth, plus 1/32,768 of one for each attribute. So items whose means are within about a trillionth of each other may come in either order. But an item that's at least as close in every attribute is never farther.

**Firm requests and withdrawing**
- The current item satisfies every request that stands, and no call but `withdraw` removes a firm one.
- When firm requests are in the way, withdrawing all of the ones that are named lets the same request move the item.
- They're named oldest first, and picked as dropped requests are, so newer firm requests are kept before older ones. That makes them one way out, and not always the only one.
- `withdraw` removes just the request that it's given, even if the same one was made twice. The item stays, the others keep their order, and its offers keep the promises below. It fails exactly when the request doesn't stand, and then changes nothing.
- A request that was withdrawn or dropped never stands again in that session, whatever is asked for later. So withdrawing it always fails.

**Repeats**
- At first only the starting item is seen. Each step adds just its own item, and `withdraw` changes nothing that's seen.
- A step's `is_repeat` is true exactly when it moved to an item that was already seen.
- In a session that avoids repeats, a step is never a repeat if an unseen item satisfies the latest request and the earlier ones that were kept.

**Offers**
- There are at most `max_offers`. Each is two or three changes that aren't all losses, with no limit among them, and its count is exactly how many remaining items make them, which is never zero.
- `ask` accepts any current offer, as a firm request or an ordinary one, moves to an item that makes its changes, and drops nothing.
- Unless `max_offers` is 0, there's an offer whenever a remaining item is lower or higher in two numbers and isn't worse in both. If one is better in one number and worse in another, the first offer has both a gain and a loss.
- If a plainly better item remains and `max_offers` is at least 2, one of the first two offers counts such an item.

**Words**
- The `text` of an offer or a request, standing or dropped, is the words for just its changes, with the losses after any "but". A request's also names the item where it was made.
- An explanation's reason is `:firm_and_met`, `:already_fits` or `:firm_in_the_way` exactly in cases 1, 3 and 4 above.
- In case 2, it names the first change that no other item makes, or if each is possible alone, says that they only fail together. It blames an unknown value exactly when that change compares with a value that the current item lacks.
- An explanation's `text` is true in all four cases. In case 4, it says "without giving up" exactly when each firm request that it names has to go, because no other item satisfies that one along with the latest. Otherwise it gives them as one way out.

**Crashes**
- No call panics, unless it runs out of memory or `catalog.distance` is given a position that isn't in the catalog. `Catalog.new`, `ask`, `say`, `withdraw` and `offers` always finish.

## What's only tested
- Against a slow model, on random walks through catalogs of up to six attributes of either kind: which bundles are offered and in what order, beyond the above, including that the offer for plainly better items is the bundle of gains that scores highest; which label an offer names, and that one is offered at all; that no two offers have the same items; and how an offer, a request or an explanation prints, including an offer's "(12 items)" and the digits of a limit's amount.
- By examples: which error a refused call gives, and its message; and that two items which are both exactly half way between two trillionths get the same distance.

Speed and memory were only measured, and the demo and the benchmark have no proofs.
