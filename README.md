# critique
This package steers a buyer through a catalog with requests such as "like this, but cheaper". You describe the catalog's attributes. Each request then moves to the most similar item that satisfies it, and honors the earlier requests where it can. Each step also offers the trade-offs that the remaining items really make.

## A first example
In a Stet project, run `stet add DIR shop/critique`, where DIR is this folder. Save this as shop.stet, and run `stet run shop.stet`.

```stet
import shop/critique { Attribute, Catalog, Item, Session }

fn laptops() -> Catalog {
  price = Attribute.number("price", "cheaper", "pricier", better: :lower)
  weight = Attribute.number("weight", "lighter", "heavier", better: :lower)
  Catalog.new([price, weight], [
    Item { id: "Pro", values: [:number(1500), :number(1.4)] },
    Item { id: "Plus", values: [:number(1200), :number(1.5)] },
    Item { id: "Work", values: [:number(800), :number(2.1)] },
    Item { id: "Basic", values: [:number(500), :number(2.3)] },
  ])
}

fn main() {
  var session = Session.new(laptops(), "Pro")
  step = session.say("cheaper")
  Console.print(step.item.id)
  for offer in step.offers { Console.print("offer: {offer}") }
}
```
It prints:
```text
Plus
offer: cheaper but heavier (2 items)
```
For a larger example, demo/main.stet shops in a CSV file. Build it with `stet build demo/main.stet -o tmp/demo`, and try `tmp/demo cheaper 1 lighter`, where a number takes that offer.

## Budgets, withdrawing and repeats
A request *stands* until it's dropped to make way for a newer one, or the buyer withdraws it. A *firm* request is never dropped, which suits a budget. Each example here is another body for `main` above.

```stet
var session = Session.new(laptops(), "Pro")
Console.print(session.ask([:at_most("price", 1000)], firm: true).item.id)
if session.say("lighter").explanation is some(why) { Console.print("{why}") }

_ = session.withdraw(session.requests[0])
Console.print(session.say("lighter").item.id)
```
```text
Work
no other item fits "lighter" without giving up "price at most 1000 (from Pro)"
Plus
```

A session can prefer items that the buyer hasn't seen. This one goes on to Work, though Pro is more like Plus, and only goes back once it has to.
```stet
var session = Session.new(laptops(), "Pro", avoid_repeats: true)
for _ in 0..3 {
  step = session.ask([:at_least("price", 800)])
  Console.print(if step.is_repeat { "{step.item.id} again" } else { step.item.id })
}
```
```text
Plus
Work
Plus again
```

## Calls
| Call | What it does |
|-|-|
| `Attribute.number(name, lower_word, higher_word)` | It describes a number. `better` is the way that buyers like it to go, if any, and `min_change` is the least difference that counts. |
| `Attribute.choice(name)` | It describes a label, such as a brand. Both kinds take a `weight`, for how much they count toward similarity. |
| `Catalog.new(attributes, items)` | It checks the items. Each has a `:number`, a `:label` or `:unknown` for each attribute, in order. |
| `Session.new(catalog, id, max_offers = 3, avoid_repeats = false)` | It starts at an item. Sessions share the catalog's items, and a copy of one is an undo point, with its own record of what's been seen. |
| `session.say("cheaper", firm = false)` | It asks for one change by its word. |
| `session.ask(changes, firm = false)` | It asks for several changes as one request. To take an offer, pass `offer.changes`. |
| `session.withdraw(request)` | It withdraws a request taken from `session.requests` or an explanation, and returns the offers as they now are. |
| `session.item()`, `.offers()`, `.requests` | They give the current item, its offers and the requests that stand, each with its `is_firm`. |
| `session.remaining()` | It gives the *remaining* items, which are the others that satisfy every standing request, as positions in `catalog.items`. |

A change is `:lower("price")`, `:higher`, `:same`, `:different` or `:to("brand", "Acme")`. It can also be a *limit*, which is `:at_most("price", 1000)`, `:at_least` or `:other_than("brand", "Acme")`.

`say` and `ask` return a `Step`. It has the `item`, `is_repeat`, the `offers`, the `dropped` requests, and an `explanation` if the item stayed. The last three print as English, and have fields for wording them yourself.

## What's proved
These rules hold for every catalog and every series of requests and withdrawals. The claims' terms are defined apart from the code, in rules.stet, rules/, similarity.stet and phrases.stet.

**Requests**
- A request is measured from the item where it was made. "Cheaper" at a $900 item goes on meaning "under $900", and never moves to an item that costs as much or has no price.
- A limit is exact and inclusive, whatever `min_change` is, and an unknown value never satisfies one.
- A request that the buyer's item satisfies once it's made stands, and their item goes on satisfying it, until it's withdrawn or reported as dropped. After that, it never stands again in that session.
- `withdraw` removes just the request that it's given, even if the same thing was asked for twice. The item stays, and the other requests keep their order.

**Staying.** A request moves to another item that satisfies it, except in four cases. The first that applies is the step's explanation, whose words are true, and nothing is dropped.
1. The request is firm and the current item satisfies it. The reason is `:firm_and_met`, and the request stands.
2. No item satisfies it, not even the current one, and it doesn't stand. The reason names the first change that no other item makes, as `:no_item`, or as `:unknown_value` if that compares with a value that the current item lacks. If each change is possible alone, it's `:not_together`.
3. Only the current item satisfies it along with all the earlier requests. The reason is `:already_fits`, and the request stands.
4. Every item that satisfies it breaks a firm request. It doesn't stand, even if it's firm itself. The reason is `:firm_in_the_way(requests)`, and withdrawing those lets the same request move the item. They're the ones that a move would drop if only the firm requests stood and were ordinary, oldest first. The words say "without giving up" exactly when each of them has to go, and otherwise give them as "one way out".

**Moving**
- A move keeps the firm requests, and takes the ordinary ones from newest to oldest. It keeps each if an item satisfies it along with the latest and those kept so far. So one newer request outranks any number of older ones, and none is dropped while any item satisfies them all.
- The kept requests stand in their old order, followed by the latest. The others are reported once, oldest first, and the new item satisfies none of them.
- The move goes to the nearest other item that satisfies the latest request and the kept ones. A tie goes to the earlier in the catalog.
- Nearness is `catalog.distance`, the weighted mean of each attribute's gap. For numbers, the gap is their difference as a share of the catalog's range. For labels it's 0 or 1, and for an unknown value it's 1. An item that's at least as close in every attribute is never farther.
- An item is *seen* once it has been the current one, including the first, and withdrawing doesn't change that. `is_repeat` is true exactly when a step moved to a seen item.
- With `avoid_repeats`, the requests to keep are settled as usual, so it never costs one. Then unseen items come before seen ones. Seen items still count among the remaining items and in the offers.

**Offers.** A change is a *gain* if it moves a number the `better` way, and a *loss* if it moves it the other way. Any other change is neither, and nor is an unknown value.
- There are at most `max_offers`. Each is two or three changes that aren't all losses, with no limit among them. Its count is exactly how many remaining items make them, and is never zero.
- Taking a current offer, firmly or not, moves to an item that makes its changes, and drops nothing.
- Unless `max_offers` is 0, there's an offer whenever a remaining item is lower or higher in two numbers and isn't worse in both. If one makes a gain and a loss, the first offer has both.
- An item is *plainly better* if it makes at least two gains and no loss. If one remains and `max_offers` is at least 2, one of the first two offers counts such an item.
- The `text` of an offer or a request says just its changes, with the losses after any "but". A request's also names the item where it was made.

**Starting and failing.** A call fails exactly when the caller has made one of these mistakes, and then it changes nothing.
- `Catalog.new` fails if an id, a name or a word is repeated, or an item's values don't fit. Otherwise it keeps the attributes and items as given.
- `Session.new` fails if no item has the id. Otherwise it starts there, with no requests and the settings that it was given.
- `ask` fails if a request is empty, names an unknown attribute or doesn't suit the attribute's kind. `say` fails if no attribute has the word, and `withdraw` fails if the request doesn't stand.

No call panics, apart from the cases under "Limitations". `Catalog.new`, `ask`, `say`, `withdraw` and `offers` always finish.

## What's only tested
These are compared with a slow model, on random walks through catalogs of up to six attributes:
- Each offer is the bundle that covers the most of the remaining items' changes that earlier offers didn't. One without both a gain and a loss only comes when no bundle with both has anything to add. No two offers have just the same items.
- The exception is when plainly better items remain and the first offer counts none. The second is then the two or three gains with the highest score, which is their number times the plainly better items that make them all. A tie goes to fewer changes, and then to earlier attributes.
- An offer names the right label, and labels are offered at all.
- Offers, requests and explanations print as they should, including an offer's "(12 items)" and the digits of a limit.

Examples test which error a refused call gives, and its message. They also test that two items exactly half way between two distances stay tied. Speed and memory were only measured, and the demo and the benchmark have no proofs.

## Limitations
- A number is an `Amount`, an exact decimal with six places, within about 9 trillion of zero.
- A negative `weight` or `min_change` panics in the caller, so check one from outside with `Weight.of` or `Margin.of`. A call also panics if memory runs out, or if `catalog.distance` is given a position that isn't in the catalog.
- Labels match exactly, including their case, and one that no item has is accepted. So `:other_than("brand", "acme")` doesn't rule out an Acme, and nothing fits `:to("brand", "acme")`.
- One far outlier widens an attribute's range, and so makes it count for less toward similarity.
- A distance is in whole trillionths. It's off by at most half of one, plus 1/32,768 of one for each attribute, so items within about a trillionth of each other may come in either order.
- While only the current item satisfies the standing requests, nothing remains, so there are no offers.
- Offers consider only a choice's commonest other label, since more would crowd out offers such as "cheaper". A bundle with a rarer label is never offered, even if it's the better deal.
- An offer of just gains may count, and lead to, an item with a catch. "Cheaper and faster" may be heavier.
- A request that stood when a session was copied can be withdrawn in each copy. But those made afterwards in different copies, or in separate sessions, may not be told apart. So after an undo, withdrawing a request that was undone may remove the same one made again.
- A step looks at every item, and again for each request that stands. After 400 requests that were all kept, a step took about 10 times as long as the first in one trial, and 60 times in another. A session also keeps 8 bytes for each request that has ever stood.
- At worst, the search for offers grows with the cube of the number of attributes. From an item in the middle of 100,000 with 300 attributes, offers took about 40 s. The benchmark starts at a random item, so it doesn't show this.

## Speed
The benchmark takes the numbers of items, attributes and steps:
```sh
stet build bench/main.stet -o tmp/bench
tmp/bench 100000 20 20
```
These times are for 20 attributes and 20 steps, and another machine may take twice as long. The mean depends on the number of steps, since offers take longer while many items remain.

| Items | Mean step | Slowest step | Peak memory |
|-|-|-|-|
| 10,000 | 1 ms | 4 ms | 14 MB |
| 100,000 | 12 ms | 55 ms | 70 MB |
| 1,000,000 | 0.25 s | 0.65 s | 690 MB |
