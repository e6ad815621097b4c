# critique
"Like this, but cheaper." This package steers a buyer through a catalog. Each request moves to the most similar item that satisfies it, and honors the earlier requests where it can. Each step also offers the trade-offs that the remaining items really make, such as "cheaper and smaller but slower (12 items)".

Add it to a program with `stet add DIR shop/critique`, where DIR is this folder.

```stet
import shop/critique { Attribute, Catalog, Item, Session }

fn main() {
  attributes: List<Attribute> = [
    Attribute.number("price", "cheaper", "pricier", better: :lower, min_change: 25),
    Attribute.number("weight", "lighter", "heavier", better: :lower),
    Attribute.choice("brand", weight: 0.25),
  ]

  catalog = Catalog.new(attributes, [
    Item { id: "Pro", values: [:number(1500), :number(1.4), :label("Acme")] },
    Item { id: "Plus", values: [:number(1200), :number(1.5), :label("Acme")] },
    Item { id: "Work", values: [:number(800), :number(2.1), :label("Acme")] },
    Item { id: "Basic", values: [:number(500), :number(2.3), :unknown] },
    Item { id: "Feather", values: [:number(1900), :number(0.9), :label("Crest")] },
  ])

  var session = Session.new(catalog, "Pro")
  for word in ["cheaper", "lighter", "lighter", "lighter"] {
    step = session.say(word)
    Console.print("{word}: {step.item.id}")
    if step.explanation is some(why) { Console.print("  stayed: {why}") }
    for request in step.dropped { Console.print("  dropped: {request}") }
    for offer in step.offers { Console.print("  offer: {offer}") }
  }
}
```
That prints:
```text
cheaper: Plus
  offer: cheaper but heavier (2 items)
lighter: Pro
  dropped: cheaper (from Pro)
  offer: lighter but pricier, with brand Crest (1 item)
lighter: Feather
lighter: Feather
  stayed: no other item fits "lighter"
```
demo/main.stet shops for a laptop in a CSV file. Build it with `stet build demo/main.stet -o tmp/demo`, and try `tmp/demo cheaper 1 lighter`, where a number takes that offer.

## Calls
| Call | What it does |
|-|-|
| `Attribute.number(name, lower_word, higher_word)` | Describes a number. `better` is the way that buyers like it to go, if any, and `min_change` is the least difference that counts. |
| `Attribute.choice(name)` | Describes a label, such as a brand. Both kinds take a `weight`, for how much they count toward similarity. |
| `Catalog.new(attributes, items)` | Checks the items, which each have one value for each attribute, in order. A number is an `Amount`, an exact decimal with six places. |
| `Session.new(catalog, id, max_offers = 3)` | Starts at an item. Sessions share the catalog's items, and a copy of a session is an undo point. |
| `session.say("cheaper")` | Asks for one change by its word, and returns a `Step`. |
| `session.ask([:lower("price"), :same("brand")])` | Asks for several at once, as one request. The others are `:higher`, `:different` and `:to("brand", "Acme")`. |
| `session.ask(offer.changes)` | Takes an offer. |
| `session.item()`, `.offers()`, `.requests`, `.remaining()` | Return the current item, its offers, the requests that stand, and the positions in `catalog.items` of the other items that satisfy them. |

A `Step` has the `item`, its `offers`, the `dropped` requests, and an `explanation` if the item stayed. The last three print as English, and have fields for wording them yourself. Only a caller's mistake, such as an unknown attribute, fails.

## How it decides
- **A request is measured from the item where it was made.** "Cheaper" at a $900 item goes on meaning "under $900" until it's dropped.
- **Similarity** is a weighted mean of each attribute's gap. For numbers that's their difference as a share of the catalog's range, so one far outlier makes an attribute count for less. For labels it's 0 or 1, and for an unknown value it's 1. Means are compared to twelve places, and a tie goes to the earlier item.
- **An offer** is two or three changes, counted among the remaining items. Those with both a gain and a loss come first. Each is the bundle that covers the most of the items' changes that earlier offers didn't.

A step looks at every item. With 20 attributes, bench/main.stet averaged 2 ms a step for 10,000 items, 35 ms for 100,000, and 1.2 s in 660 MB for a million. At worst, the search for offers grows with the cube of the number of attributes.

## What's proved
These hold for every catalog and every series of requests, of each call that returns:
- `ask` moves to another item that satisfies the request, if there is one. If there isn't, it gives an explanation and changes nothing. It fails only for a request that's empty, names an unknown attribute or doesn't suit the attribute's kind, and then too it changes nothing.
- The dropped requests are the oldest ones, and all are reported. The new item satisfies the rest, and with one fewer dropped no other item would have done.
- No item that satisfies the same requests is nearer, by `catalog.distance`.
- Each offer's count is exactly how many remaining items make its changes.
- If `ask` accepts one of the current offers, it moves and drops nothing.

That no offer has a count of zero is checked on every call.

The rest is only tested: the distance itself, ties, which bundles are offered and that `ask` accepts them, all against a slow model on random walks; and by examples, the wording, which reason an explanation gives, `say`'s lookup of a word, and what `Catalog.new` refuses. Nothing proves that a call can't panic.
