// The trade-offs that the remaining items make, compared with the current one.
import bitset { BitSet }
import ./catalog { Catalog }
import ./change { Change, makes_in, narrow }
import ./mining { Feature, choose_bundles }
import ./rules { satisfies }
import ./wording { appeal, describe }

// `count` is how many of the remaining items make all of the changes. To take an offer, ask for its
// changes.
pub data Offer { changes: List<Change>, count: Size, text: Text }

Offer is Shown {
  fn text(self) -> Text { "{@text} ({@count.with_noun("item", "items")})" }
}

// A change that an offer might include.
type Part { column: Size, change: Change }

internal fn offers_among(
  catalog: Catalog,
  remaining: [Size],
  from: Size,
  limit: Size,
) -> List<Offer> {
  claim every offer in result {
    offer.count > 0
      and offer.count == remaining.count(to => satisfies(catalog, offer.changes, from, to))
  }

  if limit == 0 { return [] }

  parts = possible_parts(catalog, remaining, from)
  bundles = choose_bundles(features_of(catalog, parts, remaining, from), limit)
  bundles.map(
    bundle => offer_of(catalog, bundle.map(member => parts[member].change), remaining, from)
  )
}

// The miner only proposes changes. They're counted here by the same code that answers a request.
fn offer_of(catalog: Catalog, changes: [Change], remaining: [Size], from: Size) -> Offer {
  claim result.count > 0
    and result.count == remaining.count(to => satisfies(catalog, result.changes, from, to))

  count = narrow(catalog, remaining, changes, from).size
  if count == 0 {
    panic("the miner only proposes bundles that some item makes")
  }

  Offer { changes, count, text: describe(catalog, changes) }
}

// For a choice, this names one label. "Different brand" is true of nearly every item, so it would
// pad every offer and say nothing.
fn possible_parts(catalog: Catalog, remaining: [Size], from: Size) -> List<Part> {
  var parts = List<Part>()
  for column, attribute in catalog.attributes {
    if attribute.kind is :number(_) {
      parts.push(Part { column, change: :lower(attribute.name) })
      parts.push(Part { column, change: :higher(attribute.name) })
    } else if commonest_other_label(catalog, column, remaining, from) is some(label) {
      parts.push(Part { column, change: :to(attribute.name, label) })
    }
  }

  parts
}

// Of labels that are equally common, this returns the one that comes first in the catalog.
fn commonest_other_label(catalog: Catalog, column: Size, remaining: [Size], from: Size) -> Text? {
  current = catalog.value(from, column)
  var counts = Map<Text, Int>()
  for position in remaining {
    value = catalog.value(position, column)
    if value is :label(label) and value != current { counts.increment(label) }
  }

  counts.entry_list().min_by(entry => -entry.value)?.key
}

fn features_of(catalog: Catalog, parts: [Part], remaining: [Size], from: Size) -> List<Feature> {
  var features =
    parts.map(part => Feature { appeal: appeal(catalog, part.change), makers: BitSet.new() })
  for index, to in remaining {
    for member, part in parts {
      if makes_in(catalog, part.column, part.change, from, to) {
        features[member].makers.add(index)
      }
    }
  }

  features
}
