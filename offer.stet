// The trade-offs that the remaining items make, compared with the current one.
part proofs/offer

import bitset { BitSet }
import ./attribute { Attribute }
import ./bundle { Feature, all_made }
import ./catalog { Catalog }
import ./change { Change, makes_in, narrow }
import ./mining { choose_bundles, has_pair, is_pair, tier_of }
import ./phrases { phrase }
import ./plainly_better { describes_plainly_better, is_plainly_better_by }
import ./rules {
  are_in, do_justice_to, is_gain, is_loss, is_offerable, is_plainly_better, makes, satisfies, suits,
}
import ./wording { appeal, describe }

// `count` is how many of the remaining items make all of the changes. To take an offer, ask for its
// changes.
pub data Offer { changes: List<Change>, count: Size, text: Text }

Offer is Shown {
  fn text(self) -> Text { "{@text} ({@count.with_noun("item", "items")})" }
}

// A change that an offer might include.
type Part { column: Size, change: Change }

spec fn Part.is_of(self, catalog: Catalog) -> Bool {
  suits(catalog, @change)
    and catalog.column(@change.attribute()) == @column
    and @change is :lower(_) | :higher(_) | :to(_, _)
}

// Whether each feature has its part's appeal, and just the remaining items that make it.
spec fn are_features(
  features: [Feature],
  catalog: Catalog,
  parts: [Part],
  remaining: [Size],
  from: Int,
) -> Bool {
  features.size == parts.size and every member, feature in features {
    change = parts[member].change
    (feature.appeal == :gain) == is_gain(catalog, change)
      and (feature.appeal == :loss) == is_loss(catalog, change)
      and every index: Int {
        feature.makers.has(index)
          == (0 <= index < remaining.size and makes(catalog, change, from, remaining[index]))
      }
  }
}

internal fn offers_among(
  catalog: Catalog,
  remaining: [Size],
  from: Size,
  limit: Size,
) -> List<Offer> {
  proved require from < catalog.items.size and are_in(catalog, remaining)
  claim result.size <= limit
  claim every offer in result {
    is_offerable(catalog, offer.changes)
      and offer.text == phrase(catalog, offer.changes)
      and not satisfies(catalog, offer.changes, from, from)
      and offer.count > 0
      and offer.count == remaining.count(to => satisfies(catalog, offer.changes, from, to))
  }

  claim every to in remaining {
    every one: Change {
      every other: Change {
        if limit > 0 and satisfies(catalog, [one, other], from, to) {
          do_justice_to(catalog, result, one, other)
        }
      }
    }
  }

  claim if limit >= 2 and any to in remaining { is_plainly_better(catalog, from, to) } {
    any at, offer in result {
      at < 2 and counts_plainly_better(catalog, offer.changes, remaining, from)
    }
  }

  if limit == 0 { return [] }

  parts = possible_parts(catalog, remaining, from)
  features = features_of(catalog, parts, remaining, from)
  prove every index, to in remaining {
    is_plainly_better_by(features, index) == is_plainly_better(catalog, from, to)
  } by {
    plainly_better_is_seen(catalog, parts, features, remaining, from, index)
  }

  var offers = List<Offer>()
  bundles = choose_bundles(features, limit)
  for at, bundle in bundles {
    invariant offers.size == at
    invariant every i, offer in offers {
      if describes_plainly_better(features, bundles[i]) {
        counts_plainly_better(catalog, offer.changes, remaining, from)
      }
    }

    invariant if at > 0 and tier_of(features, bundles[0]) == :trade_off {
      any change in offers[0].changes { is_gain(catalog, change) }
        and any change in offers[0].changes { is_loss(catalog, change) }
    }

    changes = bundle.map(member => parts[member].change)
    prove every index: Int {
      if all_made(features, bundle, index) {
        0 <= index < remaining.size and satisfies(catalog, changes, from, remaining[index])
      }
    }

    offers.push(offer_of(catalog, changes, remaining, from))
  }

  prove every index, to in remaining {
    every one: Change {
      every other: Change {
        if satisfies(catalog, [one, other], from, to) { do_justice_to(catalog, offers, one, other) }
      }
    }
  } by {
    pair_is_seen(catalog, parts, features, remaining, from, index, one, other)
  }

  offers
}

// Whether an offer of these changes counts a plainly better item.
spec fn counts_plainly_better(
  catalog: Catalog,
  changes: [Change],
  remaining: [Size],
  from: Int,
) -> Bool {
  any to in remaining {
    is_plainly_better(catalog, from, to) and satisfies(catalog, changes, from, to)
  }
}

spec fn has_no_repeat(parts: [Part]) -> Bool {
  every i, part in parts {
    every j in 0..i { parts[j].change != part.change }
  }
}

spec fn has_every_number(attributes: [Attribute], parts: [Part]) -> Bool {
  every attribute in attributes {
    if attribute.kind is :number(_) {
      any part in parts { part.change == :lower(attribute.name) }
        and any part in parts { part.change == :higher(attribute.name) }
    }
  }
}

// The miner only proposes changes. They're counted here by the same code that answers a request.
fn offer_of(catalog: Catalog, changes: [Change], remaining: [Size], from: Size) -> Offer {
  proved require from < catalog.items.size and are_in(catalog, remaining)
  proved require is_offerable(catalog, changes)
  proved require any to in remaining { satisfies(catalog, changes, from, to) }
  claim result.changes == changes and result.text == phrase(catalog, changes)
  claim result.count > 0
    and result.count == remaining.count(to => satisfies(catalog, result.changes, from, to))

  count = narrow(catalog, remaining, changes, from).size
  Offer { changes, count, text: describe(catalog, changes) }
}

// For a choice, this names one label. "Different brand" is true of nearly every item, so it would
// pad every offer and say nothing.
fn possible_parts(catalog: Catalog, remaining: [Size], from: Size) -> List<Part> {
  proved require from < catalog.items.size and are_in(catalog, remaining)
  claim every part in result {
    part.is_of(catalog) and not makes(catalog, part.change, from, from)
  }

  claim has_every_number(catalog.attributes, result) and has_no_repeat(result)

  var parts = List<Part>()
  for column, attribute in catalog.attributes {
    invariant has_every_number(catalog.attributes[..column], parts)
    invariant has_no_repeat(parts) and every part in parts { part.column < column }

    if attribute.kind is :number(_) {
      parts.push(Part { column, change: :lower(attribute.name) })
      parts.push(Part { column, change: :higher(attribute.name) })
    } else if commonest_other_label(catalog, column, remaining, from) is some(label) {
      parts.push(Part { column, change: :to(attribute.name, label) })
    }
  }

  parts
}

// Of labels that are equally common, this returns the one that comes first in the catalog.
fn commonest_other_label(catalog: Catalog, column: Size, remaining: [Size], from: Size) -> Text? {
  proved require from < catalog.items.size and are_in(catalog, remaining)
  proved require column < catalog.attributes.size
  claim if catalog.value(from, column) is :label(own) { result != own }

  current = catalog.value(from, column)
  var counts = Map<Text, Int>()
  for position in remaining {
    value = catalog.value(position, column)
    if value is :label(label) and value != current { counts.increment(label) }
  }

  counts.entry_list().max_by(entry => entry.value)?.key
}

fn features_of(catalog: Catalog, parts: [Part], remaining: [Size], from: Size) -> List<Feature> {
  proved require from < catalog.items.size and are_in(catalog, remaining)
  proved require every part in parts { part.is_of(catalog) }
  claim are_features(result, catalog, parts, remaining, from)

  var features =
    parts.map(part => Feature { appeal: appeal(catalog, part.change), makers: BitSet.new() })
  for index, to in remaining {
    invariant are_features(features, catalog, parts, remaining[..index], from)

    for member, part in parts {
      invariant every m, feature in features {
        change = parts[m].change
        (feature.appeal == :gain) == is_gain(catalog, change)
          and (feature.appeal == :loss) == is_loss(catalog, change)
          and every i: Int {
            feature.makers.has(i)
              == (0 <= i
                and (i < index or (i == index and m < member))
                and makes(catalog, change, from, remaining[i]))
          }
      }

      if makes_in(catalog, part.column, part.change, from, to) {
        features[member].makers.add(index)
      }
    }
  }

  features
}
