// Which offers a buyer is owed, and what each one has to mean.
part of rules

spec fn better_way(catalog: Catalog, change: Change) -> Better {
  column = column_of(catalog, change) else return :neither
  if catalog.attributes[column].kind is :number(scale) { scale.better } else { :neither }
}

internal spec fn is_gain(catalog: Catalog, change: Change) -> Bool {
  better = better_way(catalog, change)
  (change is :lower(_) and better == :lower) or (change is :higher(_) and better == :higher)
}

internal spec fn is_loss(catalog: Catalog, change: Change) -> Bool {
  better = better_way(catalog, change)
  (change is :lower(_) and better == :higher) or (change is :higher(_) and better == :lower)
}

// Whether these changes could be offered: two or three that can be asked for, with no limit among
// them, and not all losses.
internal spec fn is_offerable(catalog: Catalog, changes: [Change]) -> Bool {
  is_askable(catalog, changes)
    and 2 <= changes.size <= 3
    and every change in changes { change is :lower(_) | :higher(_) | :to(_, _) }
    and any change in changes { not is_loss(catalog, change) }
}

// Whether each offer can be taken, leads away from this item, says its changes, and its count is
// how many items would answer it with no request dropped, and isn't 0.
internal spec fn are_counted(
  catalog: Catalog,
  offers: [Offer],
  requests: [Request],
  from: Int,
) -> Bool {
  every offer in offers {
    is_offerable(catalog, offer.changes)
      and offer.text == phrase(catalog, offer.changes)
      and not satisfies(catalog, offer.changes, from, from)
      and offer.count > 0
      and offer.count == range_list(0, catalog.items.size)
        .count(to => is_answer(catalog, requests, offer.changes, from, to))
  }
}

// Whether the offers are what a buyer is owed, given that a remaining item makes these two changes.
// If both move a number, there's an offer unless they're losses, and a gain with a loss means that
// the first offer has both too.
internal spec fn do_justice_to(
  catalog: Catalog,
  offers: [Offer],
  one: Change,
  other: Change,
) -> Bool {
  if one == other or one is not :lower(_) | :higher(_) or other is not :lower(_) | :higher(_) {
    return true
  }

  if is_gain(catalog, one) and is_loss(catalog, other) {
    return offers.size > 0
      and any change in offers[0].changes { is_gain(catalog, change) }
      and any change in offers[0].changes { is_loss(catalog, change) }
  }

  is_loss(catalog, one) or offers.size > 0
}

// Whether the item at `to` makes at least two gains from the item at `from`, and no loss.
internal spec fn is_plainly_better(catalog: Catalog, from: Int, to: Int) -> Bool {
  any one: Change {
    any other: Change {
      one != other
        and is_gain(catalog, one)
        and is_gain(catalog, other)
        and makes(catalog, one, from, to)
        and makes(catalog, other, from, to)
    }
  }
    and every change: Change {
      not (is_loss(catalog, change) and makes(catalog, change, from, to))
    }
}

// Whether a plainly better item remains and makes these changes, of which there may be none.
spec fn has_plainly_better_answer(
  catalog: Catalog,
  requests: [Request],
  changes: [Change],
  from: Int,
) -> Bool {
  any to in 0..catalog.items.size {
    is_answer(catalog, requests, changes, from, to) and is_plainly_better(catalog, from, to)
  }
}

// Whether these are fit to be the offers at `from`: few enough, counted, and there when they're
// owed.
internal spec fn are_offers(
  catalog: Catalog,
  offers: [Offer],
  limit: Int,
  requests: [Request],
  from: Int,
) -> Bool {
  offers.size <= limit
    and are_counted(catalog, offers, requests, from)
    // A buyer who allows two offers always hears of a plainly better item, if one remains.
    and if limit >= 2 and has_plainly_better_answer(catalog, requests, [], from) {
      any at, offer in offers {
        at < 2 and has_plainly_better_answer(catalog, requests, offer.changes, from)
      }
    }
    and every to in 0..catalog.items.size {
      every one: Change {
        every other: Change {
          if limit > 0 and is_answer(catalog, requests, [one, other], from, to) {
            do_justice_to(catalog, offers, one, other)
          }
        }
      }
    }
}
