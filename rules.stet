// What the claims mean by a step, by "satisfies" and by an offer. None of this is compiled, and
// it's kept apart from the code that it checks, so that one slip can't change both.
import ./attribute { Attribute, Better, Item, Value }
import ./catalog { Catalog }
import ./change { Change }
import ./offer { Offer }
import ./phrases { in_a_row, phrase }
import ./request { Explanation, Request }
import ./session { Session, Step }

// Whether asking for these changes may take a session from `before` to `after`, with this step.
internal spec fn is_step(
  before: Session,
  changes: [Change],
  firm: Bool,
  step: Step,
  after: Session,
) -> Bool {
  identical(after.catalog, before.catalog)
    and after.max_offers == before.max_offers
    and after.avoid_repeats == before.avoid_repeats
    and identical(step.item, after.catalog.items[after.position])
    and are_offers(after.catalog, step.offers, after.max_offers, after.requests, after.position)
    and if not step.dropped.is_empty() { not can_keep_all(before, changes) }
    and is_accounted_for(before, step.dropped, after)
    and is_remembered(before, changes, firm, after)
    and tracks_seen(before, step, after)
    and if before.avoid_repeats and step.is_repeat { not has_new_answer(before, after) }
    and if step.explanation is some(why) { explains(before.catalog, changes, before.position, why) }
    and (step.explanation?.reason is some(:firm_and_met))
      == (firm and satisfies(before.catalog, changes, before.position, before.position))
    and match step.explanation?.reason {
      none => is_move(before, changes, firm, step.dropped, after)
      some(:firm_and_met) => is_added(before, changes, firm, step.dropped, after)
      some(:firm_in_the_way(named)) => {
        identical(after, before)
          and step.dropped.is_empty()
          and are_in_the_way(before.catalog, before.requests, changes, before.position, named)
      }
      some(:already_fits) => is_only_fit(before, changes, step.dropped, after)
      else => is_stay(before, changes, step.dropped, after)
    }
}

// Whether any item at all, including the current one, satisfies a new request and every earlier
// one. A buyer never loses a request while one does.
spec fn can_keep_all(session: Session, changes: [Change]) -> Bool {
  any position in 0..session.catalog.items.size {
    satisfies(session.catalog, changes, session.position, position)
      and honors(session.catalog, session.requests, position)
  }
}

// A buyer is never told that they lost a request that their item satisfies, and never loses one
// without being told. Each earlier request either stands or is reported, and not both.
spec fn is_accounted_for(before: Session, dropped: [Request], after: Session) -> Bool {
  every request in dropped { not meets(after.catalog, request, after.position) }
    and every request in before.requests { after.requests.has(request) != dropped.has(request) }
}

// A buyer whose item satisfies what they just asked for will count on it, so it stands, whether or
// not the item moved.
spec fn is_remembered(before: Session, changes: [Change], firm: Bool, after: Session) -> Bool {
  if not satisfies(before.catalog, changes, before.position, after.position) { return true }

  after.requests.last() is some(last)
    and not before.requests.has(last)
    and last.changes == changes
    and last.from == before.position
    and last.is_firm == firm
}

// A step adds just its own item to those that were seen, and is a repeat exactly when it moves to
// one of them.
spec fn tracks_seen(before: Session, step: Step, after: Session) -> Bool {
  step.is_repeat == (after.position != before.position and before.seen.has(after.position))
    and every position: Size {
      after.seen.has(position) == (before.seen.has(position) or position == after.position)
    }
}

// Whether an item that the buyer hadn't seen satisfies every request that stands after a step. A
// buyer who avoids repeats is never sent back while one does.
spec fn has_new_answer(before: Session, after: Session) -> Bool {
  any position in 0..before.catalog.items.size {
    not before.seen.has(position) and honors(before.catalog, after.requests, position)
  }
}

// When no item satisfies the request, the item stays and nothing changes.
spec fn is_stay(before: Session, changes: [Change], dropped: [Request], after: Session) -> Bool {
  identical(after, before)
    and dropped.is_empty()
    and not satisfies(before.catalog, changes, before.position, before.position)
    and not has_answer(before.catalog, changes, before.position)
}

// Whether the item stays, and the request stands after all of the earlier ones.
spec fn is_added(
  before: Session,
  changes: [Change],
  firm: Bool,
  dropped: [Request],
  after: Session,
) -> Bool {
  after.position == before.position
    and dropped.is_empty()
    and is_recorded(before, changes, firm, before.requests, after)
}

// When only the current item satisfies the request along with the earlier ones, the item stays and
// the request stands with the rest.
spec fn is_only_fit(
  before: Session,
  changes: [Change],
  dropped: [Request],
  after: Session,
) -> Bool {
  catalog = before.catalog
  from = before.position

  is_added(before, changes, false, dropped, after)
    and satisfies(catalog, changes, from, from)
    and every other in 0..catalog.items.size {
      not is_answer(catalog, before.requests, changes, from, other)
    }
}

// Whether no two requests have the same number, so that none are equal either.
internal spec fn are_distinct(requests: [Request]) -> Bool {
  every i, request in requests {
    every j in 0..i { requests[j].repeat != request.repeat }
  }
}

internal spec fn firm_among(requests: [Request]) -> [Request] {
  requests.filter(request => request.is_firm)
}

// Whether no item satisfies a request along with the firm ones, and `named` is what a move would
// drop if only those stood, and were ordinary.
internal spec fn are_in_the_way(
  catalog: Catalog,
  earlier: [Request],
  changes: [Change],
  from: Int,
  named: [Request],
) -> Bool {
  firm = firm_among(earlier)

  every other in 0..catalog.items.size {
    not (satisfies(catalog, changes, from, other) and honors(catalog, firm, other))
  }
    and any to in 0..catalog.items.size {
      is_answer(catalog, [], changes, from, to)
        and named == firm.filter(request => not meets(catalog, request, to))
        and drops_only_clashes(catalog, [], firm, changes, from, to)
    }
}

// Whether the requests that stand are the kept ones, followed by this one.
spec fn is_recorded(
  before: Session,
  changes: [Change],
  firm: Bool,
  kept: [Request],
  after: Session,
) -> Bool {
  after.requests.last() is some(last)
    and last.changes == changes
    and last.from == before.position
    and last.is_firm == firm
    and after.requests[..after.requests.size - 1] == kept
}

// Whether the words say the same as the reason. For a request that no item satisfies, that has
// to name the first change that none makes, or else say that there's no such change.
internal spec fn explains(
  catalog: Catalog,
  changes: [Change],
  from: Size,
  why: Explanation,
) -> Bool {
  match why.reason {
    :already_fits => {
      only = "only " + catalog.items[from].id + ` fits "` + phrase(catalog, changes) + `"`
      if has_answer(catalog, changes, from) {
        why.text == only + " along with the earlier requests"
      } else {
        why.text == only
      }
    }
    :firm_and_met => {
      why.text == catalog.items[from].id + ` already fits "` + phrase(catalog, changes) + `"`
    }
    :firm_in_the_way(firm) => {
      start = `no other item fits "` + phrase(catalog, changes) + `" `
      names = in_a_row(firm.map(request => `"` + request.text + `"`))
      if any request in firm { could_be_kept(catalog, request, changes, from) } {
        why.text
          == start + "along with all the firm requests, and one way out is to give up " + names
      } else {
        why.text == start + "without giving up " + names
      }
    }
    :not_together => {
      every change in changes { is_possible(catalog, change, from) }
        and why.text == `no other item fits all of "` + phrase(catalog, changes) + `" at once`
    }
    :no_item(change) => {
      is_first_unmet(catalog, changes, from, change)
        and not lacks_value(catalog, change, from)
        and why.text == `no other item fits "` + phrase(catalog, [change]) + `"`
    }
    :unknown_value(change) => {
      is_first_unmet(catalog, changes, from, change)
        and lacks_value(catalog, change, from)
        and why.text
          == catalog.items[from].id + " has no known " + name_in(change) + " to compare with"
    }
  }
}

// Whether another item satisfies an earlier request along with a new one. A buyer is never told
// that they have to give up such a request.
spec fn could_be_kept(catalog: Catalog, request: Request, changes: [Change], from: Int) -> Bool {
  any to in 0..catalog.items.size {
    is_answer(catalog, [], changes, from, to) and meets(catalog, request, to)
  }
}

spec fn is_first_unmet(catalog: Catalog, changes: [Change], from: Int, change: Change) -> Bool {
  any at in 0..changes.size {
    changes[at] == change
      and not is_possible(catalog, change, from)
      and every earlier in 0..at { is_possible(catalog, changes[earlier], from) }
  }
}

// Whether some other item satisfies a request, leaving the earlier ones aside.
internal spec fn has_answer(catalog: Catalog, changes: [Change], from: Int) -> Bool {
  any to in 0..catalog.items.size { is_answer(catalog, [], changes, from, to) }
}

// Whether some other item makes this change.
internal spec fn is_possible(catalog: Catalog, change: Change, from: Int) -> Bool {
  any to in 0..catalog.items.size { to != from and makes(catalog, change, from, to) }
}

// Whether this change is measured from a value that the item doesn't have.
spec fn lacks_value(catalog: Catalog, change: Change, from: Int) -> Bool {
  change is :lower(_) | :higher(_) | :same(_) | :different(_)
    and column_of(catalog, change) is some(column)
    and value_at(catalog, from, column) is :unknown
}

internal spec fn is_move(
  before: Session,
  changes: [Change],
  firm: Bool,
  dropped: [Request],
  after: Session,
) -> Bool {
  catalog = before.catalog
  from = before.position
  to = after.position
  earlier = before.requests
  kept = earlier.filter(request => meets(catalog, request, to))

  // The requests that the new item satisfies stand and the rest are reported, each in its order.
  is_recorded(before, changes, firm, kept, after)
    and dropped == earlier.filter(request => not meets(catalog, request, to))
    // The new item satisfies the requests that stand, and is preferred to the others that do.
    and is_answer(catalog, kept, changes, from, to)
    and every other in 0..catalog.items.size {
      if is_answer(catalog, kept, changes, from, other) { is_preferred(before, to, other) }
    }
    and honors(catalog, firm_among(earlier), to)
    and drops_only_clashes(catalog, firm_among(earlier), earlier, changes, from, to)
}

// Whether a move should go to the item at `to` rather than the one at `other`. When avoiding
// repeats, an unseen item beats a seen one. Otherwise the nearer wins, and then the earlier.
internal spec fn is_preferred(session: Session, to: Size, other: Size) -> Bool {
  catalog = session.catalog
  from = session.position

  if session.avoid_repeats and session.seen.has(to) != session.seen.has(other) {
    return session.seen.has(other)
  }

  (catalog.distance(from, to), to) <= (catalog.distance(from, other), other)
}

// Whether each earlier request that the item at `to` breaks was in the way: no item, not even the
// current one, satisfies it along with the firm ones, the latest and the newer ones that were kept.
// The other older ones have no say.
internal spec fn drops_only_clashes(
  catalog: Catalog,
  firm: [Request],
  earlier: [Request],
  changes: [Change],
  from: Int,
  to: Int,
) -> Bool {
  every at, request in earlier {
    meets(catalog, request, to) or every other in 0..catalog.items.size {
      not (satisfies(catalog, changes, from, other)
        and meets(catalog, request, other)
        and honors(catalog, firm, other)
        and keeps_up(catalog, earlier[at + 1..], to, other))
    }
  }
}

// Whether the item at `other` satisfies each of the requests that the item at `to` does.
internal spec fn keeps_up(catalog: Catalog, requests: [Request], to: Int, other: Int) -> Bool {
  every request in requests {
    if meets(catalog, request, to) { meets(catalog, request, other) }
  }
}

// Whether both items have a number in this column, and the second's is less.
internal spec fn went_down(from: Item, to: Item, column: Int) -> Bool {
  from.values.get(column) is some(:number(was))
    and to.values.get(column) is some(:number(now))
    and now < was
}

// Whether an item has one value for each attribute, of that attribute's kind or else unknown.
internal spec fn fits(item: Item, attributes: [Attribute]) -> Bool {
  item.values.size == attributes.size and every column, attribute in attributes {
    match attribute.kind {
      :number(_) => item.values[column] is not :label(_)
      :choice => item.values[column] is not :number(_)
    }
  }
}

// Whether each name, and each word, has just one meaning.
internal spec fn are_unambiguous(attributes: [Attribute]) -> Bool {
  every i, attribute in attributes {
    every j in 0..i { attributes[j].name != attribute.name }
      and if attribute.kind is :number(scale) {
        scale.lower_word != scale.higher_word and every j in 0..i {
          not is_word_of(attributes[j], scale.lower_word)
            and not is_word_of(attributes[j], scale.higher_word)
        }
      }
  }
}

internal spec fn is_word_of(attribute: Attribute, word: Str) -> Bool {
  attribute.kind is :number(scale) and (word == scale.lower_word or word == scale.higher_word)
}

internal spec fn are_in(catalog: Catalog, positions: [Size]) -> Bool {
  every position in positions { position < catalog.items.size }
}

// Whether a request could have been made in this catalog, and its words say what and where.
internal spec fn is_request(catalog: Catalog, request: Request) -> Bool {
  request.from < catalog.items.size
    and is_askable(catalog, request.changes)
    and request.text
      == phrase(catalog, request.changes) + " (from " + catalog.items[request.from].id + ")"
}

// Whether the item at `to` makes all of the changes from the item at `from`.
internal spec fn satisfies(catalog: Catalog, changes: [Change], from: Int, to: Int) -> Bool {
  every change in changes { makes(catalog, change, from, to) }
}

// Whether an item satisfies a request, measured from where that was made.
internal spec fn meets(catalog: Catalog, request: Request, position: Int) -> Bool {
  satisfies(catalog, request.changes, request.from, position)
}

// Whether an item satisfies all of the requests.
internal spec fn honors(catalog: Catalog, requests: [Request], position: Int) -> Bool {
  every request in requests { meets(catalog, request, position) }
}

// Whether the item at `to` is another item that satisfies a new request, made at `from`, and honors
// the earlier ones.
internal spec fn is_answer(
  catalog: Catalog,
  earlier: [Request],
  changes: [Change],
  from: Int,
  to: Int,
) -> Bool {
  0 <= to < catalog.items.size
    and to != from
    and satisfies(catalog, changes, from, to)
    and honors(catalog, earlier, to)
}

// Whether these are just the other items that satisfy a new request, leaving the earlier ones
// aside.
internal spec fn are_candidates(catalog: Catalog, request: Request, positions: [Size]) -> Bool {
  every to: Size {
    positions.has(to) == is_answer(catalog, [], request.changes, request.from, to)
  }
}

// Whether these changes could be offered: two or three that can be asked for, with no limit among
// them, and not all losses.
internal spec fn is_offerable(catalog: Catalog, changes: [Change]) -> Bool {
  is_askable(catalog, changes)
    and 2 <= changes.size <= 3
    and every change in changes { change is :lower(_) | :higher(_) | :to(_, _) }
    and any change in changes { not is_loss(catalog, change) }
}

internal spec fn is_gain(catalog: Catalog, change: Change) -> Bool {
  better = better_way(catalog, change)
  (change is :lower(_) and better == :lower) or (change is :higher(_) and better == :higher)
}

internal spec fn is_loss(catalog: Catalog, change: Change) -> Bool {
  better = better_way(catalog, change)
  (change is :lower(_) and better == :higher) or (change is :higher(_) and better == :lower)
}

spec fn better_way(catalog: Catalog, change: Change) -> Better {
  column = column_of(catalog, change) else return :neither
  if catalog.attributes[column].kind is :number(scale) { scale.better } else { :neither }
}

// Whether each offer can be taken, leads away from this item, says its changes, and its count is
// how many items would answer it with no request dropped, and isn't 0.
internal spec fn are_counted(
  catalog: Catalog,
  offers: [Offer],
  requests: [Request],
  from: Int,
) -> Bool {
  every offer in offers {
    is_offerable(catalog, offer.changes)
      and offer.text == phrase(catalog, offer.changes)
      and not satisfies(catalog, offer.changes, from, from)
      and offer.count > 0
      and offer.count == range_list(0, catalog.items.size)
        .count(to => is_answer(catalog, requests, offer.changes, from, to))
  }
}

// Whether the offers are what a buyer is owed, given that a remaining item makes these two changes.
// If both move a number, there's an offer unless they're losses, and a gain with a loss means that
// the first offer has both too.
internal spec fn do_justice_to(
  catalog: Catalog,
  offers: [Offer],
  one: Change,
  other: Change,
) -> Bool {
  if one == other or one is not :lower(_) | :higher(_) or other is not :lower(_) | :higher(_) {
    return true
  }

  if is_gain(catalog, one) and is_loss(catalog, other) {
    return offers.size > 0
      and any change in offers[0].changes { is_gain(catalog, change) }
      and any change in offers[0].changes { is_loss(catalog, change) }
  }

  is_loss(catalog, one) or offers.size > 0
}

// Whether the item at `to` makes at least two gains from the item at `from`, and no loss.
internal spec fn is_plainly_better(catalog: Catalog, from: Int, to: Int) -> Bool {
  any one: Change {
    any other: Change {
      one != other
        and is_gain(catalog, one)
        and is_gain(catalog, other)
        and makes(catalog, one, from, to)
        and makes(catalog, other, from, to)
    }
  }
    and every change: Change {
      not (is_loss(catalog, change) and makes(catalog, change, from, to))
    }
}

// Whether a plainly better item remains and makes these changes, of which there may be none.
spec fn has_plainly_better_answer(
  catalog: Catalog,
  requests: [Request],
  changes: [Change],
  from: Int,
) -> Bool {
  any to in 0..catalog.items.size {
    is_answer(catalog, requests, changes, from, to) and is_plainly_better(catalog, from, to)
  }
}

// Whether these are fit to be the offers at `from`: few enough, counted, and there when they're
// owed.
internal spec fn are_offers(
  catalog: Catalog,
  offers: [Offer],
  limit: Int,
  requests: [Request],
  from: Int,
) -> Bool {
  offers.size <= limit
    and are_counted(catalog, offers, requests, from)
    // A buyer who allows two offers always hears of a plainly better item, if one remains.
    and if limit >= 2 and has_plainly_better_answer(catalog, requests, [], from) {
      any at, offer in offers {
        at < 2 and has_plainly_better_answer(catalog, requests, offer.changes, from)
      }
    }
    and every to in 0..catalog.items.size {
      every one: Change {
        every other: Change {
          if limit > 0 and is_answer(catalog, requests, [one, other], from, to) {
            do_justice_to(catalog, offers, one, other)
          }
        }
      }
    }
}

internal spec fn makes(catalog: Catalog, change: Change, from: Int, to: Int) -> Bool {
  column = column_of(catalog, change) else return false
  before = value_at(catalog, from, column)
  after = value_at(catalog, to, column)
  is_change(change, catalog.attributes[column], before, after)
}

// Whether there are changes, and each names an attribute of a kind that can change that way.
internal spec fn is_askable(catalog: Catalog, changes: [Change]) -> Bool {
  changes.size > 0 and every change in changes { suits(catalog, change) }
}

internal spec fn suits(catalog: Catalog, change: Change) -> Bool {
  column_of(catalog, change) is some(column) and match change {
    :lower(_) | :higher(_) => catalog.attributes[column].kind is :number(_)
    :at_most(_, _) | :at_least(_, _) => catalog.attributes[column].kind is :number(_)
    :to(_, _) | :other_than(_, _) => catalog.attributes[column].kind is :choice
    :same(_) | :different(_) => true
  }
}

internal spec fn column_of(catalog: Catalog, change: Change) -> Int? {
  catalog.attributes.find_where(attribute => attribute.name == name_in(change))
}

spec fn name_in(change: Change) -> [u8] {
  match change {
    :lower(name) | :higher(name) | :same(name) | :different(name) | :to(name, _) => name
    :at_most(name, _) | :at_least(name, _) | :other_than(name, _) => name
  }
}

spec fn value_at(catalog: Catalog, position: Int, column: Int) -> Value {
  item = catalog.items.get(position) else return :unknown
  item.values.get(column) else :unknown
}

internal spec fn is_change(
  change: Change,
  attribute: Attribute,
  before: Value,
  after: Value,
) -> Bool {
  if change is :to(_, wanted) { return after is :label(label) and label == wanted }
  if change is :other_than(_, unwanted) { return after is :label(label) and label != unwanted }
  if change is :at_most(_, bound) { return after is :number(n) and n.units <= bound.units }
  if change is :at_least(_, bound) { return after is :number(n) and n.units >= bound.units }

  if attribute.kind is :number(scale) and before is :number(a) and after is :number(b) {
    least = max(scale.min_change.units, 1)
    return match change {
      :lower(_) => b.units <= a.units - least
      :higher(_) => b.units >= a.units + least
      :same(_) => (b.units - a.units).abs() < least
      else => (b.units - a.units).abs() >= least
    }
  }

  before is :label(a)
    and after is :label(b)
    and if a == b { change is :same(_) } else { change is :different(_) }
}
