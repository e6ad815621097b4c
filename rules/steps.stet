// What a request may do to a session.
part of rules

internal spec fn firm_among(requests: [Request]) -> [Request] {
  requests.filter(request => request.is_firm)
}

// Whether the item at `other` satisfies each of the requests that the item at `to` does.
internal spec fn keeps_up(catalog: Catalog, requests: [Request], to: Int, other: Int) -> Bool {
  every request in requests {
    if meets(catalog, request, to) { meets(catalog, request, other) }
  }
}

// Whether each earlier request that the item at `to` breaks was in the way: no item, not even the
// current one, satisfies it along with the firm ones, the latest and the newer ones that were kept.
// The other older ones have no say.
internal spec fn drops_only_clashes(
  catalog: Catalog,
  firm: [Request],
  earlier: [Request],
  changes: [Change],
  from: Int,
  to: Int,
) -> Bool {
  every at, request in earlier {
    meets(catalog, request, to) or every other in 0..catalog.items.size {
      not (satisfies(catalog, changes, from, other)
        and meets(catalog, request, other)
        and honors(catalog, firm, other)
        and keeps_up(catalog, earlier[at + 1..], to, other))
    }
  }
}

// Whether no item satisfies a request along with the firm ones, and `named` is what a move would
// drop if only those stood, and were ordinary.
internal spec fn are_in_the_way(
  catalog: Catalog,
  earlier: [Request],
  changes: [Change],
  from: Int,
  named: [Request],
) -> Bool {
  firm = firm_among(earlier)

  every other in 0..catalog.items.size {
    not (satisfies(catalog, changes, from, other) and honors(catalog, firm, other))
  }
    and any to in 0..catalog.items.size {
      is_answer(catalog, [], changes, from, to)
        and named == firm.filter(request => not meets(catalog, request, to))
        and drops_only_clashes(catalog, [], firm, changes, from, to)
    }
}

// Whether a move should go to the item at `to` rather than the one at `other`. When avoiding
// repeats, an unseen item beats a seen one. Otherwise the nearer wins, and then the earlier.
internal spec fn is_preferred(session: Session, to: Size, other: Size) -> Bool {
  catalog = session.catalog
  from = session.position

  if session.avoid_repeats and session.seen.has(to) != session.seen.has(other) {
    return session.seen.has(other)
  }

  (catalog.distance(from, to), to) <= (catalog.distance(from, other), other)
}

// Whether the requests that stand are the kept ones, followed by this one.
spec fn is_recorded(
  before: Session,
  changes: [Change],
  firm: Bool,
  kept: [Request],
  after: Session,
) -> Bool {
  after.requests.last() is some(last)
    and last.changes == changes
    and last.from == before.position
    and last.is_firm == firm
    and after.requests[..after.requests.size - 1] == kept
}

// Whether the item stays, and the request stands after all of the earlier ones.
spec fn is_added(
  before: Session,
  changes: [Change],
  firm: Bool,
  dropped: [Request],
  after: Session,
) -> Bool {
  after.position == before.position
    and dropped.is_empty()
    and is_recorded(before, changes, firm, before.requests, after)
}

// When no item satisfies the request, the item stays and nothing changes.
spec fn is_stay(before: Session, changes: [Change], dropped: [Request], after: Session) -> Bool {
  identical(after, before)
    and dropped.is_empty()
    and not satisfies(before.catalog, changes, before.position, before.position)
    and not has_answer(before.catalog, changes, before.position)
}

// When only the current item satisfies the request along with the earlier ones, the item stays and
// the request stands with the rest.
spec fn is_only_fit(
  before: Session,
  changes: [Change],
  dropped: [Request],
  after: Session,
) -> Bool {
  catalog = before.catalog
  from = before.position

  is_added(before, changes, false, dropped, after)
    and satisfies(catalog, changes, from, from)
    and every other in 0..catalog.items.size {
      not is_answer(catalog, before.requests, changes, from, other)
    }
}

internal spec fn is_move(
  before: Session,
  changes: [Change],
  firm: Bool,
  dropped: [Request],
  after: Session,
) -> Bool {
  catalog = before.catalog
  from = before.position
  to = after.position
  earlier = before.requests
  kept = earlier.filter(request => meets(catalog, request, to))

  // The requests that the new item satisfies stand and the rest are reported, each in its order.
  is_recorded(before, changes, firm, kept, after)
    and dropped == earlier.filter(request => not meets(catalog, request, to))
    // The new item satisfies the requests that stand, and is preferred to the others that do.
    and is_answer(catalog, kept, changes, from, to)
    and every other in 0..catalog.items.size {
      if is_answer(catalog, kept, changes, from, other) { is_preferred(before, to, other) }
    }
    and honors(catalog, firm_among(earlier), to)
    and drops_only_clashes(catalog, firm_among(earlier), earlier, changes, from, to)
}

// A step adds just its own item to those that were seen, and is a repeat exactly when it moves to
// one of them.
spec fn tracks_seen(before: Session, step: Step, after: Session) -> Bool {
  step.is_repeat == (after.position != before.position and before.seen.has(after.position))
    and every position: Size {
      after.seen.has(position) == (before.seen.has(position) or position == after.position)
    }
}

// Whether any item at all, including the current one, satisfies a new request and every earlier
// one. A buyer never loses a request while one does.
spec fn can_keep_all(session: Session, changes: [Change]) -> Bool {
  any position in 0..session.catalog.items.size {
    satisfies(session.catalog, changes, session.position, position)
      and honors(session.catalog, session.requests, position)
  }
}

// A buyer is never told that they lost a request that their item satisfies, and never loses one
// without being told. Each earlier request either stands or is reported, and not both.
spec fn is_accounted_for(before: Session, dropped: [Request], after: Session) -> Bool {
  every request in dropped { not meets(after.catalog, request, after.position) }
    and every request in before.requests { after.requests.has(request) != dropped.has(request) }
}

// A buyer whose item satisfies what they just asked for will count on it, so it stands, whether or
// not the item moved.
spec fn is_remembered(before: Session, changes: [Change], firm: Bool, after: Session) -> Bool {
  if not satisfies(before.catalog, changes, before.position, after.position) { return true }

  after.requests.last() is some(last)
    and not before.requests.has(last)
    and last.changes == changes
    and last.from == before.position
    and last.is_firm == firm
}

// Whether an item that the buyer hadn't seen satisfies every request that stands after a step. A
// buyer who avoids repeats is never sent back while one does.
spec fn has_new_answer(before: Session, after: Session) -> Bool {
  any position in 0..before.catalog.items.size {
    not before.seen.has(position) and honors(before.catalog, after.requests, position)
  }
}

// Whether asking for these changes may take a session from `before` to `after`, with this step.
internal spec fn is_step(
  before: Session,
  changes: [Change],
  firm: Bool,
  step: Step,
  after: Session,
) -> Bool {
  identical(after.catalog, before.catalog)
    and after.max_offers == before.max_offers
    and after.avoid_repeats == before.avoid_repeats
    and identical(step.item, after.catalog.items[after.position])
    and are_offers(after.catalog, step.offers, after.max_offers, after.requests, after.position)
    and if not step.dropped.is_empty() { not can_keep_all(before, changes) }
    and is_accounted_for(before, step.dropped, after)
    and is_remembered(before, changes, firm, after)
    and tracks_seen(before, step, after)
    and if before.avoid_repeats and step.is_repeat { not has_new_answer(before, after) }
    and if step.explanation is some(why) { explains(before.catalog, changes, before.position, why) }
    and (step.explanation?.reason is some(:firm_and_met))
      == (firm and satisfies(before.catalog, changes, before.position, before.position))
    and match step.explanation?.reason {
      none => is_move(before, changes, firm, step.dropped, after)
      some(:firm_and_met) => is_added(before, changes, firm, step.dropped, after)
      some(:firm_in_the_way(named)) => {
        identical(after, before)
          and step.dropped.is_empty()
          and are_in_the_way(before.catalog, before.requests, changes, before.position, named)
      }
      some(:already_fits) => is_only_fit(before, changes, step.dropped, after)
      else => is_stay(before, changes, step.dropped, after)
    }
}
