// What a request may do to a session. This builds up to `is_step`, at the end.
part of rules

internal spec fn firm_among(requests: [Request]) -> [Request] {
  requests.filter(request => request.is_firm)
}

// Whether the item at `other` satisfies each of the requests that the item at `to` does.
internal spec fn keeps_up(catalog: Catalog, requests: [Request], to: Int, other: Int) -> Bool {
  every request in requests {
    if meets(catalog, request, to) { meets(catalog, request, other) }
  }
}

// Whether each earlier request that the item at `to` breaks was in the way: no item, not even the
// current one, satisfies it along with the firm ones, the latest and the newer ones that were kept.
// The other older ones have no say.
internal spec fn drops_only_clashes(
  catalog: Catalog,
  firm: [Request],
  earlier: [Request],
  changes: [Change],
  from: Int,
  to: Int,
) -> Bool {
  every at, request in earlier {
    meets(catalog, request, to) or every other in 0..catalog.items.size {
      not (satisfies(catalog, changes, from, other)
        and meets(catalog, request, other)
        and honors(catalog, firm, other)
        and keeps_up(catalog, earlier[at + 1..], to, other))
    }
  }
}

// Whether no item satisfies a request along with the firm ones, and `named` is what a move would
// drop if only those stood, and were ordinary.
internal spec fn are_in_the_way(
  catalog: Catalog,
  earlier: [Request],
  changes: [Change],
  from: Int,
  named: [Request],
) -> Bool {
  firm = firm_among(earlier)

  every other in 0..catalog.items.size {
    not (satisfies(catalog, changes, from, other) and honors(catalog, firm, other))
  }
    and any to in 0..catalog.items.size {
      is_answer(catalog, [], changes, from, to)
        and named == firm.filter(request => not meets(catalog, request, to))
        and drops_only_clashes(catalog, [], firm, changes, from, to)
    }
}

// Whether a move should go to the item at `to` rather than the one at `other`. When avoiding
// repeats, an unseen item beats a seen one. Otherwise the nearer wins, and then the earlier.
internal spec fn is_preferred(session: Session, to: Size, other: Size) -> Bool {
  catalog = session.catalog
  from = session.position

  if session.avoid_repeats and session.seen.has(to) != session.seen.has(other) {
    return session.seen.has(other)
  }

  (catalog.distance(from, to), to) <= (catalog.distance(from, other), other)
}

// Whether the newest request that stands is the one that was just made.
spec fn ends_with_request(before: Session, changes: [Change], firm: Bool, after: Session) -> Bool {
  after.requests.last() is some(last)
    and last.changes == changes
    and last.from == before.position
    and last.is_firm == firm
}

// Whether the requests that stand are the kept ones, followed by the one that was just made.
spec fn appends_request(
  before: Session,
  changes: [Change],
  firm: Bool,
  kept: [Request],
  after: Session,
) -> Bool {
  ends_with_request(before, changes, firm, after)
    and after.requests[..after.requests.size - 1] == kept
}

// Whether the item stays for this reason. There are four kinds of stay, and in the two where the
// current item satisfies the request, that stands after all of the earlier ones.
spec fn is_stay(
  before: Session,
  changes: [Change],
  firm: Bool,
  reason: Reason,
  after: Session,
) -> Bool {
  catalog = before.catalog
  from = before.position
  earlier = before.requests
  is_met = satisfies(catalog, changes, from, from)

  after.position == from and match reason {
    :firm_and_met => firm and is_met and appends_request(before, changes, firm, earlier, after)
    :unknown_value(_) | :no_item(_) | :not_together => {
      not is_met and not has_answer(catalog, changes, from) and identical(after, before)
    }
    :already_fits => {
      is_met
        and every other in 0..catalog.items.size {
          not is_answer(catalog, earlier, changes, from, other)
        }
        and appends_request(before, changes, false, earlier, after)
    }
    :firm_in_the_way(named) => {
      are_in_the_way(catalog, earlier, changes, from, named) and identical(after, before)
    }
  }
}

// Unless there's a reason to stay, the item moves.
internal spec fn is_move(
  before: Session,
  changes: [Change],
  firm: Bool,
  dropped: [Request],
  after: Session,
) -> Bool {
  catalog = before.catalog
  from = before.position
  to = after.position
  earlier = before.requests
  kept = earlier.filter(request => meets(catalog, request, to))

  // The requests that the new item satisfies stand and the rest are reported, each in its order.
  appends_request(before, changes, firm, kept, after)
    and dropped == earlier.filter(request => not meets(catalog, request, to))
    // The new item satisfies the requests that stand, and is preferred to the others that do.
    and is_answer(catalog, kept, changes, from, to)
    and every other in 0..catalog.items.size {
      if is_answer(catalog, kept, changes, from, other) { is_preferred(before, to, other) }
    }
    and honors(catalog, firm_among(earlier), to)
    and drops_only_clashes(catalog, firm_among(earlier), earlier, changes, from, to)
}

// A step adds just its own item to those that were seen, and is a repeat exactly when it moves to
// one of them.
spec fn tracks_seen(before: Session, step: Step, after: Session) -> Bool {
  step.is_repeat == (after.position != before.position and before.seen.has(after.position))
    and every position: Size {
      after.seen.has(position) == (before.seen.has(position) or position == after.position)
    }
}

// The rule itself: the item either stays, with an explanation, or moves.
spec fn follows_rule(
  before: Session,
  changes: [Change],
  firm: Bool,
  step: Step,
  after: Session,
) -> Bool {
  identical(after.catalog, before.catalog)
    and after.max_offers == before.max_offers
    and after.avoid_repeats == before.avoid_repeats
    and identical(step.item, after.catalog.items[after.position])
    and are_offers(after.catalog, step.offers, after.max_offers, after.requests, after.position)
    and tracks_seen(before, step, after)
    // This reason to stay comes before every other answer.
    and if firm and satisfies(before.catalog, changes, before.position, before.position) {
      step.explanation?.reason is some(:firm_and_met)
    }
    and if step.explanation is some(why) {
      is_stay(before, changes, firm, why.reason, after)
        and step.dropped.is_empty()
        and explains(before.catalog, changes, before.position, why)
    } else {
      is_move(before, changes, firm, step.dropped, after)
    }
}

// Whether asking for these changes may take a session from `before` to `after`, with this step.
internal spec fn is_step(
  before: Session,
  changes: [Change],
  firm: Bool,
  step: Step,
  after: Session,
) -> Bool {
  follows_rule(before, changes, firm, step, after)
    and does_no_harm(before, changes, firm, step, after)
}
