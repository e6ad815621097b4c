// What must never happen to a buyer in a step. These are worded from the buyer's side, without
// looking at the rule in steps.stet, so that they'd catch a mistake in the rule itself.
part of rules

// A buyer never loses a request while any item at all, including the current one, satisfies the new
// request and every earlier one.
spec fn drops_nothing_needlessly(before: Session, changes: [Change], dropped: [Request]) -> Bool {
  dropped.is_empty() or every position in 0..before.catalog.items.size {
    not (satisfies(before.catalog, changes, before.position, position)
      and honors(before.catalog, before.requests, position))
  }
}

// A buyer is never told that they lost a request that their item satisfies, and never loses one
// without being told. Each earlier request either stands or is reported, and not both.
spec fn is_accounted_for(before: Session, dropped: [Request], after: Session) -> Bool {
  every request in dropped { not meets(after.catalog, request, after.position) }
    and every request in before.requests { after.requests.has(request) != dropped.has(request) }
}

// A buyer whose item satisfies what they just asked for will count on it, so it stands as a new
// request, whether or not the item moved.
spec fn never_forgets(before: Session, changes: [Change], firm: Bool, after: Session) -> Bool {
  if not satisfies(before.catalog, changes, before.position, after.position) { return true }

  ends_with_request(before, changes, firm, after)
    and after.requests.last() is some(last)
    and not before.requests.has(last)
}

// A buyer who avoids repeats is never sent back while an item that they hadn't seen satisfies every
// request that stands after the step.
spec fn repeats_nothing_needlessly(before: Session, step: Step, after: Session) -> Bool {
  if not (before.avoid_repeats and step.is_repeat) { return true }

  every position in 0..before.catalog.items.size {
    before.seen.has(position) or not honors(before.catalog, after.requests, position)
  }
}

spec fn does_no_harm(
  before: Session,
  changes: [Change],
  firm: Bool,
  step: Step,
  after: Session,
) -> Bool {
  drops_nothing_needlessly(before, changes, step.dropped)
    and is_accounted_for(before, step.dropped, after)
    and never_forgets(before, changes, firm, after)
    and repeats_nothing_needlessly(before, step, after)
}
