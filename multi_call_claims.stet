// The promises that span several calls, each claimed of a function that makes those calls: an offer
// can be taken, and withdrawing the firm requests in the way clears it. This file is only here for
// its proofs, and the package's users can't import it.
import ./change { Change }
import ./request { Request }
import ./rules {
  are_distinct, are_in_the_way, firm_among, honors, is_answer, is_askable, meets, satisfies,
}
import ./session { Session, Step }

// An offer is always accepted, gives what it said, and never costs a request, even as a firm one.
// This returns none if there's no offer at `pick`.
pub fn take_offer(edit session: Session, pick: Size, firm: Bool) -> Step? {
  spec before = old session
  claim succeeds
  claim if succeeds { (result is none) == (pick >= before.offers().size) }
  claim if succeeds and result is some(step) {
    step.explanation is none
      and step.dropped.is_empty()
      and is_answer(
        before.catalog,
        before.requests,
        before.offers()[pick].changes,
        before.position,
        session.position,
      )
  }

  offers = session.offers()
  offer = try offers.get(pick)
  prove any to in 0..session.catalog.items.size {
    is_answer(session.catalog, session.requests, offer.changes, session.position, to)
  }

  // With that, none of the four reasons to stay applies. These steps save the prover a long search.
  prove not satisfies(session.catalog, offer.changes, session.position, session.position)
  prove is_clear(session, offer.changes)
  session.ask(offer.changes, firm)
}

// A buyer who's told that firm requests are in the way can withdraw just those, and then the same
// request moves them. This returns none if nothing was in the way.
pub fn clear_the_way(edit session: Session, changes: [Change], firm: Bool) -> Step? {
  spec before = old session
  claim succeeds == is_askable(before.catalog, changes)
  claim if succeeds and result is some(step) {
    step.explanation is none and session.position != before.position
  }

  why = try session.ask(changes, firm).explanation
  :firm_in_the_way(named) = why.reason else return none
  spec blocked = session
  proof can_be_withdrawn(blocked, changes, named)
  withdraw_all(edit session, named)
  proof way_is_clear(blocked, session, changes, named)
  ask_unblocked(edit session, changes, firm)
}

// Whether the current item doesn't satisfy a request, and another does along with the firm ones.
spec fn is_clear(session: Session, changes: [Change]) -> Bool {
  not satisfies(session.catalog, changes, session.position, session.position)
    and any to in 0..session.catalog.items.size {
      is_answer(session.catalog, firm_among(session.requests), changes, session.position, to)
    }
}

fn ask_unblocked(edit session: Session, changes: [Change], firm: Bool) -> Step {
  proved require is_askable(session.catalog, changes) and is_clear(session, changes)
  claim succeeds and result.explanation is none and session.position != (old session).position

  session.ask(changes, firm)
}

fn withdraw_all(edit session: Session, named: [Request]) {
  spec before = old session
  proved require are_distinct(named) and every request in named { session.requests.has(request) }
  claim succeeds
  claim identical(session.catalog, before.catalog) and session.position == before.position
  claim every request in session.requests {
    before.requests.has(request) and not named.has(request)
  }

  for at, request in named {
    invariant every other: Request {
      session.requests.has(other) == (before.requests.has(other) and not named[..at].has(other))
    }

    _ = session.withdraw(request)
  }
}

proof fn can_be_withdrawn(session: Session, changes: [Change], named: [Request]) {
  require are_in_the_way(session.catalog, session.requests, changes, session.position, named)
  claim are_distinct(named) and every request in named { session.requests.has(request) }

  spec firm = firm_among(session.requests)
  prove are_distinct(firm)
}

proof fn way_is_clear(before: Session, after: Session, changes: [Change], named: [Request]) {
  require are_in_the_way(before.catalog, before.requests, changes, before.position, named)
  require identical(after.catalog, before.catalog) and after.position == before.position
  require every request in after.requests {
    before.requests.has(request) and not named.has(request)
  }

  claim is_clear(after, changes)

  // An item that breaks no firm request but the named ones satisfies all those that are left.
  spec firm = firm_among(before.requests)
  prove every to: Int {
    if named == firm.filter(request => not meets(before.catalog, request, to)) {
      honors(after.catalog, firm_among(after.requests), to)
    }
  }
}
