// This file is only here for its proof, and the package's users can't import it.
import ./rules { is_answer }
import ./session { Session, Step }

// An offer is always accepted, gives what it said, and never costs a request, even as a firm one.
// This returns none if there's no offer at `pick`.
pub fn take_offer(edit session: Session, pick: Size, firm: Bool) -> Step? {
  spec before = old session
  claim succeeds
  claim if succeeds { (result is none) == (pick >= before.offers().size) }
  claim if succeeds and result is some(step) {
    step.explanation is none
      and step.dropped.is_empty()
      and is_answer(
        before.catalog,
        before.requests,
        before.offers()[pick].changes,
        before.position,
        session.position,
      )
  }

  offers = session.offers()
  offer = try offers.get(pick)
  prove any to in 0..session.catalog.items.size {
    is_answer(session.catalog, session.requests, offer.changes, session.position, to)
  }

  session.ask(offer.changes, firm)
}
