// This file is only here for its proof, and the package's users can't import it.
import ./rules { is_answer }
import ./session { Session, Step }

// Taking an offer always moves, and never costs a request. This returns none if there's no offer at
// `pick`.
pub fn take_offer(edit session: Session, pick: Size) -> Step? {
  claim if succeeds and result is some(step) {
    step.explanation is none and step.dropped.is_empty()
  }

  offers = session.offers()
  offer = try offers.get(pick)
  prove any to in 0..session.catalog.items.size {
    is_answer(session.catalog, session.requests, offer.changes, session.position, to)
  }

  session.ask(offer.changes)
}
