// Settles which earlier requests a move can keep, and which items it may then go to.
part proofs/sifting

import ./catalog { Catalog }
import ./change { narrow }
import ./request { Request }
import ./rules {
  are_candidates, are_in, are_in_the_way, drops_only_clashes, firm_among, honors, is_answer,
  is_request, keeps_up, meets,
}

// Each list of requests is oldest first.
internal data Sifting {
  // The firm requests that would have to go. If there are any, or no candidates, there can't be a
  // move, and the fields below are empty.
  in_the_way: List<Request> = [],
  dropped: List<Request> = [],
  // The candidates that satisfy all of the earlier requests but the dropped ones.
  answers: List<Size> = [],
}

// Whether there's a move that costs no earlier request.
internal fn Sifting.keeps_all(self) -> Bool { not @answers.is_empty() and @dropped.is_empty() }

// Whether there are answers, and a move to any one of them drops the right requests. That's none
// while any item satisfies them all.
internal spec fn Sifting.allows_move(
  self,
  catalog: Catalog,
  earlier: [Request],
  latest: Request,
) -> Bool {
  not @answers.is_empty()
    and are_in(catalog, @answers)
    and every to in @answers {
      is_fair_move(catalog, earlier, latest, @dropped, @answers, to)
    }
    and every to in 0..catalog.items.size {
      @dropped.is_empty() or not (meets(catalog, latest, to) and honors(catalog, earlier, to))
    }
}

// Whether the item at `to` breaks just the dropped requests, each of which had to go, and `answers`
// is all of the other items that satisfy the latest request and the rest.
spec fn is_fair_move(
  catalog: Catalog,
  earlier: [Request],
  latest: Request,
  dropped: [Request],
  answers: [Size],
  to: Size,
) -> Bool {
  kept = earlier.filter(request => meets(catalog, request, to))

  dropped == earlier.filter(request => not meets(catalog, request, to))
    and honors(catalog, firm_among(earlier), to)
    and drops_only_clashes(catalog, firm_among(earlier), earlier, latest.changes, latest.from, to)
    and is_answer(catalog, kept, latest.changes, latest.from, to)
    and every other in 0..catalog.items.size {
      answers.has(other) == is_answer(catalog, kept, latest.changes, latest.from, other)
    }
}

// The candidates are the other items that satisfy the latest request, which only the claims use.
internal fn sift(
  catalog: Catalog,
  candidates: [Size],
  earlier: [Request],
  latest: Request,
) -> Sifting {
  proved require is_request(catalog, latest) and are_candidates(catalog, latest, candidates)
  proved require every request in earlier { is_request(catalog, request) }
  claim every request in result.in_the_way { earlier.has(request) }

  claim if result.keeps_all() {
    result.in_the_way.is_empty() and result.allows_move(catalog, earlier, latest)
  } else {
    every to in 0..catalog.items.size {
      not is_answer(catalog, earlier, latest.changes, latest.from, to)
    }
  }

  // A request may only be dropped or blamed if the current item can't keep it either.
  claim if not candidates.is_empty() and not meets(catalog, latest, latest.from) {
    if result.in_the_way.is_empty() {
      result.allows_move(catalog, earlier, latest)
    } else {
      are_in_the_way(catalog, earlier, latest.changes, latest.from, result.in_the_way)
    }
  }

  if candidates.is_empty() { return Sifting {} }

  // The firm requests go first. Unless one is in the way, every candidate that's left satisfies
  // them all, so only ordinary ones are dropped.
  firm = earlier.filter(request => request.is_firm)
  (in_the_way, allowed) = honor_newest(catalog, candidates, firm)
  if not in_the_way.is_empty() {
    proof blame_is_fair(catalog, earlier, latest, candidates, in_the_way, allowed, allowed[0])
    return Sifting { in_the_way }
  }

  (dropped, answers) = honor_newest(catalog, allowed, earlier)
  proof sifting_is_fair(catalog, earlier, latest, allowed, dropped, answers)
  Sifting { dropped, answers }
}

// Works back from the newest request, and keeps each one that some candidate satisfies along with
// those kept so far. Returns the others, oldest first, and the candidates that are left. Each of
// those satisfies just the kept requests.
fn honor_newest(
  catalog: Catalog,
  candidates: [Size],
  requests: [Request],
) -> (List<Request>, List<Size>) {
  require not candidates.is_empty()
  proved require are_in(catalog, candidates)
  proved require every request in requests { is_request(catalog, request) }
  claim not result.1.is_empty() and are_in(catalog, result.1)
  claim result.0.is_empty() or every to in candidates { not honors(catalog, requests, to) }
  claim if result.0.is_empty() {
    every to: Size {
      result.1.has(to) == (candidates.has(to) and honors(catalog, requests, to))
    }
  }

  claim every to in result.1 {
    is_sifted(catalog, candidates, requests, result.0, result.1, to)
  }

  var dropped = List<Request>(), honoring = copy candidates
  for at, request in reverse requests {
    invariant not honoring.is_empty()
    invariant dropped.is_empty()
      or every to in candidates { not honors(catalog, requests[at..], to) }
    invariant every to in honoring {
      is_sifted(catalog, candidates, requests[at..], dropped.reversed(), honoring, to)
    }

    narrowed = narrow(catalog, honoring, request.changes, request.from)
    if narrowed.is_empty() { dropped.push(request) } else { honoring = narrowed }
  }

  dropped.reverse()
  (dropped, honoring)
}
