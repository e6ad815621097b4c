// Why sifting the candidates drops and blames just the requests that the rules say.
part of sifting

// Whether `dropped` and `honoring` are what's left of sifting the requests, as seen from the item
// at `to`. It breaks just the dropped ones, `honoring` is the candidates that satisfy the rest, and
// no candidate satisfies a dropped one along with the newer ones that were kept.
spec fn is_sifted(
  catalog: Catalog,
  candidates: [Size],
  requests: [Request],
  dropped: [Request],
  honoring: [Size],
  to: Int,
) -> Bool {
  dropped == requests.filter(request => not meets(catalog, request, to))
    and every other: Size {
      honoring.has(other) == (candidates.has(other) and keeps_up(catalog, requests, to, other))
    }
    and every at, request in requests {
      meets(catalog, request, to) or every other in candidates {
        not (meets(catalog, request, other) and keeps_up(catalog, requests[at + 1..], to, other))
      }
    }
}

// What holds of the candidates holds of the whole catalog. They're all of the items that make the
// changes and satisfy the firm requests, apart from the current one, which only matters if it makes
// the changes and something is dropped.
proof fn sifting_is_fair(
  catalog: Catalog,
  earlier: [Request],
  latest: Request,
  candidates: [Size],
  dropped: [Request],
  answers: [Size],
) {
  require every other: Size {
    candidates.has(other)
      == is_answer(catalog, firm_among(earlier), latest.changes, latest.from, other)
  }

  require every to in answers {
    is_sifted(catalog, candidates, earlier, dropped, answers, to)
  }

  claim if dropped.is_empty() or not meets(catalog, latest, latest.from) {
    every to in answers { is_fair_move(catalog, earlier, latest, dropped, answers, to) }
  }
}

// If sifting the firm requests would drop some, then those are the ones in the way.
proof fn blame_is_fair(
  catalog: Catalog,
  earlier: [Request],
  latest: Request,
  candidates: [Size],
  named: [Request],
  allowed: [Size],
  to: Size,
) {
  require are_candidates(catalog, latest, candidates)
  require is_sifted(catalog, candidates, firm_among(earlier), named, allowed, to)
  require allowed.has(to) and not named.is_empty()
  require every other in candidates { not honors(catalog, firm_among(earlier), other) }

  claim if not meets(catalog, latest, latest.from) {
    are_in_the_way(catalog, earlier, latest.changes, latest.from, named)
  }
}
