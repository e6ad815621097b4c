// Why the remaining items, and the counts among them, are what the rules say.
part of session

// Filtering by some requests and then by an older one is filtering by them all.
proof fn one_more_request(catalog: Catalog, xs: [Size], done: [Request], request: Request) {
  claim xs
      .filter(to => honors(catalog, done, to))
      .filter(to => satisfies(catalog, request.changes, request.from, to))
    == xs.filter(to => honors(catalog, [request] + done, to))
}

// Counting among the items that remain is counting the answers among them all.
proof fn count_remaining(
  catalog: Catalog,
  xs: [Int],
  requests: [Request],
  changes: [Change],
  from: Int,
) {
  require every x in xs { 0 <= x < catalog.items.size }
  claim xs
      .filter(to => to != from)
      .filter(to => honors(catalog, requests, to))
      .count(to => satisfies(catalog, changes, from, to))
    == xs.count(to => is_answer(catalog, requests, changes, from, to))
}
