// Why narrowing by one change at a time leaves the items that make them all.
part of change

// Filtering by some changes and then by one more is filtering by them all.
proof fn one_more_change(catalog: Catalog, xs: [Size], done: [Change], change: Change, from: Int) {
  claim xs
      .filter(to => satisfies(catalog, done, from, to))
      .filter(to => makes(catalog, change, from, to))
    == xs.filter(to => satisfies(catalog, done + [change], from, to))
}
