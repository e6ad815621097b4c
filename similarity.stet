// What the claims mean by "similar", in exact arithmetic. Like rules.stet, none of this is
// compiled, and it shares nothing with the code that it checks.
import ./attribute { Attribute, Item, Value }

// Whether a distance is the weighted mean of two items' gaps, in trillionths. It may be off by the
// half that rounding takes, and by 2^-15 of a trillionth for each attribute.
internal spec fn is_mean_gap(
  distance: Int,
  attributes: [Attribute],
  items: [Item],
  a: Item,
  b: Item,
) -> Bool {
  mean = range_list(0, attributes.size).sum(column => weighted_gap(attributes, items, column, a, b))
  ((distance << 80) - mean).abs() <= (1 << 79) + (attributes.size << 65)
}

// What one attribute adds to the mean, in 2^-80ths of a trillionth.
internal spec fn weighted_gap(
  attributes: [Attribute],
  items: [Item],
  column: Int,
  a: Item,
  b: Item,
) -> Int {
  attribute = attributes.get(column) else return 0
  (part, whole) = gap(value_in(a, column), value_in(b, column), range_of(items, column))
  divisor = weight_of(attributes) * whole
  if divisor <= 0 {
    0
  } else {
    (1_000_000_000_000 << 80) * attribute.weight.units * part / divisor
  }
}

// How far apart two values are, as a fraction.
internal spec fn gap(a: Value, b: Value, range: Int) -> (Int, Int) {
  if a is :number(x) and b is :number(y) { return ((x.units - y.units).abs(), range) }
  if a is :label(x) and b is :label(y) and x == y { (0, 1) } else { (1, 1) }
}

internal spec fn weight_of(attributes: [Attribute]) -> Int {
  attributes.sum(attribute => attribute.weight.units)
}

internal spec fn range_of(items: [Item], column: Int) -> Int {
  (least, greatest) = ends_of(items, column) else return 0
  greatest - least
}

// The least and the greatest of a column's numbers, if it has any.
internal spec fn ends_of(items: [Item], column: Int) -> (Int, Int)? {
  claim every item in items {
    if number_in(item, column) is some(n) { result is some((low, high)) and low <= n <= high }
  }

  claim if result is some((low, high)) {
    any item in items { number_in(item, column) == low }
      and any item in items { number_in(item, column) == high }
  }

  last = try items.last()
  earlier = ends_of(items[..items.size - 1], column)
  n = number_in(last, column) else return earlier
  (low, high) = earlier else return (n, n)
  (min(low, n), max(high, n))
}

internal spec fn number_in(item: Item, column: Int) -> Int? {
  if value_in(item, column) is :number(n) { n.units } else { none }
}

internal spec fn value_in(item: Item, column: Int) -> Value {
  item.values.get(column) else :unknown
}

// Whether `near` is at least as like `from` as `far` is, in one attribute.
internal spec fn is_as_close(from: Value, near: Value, far: Value) -> Bool {
  match (from, near, far) {
    (:unknown, _, _) | (_, _, :unknown) => true
    (:number(x), :number(y), :number(z)) => (y.units - x.units).abs() <= (z.units - x.units).abs()
    (:label(x), _, :label(z)) => x != z or near == from
    else => false
  }
}
