// Why a ruler's sums are the weighted mean that similarity.stet defines.
part of ruler

// Whether this is the ruler for these attributes and items.
internal spec fn Ruler.is_for(self, attributes: [Attribute], items: [Item]) -> Bool {
  @rates.size == attributes.size and every column, rate in @rates {
    rate.whole == per_weight_of(attributes) * attributes[column].weight.units
      and rate.per_unit == rounded_up(rate.whole, range_of(items, column))
  }
}

spec fn per_weight_of(attributes: [Attribute]) -> Int {
  rounded_up(farthest * grains, weight_of(attributes))
}

spec fn rounded_up(whole: Int, count: Int) -> Int {
  claim if whole >= 0 { result >= 0 }
  claim if whole >= 0 and count > 0 { whole <= result * count < whole + count }

  if count <= 0 { 0 } else { (whole + count - 1) / count }
}

// The grains that one attribute adds.
spec fn Ruler.added(self, a: Item, b: Item, column: Int) -> Int {
  rate = @rates.get(column) else return 0
  x = value_in(a, column)
  y = value_in(b, column)
  if x is :number(from) and y is :number(to) {
    return min(rate.per_unit * (to.units - from.units).abs(), rate.whole)
  }

  if x is :label(_) and x == y { 0 } else { rate.whole }
}

// The grains that the first `count` attributes add.
internal spec fn Ruler.total(self, a: Item, b: Item, count: Int) -> Int {
  range_list(0, count).sum(column => @added(a, b, column))
}

// Whether every number on the way to these items' distance fits in an i128.
internal spec fn Ruler.can_measure(self, a: Item, b: Item) -> Bool {
  a.values.size == @rates.size
    and b.values.size == @rates.size
    and every column, rate in @rates { rate.can_measure(a.values[column], b.values[column]) }
    and every count in 0..=@rates.size { 0 <= @total(a, b, count) <= 1 << 121 }
}

spec fn Rate.can_measure(self, a: Value, b: Value) -> Bool {
  if a is :number(from) and b is :number(to) {
    0 <= @per_unit * (to.units - from.units).abs() <= 1 << 122
  } else {
    true
  }
}

// The first few weights' grains are never much more than the farthest distance.
proof fn grains_fit(attributes: [Attribute], count: Int) {
  require attributes.size <= 1 << 56, 0 <= count <= attributes.size
  claim 0 <= weight_of(attributes[..count]) <= weight_of(attributes) <= 1 << 119
  claim 0 <= per_weight_of(attributes) * weight_of(attributes[..count]) <= 1 << 121

  sum_bounds(attributes, attribute => attribute.weight.units, 0, 1 << 63)
}

// Dividing twice and rounding up each time overshoots by less than the weight and the difference.
proof fn rounding_is_slight(all: Int, total: Int, weight: Int, range: Int, difference: Int) {
  require all >= 0, total > 0, weight >= 0, range > 0, 0 <= difference <= range

  spec per_weight = rounded_up(all, total)
  spec per_unit = rounded_up(per_weight * weight, range)
  spec exact = all * weight * difference / (total * range)
  claim exact <= per_unit * difference <= exact + weight + difference + 1
  claim exact <= per_weight * weight
  claim per_unit * difference <= per_weight * weight + range

  prove all * weight <= per_unit * range * total <= (all + total) * weight + range * total
  prove weight * difference * total <= weight * (total * range)
}

proof fn one_column(
  ruler: Ruler,
  attributes: [Attribute],
  items: [Item],
  a: Int,
  b: Int,
  column: Int,
) {
  require ruler.is_for(attributes, items), 0 <= column < attributes.size
  require 0 <= a < items.size, 0 <= b < items.size

  spec added = ruler.added(items[a], items[b], column)
  spec exact = weighted_gap(attributes, items, column, items[a], items[b])
  claim 0 <= exact <= added <= exact + (1 << 65)
  claim added <= per_weight_of(attributes) * attributes[column].weight.units
  claim if attributes.size <= 1 << 56 {
    ruler.rates[column].can_measure(value_in(items[a], column), value_in(items[b], column))
  }

  prove attributes[column].weight.units <= weight_of(attributes)
  range = range_of(items, column)
  (part, whole) = gap(value_in(items[a], column), value_in(items[b], column), range)
  if weight_of(attributes) > 0 and whole > 0 {
    rounding_is_slight(
      farthest * grains,
      weight_of(attributes),
      attributes[column].weight.units,
      whole,
      part,
    )
  }
}

proof fn first_columns(
  ruler: Ruler,
  attributes: [Attribute],
  items: [Item],
  a: Int,
  b: Int,
  count: Int,
) {
  require ruler.is_for(attributes, items), 0 <= count <= attributes.size
  require 0 <= a < items.size, 0 <= b < items.size

  spec total = ruler.total(items[a], items[b], count)
  spec exact =
    range_list(0, count).sum(column => weighted_gap(attributes, items, column, items[a], items[b]))
  claim 0 <= exact <= total <= exact + (count << 65)
  claim total <= per_weight_of(attributes) * weight_of(attributes[..count])

  if count > 0 {
    first_columns(ruler, attributes, items, a, b, count - 1)
    one_column(ruler, attributes, items, a, b, count - 1)
  }
}

internal proof fn Ruler.measures(self, attributes: [Attribute], items: [Item], a: Int, b: Int) {
  require @is_for(attributes, items), 0 <= a < items.size, 0 <= b < items.size
  require attributes.size <= 1 << 56, every item in items { item.values.size == attributes.size }
  claim is_mean_gap(@rounded(items[a], items[b]), attributes, items, items[a], items[b])
  claim @can_measure(items[a], items[b])

  first_columns(self, attributes, items, a, b, attributes.size)
  prove every column, rate in @rates {
    rate.can_measure(items[a].values[column], items[b].values[column])
  } by {
    one_column(self, attributes, items, a, b, column)
  }

  prove every count in 0..=attributes.size {
    0 <= @total(items[a], items[b], count) <= 1 << 121
  } by {
    first_columns(self, attributes, items, a, b, count)
    grains_fit(attributes, count)
  }
}

internal spec fn Ruler.rounded(self, a: Item, b: Item) -> Int {
  (@total(a, b, @rates.size) + grains / 2) / grains
}

// No attribute adds more for the nearer item, so neither does their sum.
internal proof fn Ruler.keeps_order(
  self,
  attributes: [Attribute],
  items: [Item],
  from: Item,
  near: Item,
  far: Item,
) {
  require @is_for(attributes, items), items.has(from), items.has(near), items.has(far)
  require every column in 0..attributes.size {
    is_as_close(value_in(from, column), value_in(near, column), value_in(far, column))
  }

  claim @rounded(from, near) <= @rounded(from, far)

  prove every column in 0..attributes.size {
    @added(from, near, column) <= @added(from, far, column)
  }
}
