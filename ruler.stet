// Measures how unlike two items are.
//
// Each attribute has a gap from 0 to 1. For numbers that's their difference as a share of the
// catalog's range, and for labels it's 1 if they differ. An unknown value has a gap of 1, so that
// leaving a value out never makes an item look closer. The distance is the gaps' weighted mean.
part proofs/ruler

import ./attribute { Amount, Attribute, Item, Value, rise }
import ./similarity {
  gap, is_as_close, is_mean_gap, number_in, range_of, value_in, weight_of, weighted_gap,
}

// A distance is in whole trillionths.
const farthest = 1_000_000_000_000

// It's added up in much finer grains, and then rounded to the nearest. Each division on the way
// rounds up, so items that are equally far still agree when they're just half way between two
// trillionths. Floats would put some of those on each side.
const grains: i128 = 1 << 80

// The grains that an attribute adds for a gap of 1, and for each unit between two numbers.
type Rate { whole: i128, per_unit: i128 }

pub type Ruler { rates: List<Rate> }

pub fn Ruler.new(attributes: [Attribute], items: [Item]) -> Ruler {
  proved require every item in items { item.values.size == attributes.size }
  claim result.is_for(attributes, items)

  total_weight = attributes.sum(attribute => i128(attribute.weight.units))
  per_weight = share_of(farthest * grains, total_weight)
  rates = List.filled_by(attributes.size, column => {
    whole = per_weight * attributes[column].weight.units
    Rate { whole, per_unit: share_of(whole, span_of(column, items)) }
  })

  Ruler { rates }
}

// Divides and rounds up. If there's nothing to share among, the share is 0.
fn share_of(whole: i128, count: i128) -> i128 {
  proved require 0 <= whole <= 1 << 121 and 0 <= count <= 1 << 121
  claim result == rounded_up(whole, count)

  if count == 0 { 0 } else { (whole + count - 1) / count }
}

// Returns how far a column's greatest number is above its least, or 0 if it has no numbers.
fn span_of(column: Size, items: [Item]) -> i128 {
  proved require every item in items { column < item.values.size }
  claim result == range_of(items, column)

  numbers = items.filter_map(item => if item.values[column] is :number(n) { some(n) } else { none })
  least = numbers.min() else return 0
  greatest = numbers.max() else return 0
  rise(least, greatest)
}

pub fn Ruler.distance(self, a: Item, b: Item) -> Int {
  proved require @can_measure(a, b)
  claim result == @rounded(a, b)

  var total: i128 = 0
  for column, rate in @rates {
    invariant total == @total(a, b, column)

    prove 0 <= @total(a, b, column + 1) <= 1 << 121
    prove @total(a, b, column + 1) == total + @added(a, b, column)
    total += rate.between(a.values[column], b.values[column])
  }

  Int((total + grains / 2) / grains)
}

fn Rate.between(self, a: Value, b: Value) -> i128 {
  proved require @can_measure(a, b)

  if a is :number(from) and b is :number(to) {
    // per_unit was rounded up, which mustn't put a number farther away than an unknown value.
    return min(@per_unit * rise(from, to).abs(), @whole)
  }

  if a is :label(_) and a == b { 0 } else { @whole }
}
