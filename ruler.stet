// Measures how unlike two items are.
//
// Each attribute has a gap from 0 to 1. For numbers that's their difference as a share of the
// catalog's range, and for labels it's 1 if they differ. An unknown value has a gap of 1, so that
// leaving a value out never makes an item look closer. The distance is the gaps' weighted mean.
import ./attribute { Amount, Attribute, Item, Value, rise }

// Distances are rounded to whole trillionths, so that items which are equally far aren't told apart
// by the floats' own rounding.
const farthest = 1_000_000_000_000

// What an attribute adds to the distance for a gap of 1, and for each unit between two numbers.
type Part { whole: F64, per_unit: F64 }

pub type Ruler { parts: List<Part> }

pub fn Ruler.new(attributes: [Attribute], items: [Item]) -> Ruler {
  total_weight = attributes.sum(attribute => F64(attribute.weight.units))
  parts = List.filled_by(attributes.size, column => {
    weight = attributes[column].weight
    whole = if weight == 0 { 0.0 } else { F64(farthest) * F64(weight.units) / total_weight }
    span = span_of(column, items)
    Part { whole, per_unit: if span == 0 { 0.0 } else { whole / F64(span) } }
  })

  Ruler { parts }
}

// Returns how far a column's greatest number is above its least, or 0 if it has no numbers.
fn span_of(column: Size, items: [Item]) -> i128 {
  numbers = items.filter_map(item => if item.values[column] is :number(n) { some(n) } else { none })
  least = numbers.min() else return 0
  greatest = numbers.max() else return 0
  rise(least, greatest)
}

pub fn Ruler.distance(self, a: Item, b: Item) -> Int {
  var total = 0.0
  for column, part in @parts { total += part.between(a.values[column], b.values[column]) }

  total.round().to_int() else panic("a mean of gaps is at most 1")
}

fn Part.between(self, a: Value, b: Value) -> F64 {
  if a is :number(from) and b is :number(to) { return @per_unit * F64(rise(from, to)).abs() }
  if a is :label(_) and a == b { 0.0 } else { @whole }
}
