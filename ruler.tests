fn item(take price: Value, take brand: Value) -> Item { Item { id: "", values: [price, brand] } }

fn ruler_for(items: [Item], price_weight: Amount = 1, brand_weight: Amount = 1) -> Ruler {
  price = Attribute.number("price", "cheaper", "pricier", weight: price_weight)
  Ruler.new([price, Attribute.choice("brand", weight: brand_weight)], items)
}

const low = item(:number(100), :label("Acme"))
const middle = item(:number(200), :label("Acme"))
const high = item(:number(500), :label("Bolt"))

test "numbers are measured against the catalog's range, and labels are the same or not" {
  ruler = ruler_for([middle, low, high])
  expect ruler.distance(low, low) == 0
  expect ruler.distance(low, middle) == farthest / 8
  expect ruler.distance(middle, low) == farthest / 8
  expect ruler.distance(middle, high) == farthest * 7 / 8
  expect ruler.distance(low, high) == farthest
}

test "weights say how much each attribute counts" {
  expect ruler_for([low, middle, high], 3, 1).distance(low, middle) == farthest * 3 / 16
  expect ruler_for([low, middle, high], 0, 1).distance(low, middle) == 0
  expect ruler_for([low, middle, high], 0, 0).distance(low, high) == 0
}

test "an unknown value is as far as can be, even from another" {
  blank = item(:unknown, :unknown)
  ruler = ruler_for([low, blank])
  expect ruler.distance(low, blank) == farthest and ruler.distance(blank, blank) == farthest
}

test "a number that every item shares adds nothing" {
  expect ruler_for([low, low]).distance(low, low) == 0
}

test "the most extreme amounts and weights don't overflow" {
  most = Amount.units(Int.max_value())
  ends = [item(:number(Amount.units(Int.min_value())), :unknown), item(:number(most), :unknown)]
  expect ruler_for(ends, most, most).distance(ends[0], ends[1]) == farthest
}
