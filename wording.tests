import ./laptops

fn worded(changes: [Change]) -> Text { describe(laptops.catalog(), changes) }

test "losses come last, after a but" {
  expect worded([:lower("speed"), :lower("price"), :lower("weight")])
    == "cheaper and lighter but slower"
  expect worded([:higher("price"), :higher("speed"), :higher("weight")])
    == "faster but pricier and heavier"
}

test "a bundle with only one side has no but" {
  expect worded([:lower("price")]) == "cheaper"
  expect worded([:higher("price"), :lower("speed")]) == "pricier and slower"
}

test "a change that has no word of its own comes at the end" {
  expect worded([:to("brand", "Bolt"), :lower("speed"), :lower("price")])
    == "cheaper but slower, with brand Bolt"
  expect worded([:lower("price"), :same("weight"), :to("brand", "Bolt")])
    == "cheaper, with same weight and brand Bolt"
  expect worded([:different("price")]) == "different price"
}

test "a limit has no trailing zeros, and goes where a label would" {
  expect worded([:at_most("price", 1000)]) == "price at most 1000"
  expect worded([:at_least("weight", 1.25)]) == "weight at least 1.25"
  expect worded([:at_least("speed", -0.000001), :at_most("speed", 0)])
    == "speed at least -0.000001 and speed at most 0"
  expect worded([:other_than("brand", "Acme"), :lower("speed"), :at_least("price", 10.5)])
    == "slower, with brand not Acme and price at least 10.5"
}

test "an attribute's words stand for its changes" {
  attributes = laptops.catalog().attributes
  expect change_for(attributes, "lighter") == :lower("weight")
  expect change_for(attributes, "faster") == :higher("speed")
  expect change_for(attributes, "brand") is none
}
