import ./laptops

fn ids_making(changes: [Change], from_id: Str) -> List<Text> {
  catalog = laptops.catalog()
  from = catalog.position(from_id) else panic("no such laptop")
  everything = List.filled_by(catalog.items.size, position => Size(position))
  narrow(catalog, everything, changes, from).map(position => catalog.items[position].id)
}

test "lower and higher are strict, and leave out unknown values" {
  expect ids_making([:lower("price")], "Plus") == ["Work", "Go"]
  expect ids_making([:higher("price")], "Plus") == ["Pro", "Air", "Feather"]
}

test "a difference counts once it reaches min_change" {
  expect ids_making([:lower("weight")], "Pro") == ["Air", "Go", "Feather"]
  expect ids_making([:same("weight")], "Pro") == ["Pro", "Plus"]
  expect ids_making([:different("weight")], "Plus") == ["Air", "Work", "Feather", "Mystery"]
}

test "a choice can stay, differ or be named" {
  expect ids_making([:same("brand")], "Go") == ["Work", "Go"]
  expect ids_making([:different("brand")], "Pro") == ["Work", "Go", "Feather"]
  expect ids_making([:to("brand", "Crest")], "Pro") == ["Feather"]
}

test "nothing can be compared with an unknown value, but a label can still be named" {
  change = each<Change>(:lower("price"), :higher("price"), :same("brand"), :different("brand"))
  expect ids_making([change], "Mystery").is_empty()
  expect ids_making([:to("brand", "Crest")], "Mystery") == ["Feather"]
}

test "an item has to make every change" {
  expect ids_making([:lower("price"), :lower("weight")], "Pro") == ["Air", "Go"]
  expect ids_making([:lower("price"), :higher("price")], "Plus").is_empty()
}

test "a bound is exact and inclusive, whatever min_change is" {
  expect ids_making([:at_most("weight", 1.75)], "Pro") == ["Plus", "Air", "Go", "Feather"]
  expect ids_making([:at_most("weight", 1.749999)], "Pro") == ["Air", "Go", "Feather"]
  expect ids_making([:at_least("weight", 1.8)], "Pro") == ["Pro", "Work", "Mystery"]
  expect ids_making([:at_least("weight", 1.800001)], "Pro") == ["Work", "Mystery"]
}

test "a limit is the same from any item, and an unknown value never satisfies one" {
  from = each("Pro", "Go", "Mystery")
  expect ids_making([:at_most("price", 900)], from) == ["Work", "Go"]
  expect ids_making([:at_least("price", 1500)], from) == ["Pro", "Feather"]
  expect ids_making([:other_than("brand", "Acme")], from) == ["Work", "Go", "Feather"]
}
