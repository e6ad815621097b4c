const price = Attribute.number("price", "cheaper", "pricier")
const brand = Attribute.choice("brand")

test "an item is found by its id" {
  catalog = Catalog.new(
    [price, brand],
    [
      Item { id: "a", values: [:number(9.99), :label("Acme")] },
      Item { id: "b", values: [:unknown, :unknown] },
    ],
  )

  expect catalog.position("a") == 0 and catalog.position("b") == 1
  expect catalog.position("c") is none
}

test "a name or a word can't have two meanings" {
  expect Catalog.new([price, Attribute.choice("price")], []) fails :repeated_attribute("price")

  fee = Attribute.number("fee", "cheaper", "dearer")
  expect Catalog.new([price, fee], []) fails :repeated_word("cheaper")
  expect Catalog.new([Attribute.number("size", "odd", "odd")], []) fails :repeated_word("odd")
}

test "an id can't be used twice" {
  item = Item { id: "a", values: [:number(1)] }
  expect Catalog.new([price], [item, item]) fails :repeated_item("a")
}

fn with_one_item(take values: List<Value>) -> Catalog {
  Catalog.new([price, brand], [Item { id: "a", values }])
}

test "an item's values have to fit the attributes" {
  expect with_one_item([:number(1)]) fails :wrong_value_count("a")
  expect with_one_item([:number(1), :unknown, :unknown]) fails :wrong_value_count("a")
  expect with_one_item([:label("low"), :label("Acme")]) fails :wrong_kind("a", "price")
  expect with_one_item([:number(1), :number(2)]) fails :wrong_kind("a", "brand")
}

fn message(error: CatalogError) -> Text { "{error}" }

test message {
  :repeated_attribute("price") => `two attributes are named "price"`
  :repeated_word("cheaper")    => `"cheaper" is the word for two different changes`
  :repeated_item("a")          => `two items have the id "a"`
  :wrong_value_count("a")      => `"a" doesn't have exactly one value for each attribute`
  :wrong_kind("a", "price")    => `"a" has the wrong kind of value for price`
}
