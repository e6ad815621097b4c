import critique { Amount, Attribute, Catalog, Item, Session }
import ./helpers { texts }

test "counts stay exact in a large catalog" {
  attributes: List<Attribute> = [
    Attribute.number("price", "cheaper", "pricier", better: :lower),
    Attribute.number("speed", "slower", "faster", better: :higher),
  ]

  items = List.filled_by(100_000, i => {
    Item { id: "{i}", values: [:number(Amount.units(i)), :number(Amount.units(i))] }
  })

  var session = Session.new(Catalog.new(attributes, items), "70000")
  step = session.say("cheaper")
  expect step.item.id == "69999"
  expect texts(step.offers) == ["cheaper but slower (69,999 items)"]
}
