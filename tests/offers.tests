// Which offers are made, as a caller sees them.
import critique { Attribute, Catalog, Item, Session }
import ../laptops { laptop }
import ./helpers { at, expect_move, texts }

test "the first item's offers are mined from the whole catalog" {
  expect texts(at("Pro").offers()) == [
    "cheaper but slower (4 items)",
    "lighter but slower (3 items)",
    "cheaper but slower, with brand Bolt (2 items)",
  ]
}

test "later offers count only the items that satisfy every request" {
  var session = at("Pro")
  step = session.say("lighter")
  expect step.item.id == "Air"
  expect session.remaining() == [4, 5]
  expect texts(step.offers)
    == ["cheaper but heavier and slower (1 item)", "lighter but pricier and slower (1 item)"]
}

test "taking an offer drops nothing, and there are none once no item remains" {
  var session = at("Pro")
  offers = session.say("lighter").offers
  step = session.ask(offers[0].changes)
  expect step.item.id == "Go" and step.dropped.is_empty() and step.offers.is_empty()
}

test "a step that stays has the same offers as before" {
  var session = at("Pro")
  before = session.offers()
  expect session.say("faster").offers == before
}

test "there are at most max_offers" {
  limit = each(0, 1, 2)
  expect Session.new(laptops.catalog(), "Pro", max_offers: limit).offers().size == limit
}

fn catalog_of(items: [Item]) -> Catalog { Catalog.new(laptops.catalog().attributes, items) }

test "plainly better items get the second offer, however few make the trade-offs" {
  start: List<Item> = [laptop("Start", 1000, 2, 50, "Acme")]
  plainly_better = List.filled_by(20, i => laptop("Better {i}", 800, 1.5, 70, "Acme"))
  catalog = catalog_of(
    start + plainly_better + [
      laptop("Slow", 900, 2, 40, "Acme"),
      laptop("Fast", 1200, 2, 60, "Acme"),
      laptop("Light", 1200, 1.8, 50, "Acme"),
    ]
  )

  var session = Session.new(catalog, "Start")
  offers = session.offers()
  expect texts(offers) == [
    "cheaper but slower (1 item)",
    "cheaper, lighter and faster (20 items)",
    "lighter but pricier (1 item)",
  ]

  expect session.ask(offers[1].changes).item.id == "Better 0"
  expect Session.new(catalog, "Start", max_offers: 2).offers() == offers[..2]
  expect Session.new(catalog, "Start", max_offers: 1).offers() == offers[..1]
}

fn at_old() -> Session {
  items = laptops.catalog().items.value + [laptop("Old", 1450, 1.8, 55, "Bolt")]
  Session.new(catalog_of(items), "Old")
}

// Plus and Air are plainly better than Old. Work is cheaper and faster too, but heavier.
test "an offer of just gains may count, and lead to, an item with a catch" {
  var session = at_old()
  offers = session.offers()
  expect texts(offers) == [
    "lighter but slower (2 items)",
    "cheaper and faster (3 items)",
    "faster but pricier, with brand Acme (1 item)",
  ]

  expect session.ask(offers[1].changes).item.id == "Work"
}

test "a plainly better item that a request rules out gets no offer" {
  var session = at_old()
  expect texts(session.ask([:other_than("brand", "Acme")], firm: true).offers) == [
    "lighter but slower (2 items)",
    "cheaper and faster but heavier (1 item)",
    "lighter but pricier, with brand Crest (1 item)",
  ]
}

test "no offer is set aside for plainly better items when the first counts some" {
  expect texts(at("Mystery").offers())
    == ["lighter and faster (6 items)", "lighter and faster, with brand Acme (3 items)"]
}

test "only the commonest other label is offered, though a rarer one is the better deal" {
  price = Attribute.number("price", "cheaper", "pricier", better: :lower)
  catalog = Catalog.new(
    [price, Attribute.choice("brand")],
    [
      Item { id: "Acme", values: [:number(100), :label("Acme")] },
      Item { id: "Bolt 1", values: [:number(200), :label("Bolt")] },
      Item { id: "Bolt 2", values: [:number(200), :label("Bolt")] },
      Item { id: "Bolt 3", values: [:number(200), :label("Bolt")] },
      Item { id: "Crest 1", values: [:number(50), :label("Crest")] },
      Item { id: "Crest 2", values: [:number(50), :label("Crest")] },
    ],
  )

  var session = Session.new(catalog, "Acme")
  expect texts(session.offers()) == ["pricier, with brand Bolt (3 items)"]
  expect_move(session.say("cheaper"), "Crest 1")
}
