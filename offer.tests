import ./laptops
import ./session { Session }

fn texts(offers: [Offer]) -> List<Text> { offers.map(offer => "{offer}") }

test "the first item's offers are mined from the whole catalog" {
  expect texts(Session.new(laptops.catalog(), "Pro").offers()) == [
    "cheaper but slower (4 items)",
    "lighter but slower (3 items)",
    "cheaper but slower, with brand Bolt (2 items)",
  ]
}

test "later offers count only the items that satisfy every request" {
  var session = Session.new(laptops.catalog(), "Pro")
  step = session.say("lighter")
  expect step.item.id == "Air"
  expect session.remaining() == [4, 5]
  expect texts(step.offers)
    == ["cheaper but heavier and slower (1 item)", "lighter but pricier and slower (1 item)"]
}

test "taking an offer drops nothing, and there are none once no item remains" {
  var session = Session.new(laptops.catalog(), "Pro")
  offers = session.say("lighter").offers
  step = session.ask(offers[0].changes)
  expect step.item.id == "Go" and step.dropped.is_empty() and step.offers.is_empty()
}

test "a step that stays has the same offers as before" {
  var session = Session.new(laptops.catalog(), "Pro")
  before = session.offers()
  expect session.say("faster").offers == before
}

test "there are at most max_offers" {
  limit = each(0, 1, 2)
  expect Session.new(laptops.catalog(), "Pro", max_offers: limit).offers().size == limit
}
