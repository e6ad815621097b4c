// Coming back to an item that was already seen, as a caller sees it.
import critique { Amount, Attribute, Catalog, Item, Session, Step }
import ../laptops
import ./helpers { at, expect_move, remaining_ids }

fn avoiding_at(id: Str) -> Session { Session.new(laptops.catalog(), id, avoid_repeats: true) }
fn ask_for_acme(edit session: Session) -> Step { session.ask([:to("brand", "Acme")]) }

test "a move to a seen item is marked as a repeat, even if the session started there" {
  var session = at("Pro")
  expect_move(ask_for_acme(edit session), "Plus")
  expect_move(ask_for_acme(edit session), "Pro", is_repeat: true)
  expect_move(ask_for_acme(edit session), "Plus", is_repeat: true)
}

test "a step that stays is never a repeat, even just after one" {
  var session = each(at("Pro"), avoiding_at("Pro"))
  expect_move(session.say("cheaper"), "Plus")
  expect_move(session.say("faster"), "Pro", dropped: ["cheaper (from Pro)"], is_repeat: true)

  stay = session.say("faster")
  expect stay.item.id == "Pro" and not stay.is_repeat and stay.dropped.is_empty()
  expect stay.explanation?.text == `no other item fits "faster"`
}

test "withdrawing a request doesn't make an item unseen" {
  var session = at("Pro")
  expect_move(session.say("cheaper"), "Plus")
  _ = session.withdraw(session.requests[0])
  expect_move(session.say("pricier"), "Pro", is_repeat: true)
}

test "avoiding repeats passes over a more similar item, until they've all been seen" {
  var session = avoiding_at("Pro")
  expect_move(ask_for_acme(edit session), "Plus")
  expect_move(ask_for_acme(edit session), "Air")
  expect_move(ask_for_acme(edit session), "Plus", is_repeat: true)
}

test "a seen item is still avoided after a withdrawal, and still remains" {
  var session = avoiding_at("Pro")
  expect_move(session.say("cheaper"), "Plus")
  _ = session.withdraw(session.requests[0])
  expect_move(session.say("pricier"), "Air")
  expect remaining_ids(session) == ["Pro", "Feather"]
}

test "a move that drops a request avoids repeats, and seen items count in its offers" {
  var session = avoiding_at("Plus")
  expect_move(session.say("faster"), "Pro")
  step = session.ask([:lower("price"), :lower("speed")], firm: each(false, true))
  expect_move(step, "Air", dropped: ["faster (from Plus)"])
  expect remaining_ids(session) == ["Plus", "Work", "Go"]
  expect "{step.offers[0]}" == "cheaper but heavier (3 items)"
}

test "taking an offer avoids repeats" {
  var session = avoiding_at("Plus")
  expect_move(session.say("faster"), "Pro")
  offer = session.ask([:lower("price"), :lower("speed")]).offers[0]
  expect_move(session.ask(offer.changes, firm: each(false, true)), "Work")
}

test "a copy has seen what the original had, and then keeps its own record" {
  var original = avoiding_at("Pro")
  expect_move(ask_for_acme(edit original), "Plus")
  var duplicate = copy original
  expect_move(ask_for_acme(edit original), "Air")
  expect_move(ask_for_acme(edit duplicate), "Air")
}

test "of unseen items that are equally similar, the first in the catalog wins" {
  catalog = Catalog.new(
    [Attribute.number("size", "smaller", "bigger")],
    [6, 5, 8, 2].map(n => Item { id: "{n}", values: [:number(Amount.units(n))] }),
  )

  var session = Session.new(catalog, "6", avoid_repeats: true)
  expect_move(session.ask([:at_least("size", 0)]), "5")
  expect_move(session.ask([:at_least("size", 0)]), "8")
}

// Work is faster than Air and hasn't been seen, but it isn't an Acme.
test "avoiding a repeat never costs an earlier request, firm or not" {
  var session = avoiding_at("Pro")
  expect_move(ask_for_acme(edit session), "Plus")
  expect_move(ask_for_acme(edit session), "Air")
  if each(false, true) { _ = session.ask([:to("brand", "Acme")], firm: true) }
  expect_move(session.say("faster"), "Plus", is_repeat: true)
}

test "avoiding a repeat doesn't cost a second request, when one has to be dropped anyway" {
  var session = avoiding_at("Plus")
  expect_move(ask_for_acme(edit session), "Pro")
  expect_move(session.say("lighter"), "Air")
  expect_move(session.say("faster"), "Plus", dropped: ["lighter (from Pro)"], is_repeat: true)
}
