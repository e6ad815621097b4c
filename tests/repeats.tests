// Coming back to an item that was already seen, as a caller sees it.
import critique { Session, Step }
import ../laptops

fn at(id: Str) -> Session { Session.new(laptops.catalog(), id) }
fn ask_for_acme(edit session: Session) -> Step { session.ask([:to("brand", "Acme")]) }

fn expect_move(step: Step, id: Str, is_repeat: Bool = false, dropped: [Text] = []) {
  expect step.item.id == id and step.explanation is none and step.is_repeat == is_repeat
  expect step.dropped.map(request => "{request}") == dropped
}

test "a move to a seen item is marked as a repeat, even if the session started there" {
  var session = at("Pro")
  expect_move(ask_for_acme(edit session), "Plus")
  expect_move(ask_for_acme(edit session), "Pro", is_repeat: true)
  expect_move(ask_for_acme(edit session), "Plus", is_repeat: true)
}

test "a step that stays is never a repeat, even just after one" {
  var session = at("Pro")
  expect_move(session.say("cheaper"), "Plus")
  expect_move(session.say("faster"), "Pro", is_repeat: true, dropped: ["cheaper (from Pro)"])

  stay = session.say("faster")
  expect stay.item.id == "Pro" and not stay.is_repeat and stay.dropped.is_empty()
  expect stay.explanation?.text == `no other item fits "faster"`
}

test "withdrawing a request doesn't make an item unseen" {
  var session = at("Pro")
  expect_move(session.say("cheaper"), "Plus")
  _ = session.withdraw(session.requests[0])
  expect_move(session.say("pricier"), "Pro", is_repeat: true)
}
