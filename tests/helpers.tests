// What the tests in this folder share. They all go through a session's public calls, while a test
// of one module by itself is beside that module.
import critique { Request, Session, Step }
import ../laptops

pub fn at(id: Str) -> Session { Session.new(laptops.catalog(), id) }

// Returns requests or offers as a buyer reads them.
pub fn texts<T: Shown>(values: [T]) -> List<Text> { values.map(value => "{value}") }

pub fn remaining_ids(session: Session) -> List<Text> {
  session.remaining().map(position => session.catalog.items[position].id)
}

pub fn expect_move(step: Step, id: Str, dropped: [Text] = [], is_repeat: Bool = false) {
  expect step.item.id == id and step.explanation is none
  expect texts(step.dropped) == dropped and step.is_repeat == is_repeat
}

pub fn expect_stay(step: Step, id: Str, why: Str) {
  expect step.item.id == id and step.explanation?.text == why and step.dropped.is_empty()
}

pub fn in_the_way(step: Step) -> List<Request> {
  some(:firm_in_the_way(requests)) = step.explanation?.reason else panic("nothing is in the way")
  requests
}
