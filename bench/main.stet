// Times a walk through a made-up catalog, given the numbers of items, attributes and steps. The
// values are independent of each other, which leaves the search for offers little to rule out.
import critique { Amount, Attribute, Catalog, Item, Session, Value }
import random

data Usage {}

Usage is Shown {
  fn text(self) -> Text { "expected three positive numbers: ITEMS ATTRIBUTES STEPS" }
}

fn positive(text: Str) -> Size {
  if text.to_int() is some(n) and n > 0 and Size.of(n) is some(size) { size } else { fail Usage {} }
}

fn main() {
  [items_arg, attributes_arg, steps_arg] = Env.args() else fail Usage {}
  item_count = positive("{items_arg}")
  attribute_count = positive("{attributes_arg}")
  step_count = positive("{steps_arg}")

  var rng = random.new(1)
  attributes = List.filled_by(attribute_count, i => {
    Attribute.number("feature {i}", "less {i}", "more {i}", better: :higher)
  })

  items = List.filled_by(item_count, i => {
    values = List.filled_by(attribute_count, _ => Value.number(Amount.units(rng.below(1_000_000))))
    Item { id: "{i}", values }
  })

  start = Clock.monotonic()
  var session = Session.new(Catalog.new(attributes, items), "0")
  Console.print("catalog: {Clock.monotonic() - start}")

  var slowest = 0s
  walk_start = Clock.monotonic()
  for _ in 0..step_count {
    step_start = Clock.monotonic()
    _ = session.say(
      "{if rng.below(2) == 0 { "less" } else { "more" }} {rng.below(attribute_count)}"
    )
    slowest = max(slowest, Clock.monotonic() - step_start)
  }

  Console.print("mean step: {(Clock.monotonic() - walk_start) / step_count}")
  Console.print("slowest step: {slowest}")
}
