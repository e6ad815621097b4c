// Where a request moves, why an item stays and which requests are dropped, as a caller sees them.
import critique { Amount, Attribute, Catalog, Change, Explanation, Item, Session, Step }
import ./helpers { at, expect_move, expect_stay, remaining_ids, texts }

test "a request moves to the most similar item that satisfies it" {
  var session = at("Pro")
  step = session.say("cheaper")
  expect step.item.id == "Plus" and step.explanation is none
  expect session.item().id == "Plus"
  expect session.requests.map(request => "{request}") == ["cheaper (from Pro)"]
}

test "a request may bundle several changes" {
  var session = at("Pro")
  expect session.ask([:lower("price"), :different("brand")]).item.id == "Work"
}

test "asking for what the item already has finds another like it" {
  var session = at("Work")
  expect session.ask([:to("brand", "Bolt")]).item.id == "Go"
}

test "of items that are equally similar, the first in the catalog wins" {
  items = [5, 7, 3, 7].map(n => Amount.units(n))
  catalog = Catalog.new(
    [Attribute.number("size", "smaller", "bigger")],
    List.filled_by(4, i => Item { id: "{i}", values: [:number(items[i])] }),
  )

  var session = Session.new(catalog, "0")
  expect session.ask([:different("size")]).item.id == "1"
}

// Both are 610,351,562.5 trillionths away, which floats used to round in opposite directions.
test "items that are equally far stay tied, even half way between two distances" {
  rows = [[0, 0, 0], [15, 0, 0], [0, 1, 14], [8192, 8192, 8192]]
  catalog = Catalog.new(
    List.filled_by(3, i => Attribute.number("{i}", "less {i}", "more {i}")),
    List.filled_by(4, i => {
      Item { id: "{i}", values: rows[i].map(n => :number(Amount.units(n * 1_000_000))) }
    }),
  )

  expect catalog.distance(0, 1) == 610_351_563 and catalog.distance(0, 2) == 610_351_563
}

fn explanation_at(id: Str, changes: [Change]) -> Explanation {
  var session = at(id)
  step = session.ask(changes)
  expect step.item.id == id and session.item().id == id and session.requests.is_empty()
  step.explanation else panic("the step has no explanation")
}

test "when no item makes a change, the item stays and the change is named" {
  why = explanation_at("Go", [:higher("speed"), :lower("price")])
  expect why.reason == :no_item(:lower("price"))
  expect "{why}" == `no other item fits "cheaper"`
  expect explanation_at("Mystery", [:to("brand", "Zed")]).reason == :no_item(:to("brand", "Zed"))
}

test "changes that are only possible apart are explained as that" {
  why = explanation_at("Plus", [:lower("price"), :higher("speed")])
  expect why.reason == :not_together
  expect "{why}" == `no other item fits all of "cheaper and faster" at once`
}

test "an unknown value is explained as that" {
  why = explanation_at("Mystery", [:lower("price")])
  expect why.reason == :unknown_value(:lower("price"))
  expect "{why}" == "Mystery has no known price to compare with"
}

test "a caller's mistake is refused, and changes nothing" {
  expect at("Nope") fails :unknown_item("Nope")

  var session = at("Pro")
  expect session.say("shinier") fails :unknown_word("shinier")
  expect session.ask([]) fails :no_changes
  expect session.ask([:lower("price"), :same("color")]) fails :unknown_attribute("color")
  expect session.ask([:higher("brand")]) fails :not_a_number("brand")
  expect session.ask([:to("price", "low")]) fails :not_a_choice("price")
  expect session.item().id == "Pro" and session.requests.is_empty()
}

test "an earlier request is honored, though a nearer item would break it" {
  var fresh = at("Plus")
  expect fresh.say("pricier").item.id == "Pro"

  var session = at("Pro")
  expect session.say("cheaper").item.id == "Plus"
  step = session.say("pricier")
  expect step.item.id == "Air" and step.dropped.is_empty()
}

test "of two requests that clash, the older one is dropped" {
  var session = at("Pro")
  expect session.say("cheaper").item.id == "Plus"
  expect session.say("lighter").item.id == "Air"
  step = session.say("pricier")
  expect step.item.id == "Feather"
  expect texts(step.dropped) == ["cheaper (from Pro)"]
  expect texts(session.requests) == ["lighter (from Plus)", "pricier (from Air)"]
}

test "a request that's in the way doesn't take the older ones with it" {
  var session = at("Air")
  expect session.ask([:to("brand", "Acme")]).item.id == "Plus"
  expect session.say("pricier").item.id == "Pro"
  expect session.say("cheaper").item.id == "Air"
  step = session.say("cheaper")
  expect step.item.id == "Plus"
  expect texts(step.dropped) == ["pricier (from Plus)"]
  expect texts(session.requests)
    == ["brand Acme (from Air)", "cheaper (from Pro)", "cheaper (from Air)"]
}

test "an older request stands when only a newer one is in the way" {
  var session = at("Pro")
  expect_move(session.say("cheaper"), "Plus")
  same_brand = session.ask([:same("brand")])
  expect same_brand.item.id == "Air" and same_brand.dropped.is_empty()

  step = session.say("slower")
  expect step.item.id == "Go" and texts(step.dropped) == ["same brand (from Plus)"]
  expect texts(session.requests) == ["cheaper (from Pro)", "slower (from Air)"]

  stay = session.ask([:to("brand", "Bolt")])
  expect stay.item.id == "Go" and stay.dropped.is_empty()
  expect stay.explanation?.reason == :already_fits
  expect texts(session.requests)
    == ["cheaper (from Pro)", "slower (from Air)", "brand Bolt (from Go)"]
}

test "a request that outlasts a newer one counts toward the remaining items and the offers" {
  var session = at("Pro")
  expect_move(session.say("cheaper"), "Plus")
  expect_move(session.say("cheaper"), "Work")
  step = session.say("pricier")
  expect step.item.id == "Plus" and texts(step.dropped) == ["cheaper (from Plus)"]
  expect texts(session.requests) == ["cheaper (from Pro)", "pricier (from Work)"]
  expect remaining_ids(session) == ["Air"]
  expect step.offers.map(offer => offer.count) == [1]
}

test "a request that outlasts a newer one steers the move, and can be dropped later" {
  var session = at("Air")
  expect_move(session.say("faster"), "Plus")
  expect_move(session.say("heavier"), "Work")
  step = session.say("lighter")
  expect step.item.id == "Plus" and texts(step.dropped) == ["heavier (from Plus)"]
  expect remaining_ids(session) == ["Pro"]

  later = session.say("cheaper")
  expect later.item.id == "Go" and texts(later.dropped) == ["faster (from Air)"]
  expect texts(session.requests) == ["lighter (from Work)", "cheaper (from Plus)"]
}

test "a request stands between two that are dropped, and those are listed oldest first" {
  var session = at("Pro")
  expect_move(session.say("cheaper"), "Plus")
  expect_move(session.say("slower"), "Air")
  expect_move(session.say("cheaper"), "Work")
  step = session.say("heavier")
  expect step.item.id == "Mystery"
  expect texts(step.dropped) == ["cheaper (from Pro)", "cheaper (from Air)"]
  expect texts(session.requests) == ["slower (from Plus)", "heavier (from Work)"]
}

test "one newer request outranks two older ones" {
  var session = at("Pro")
  expect_move(session.say("cheaper"), "Plus")
  expect_move(session.say("cheaper"), "Work")
  expect_move(session.say("lighter"), "Go")
  step = session.say("heavier")
  expect step.item.id == "Pro"
  expect texts(step.dropped) == ["cheaper (from Pro)", "cheaper (from Plus)"]
  expect texts(session.requests) == ["lighter (from Work)", "heavier (from Go)"]
}

test "a request of two changes is dropped whole, though the new item makes one of them" {
  var session = at("Pro")
  expect_move(session.say("cheaper"), "Plus")
  both = session.ask([:lower("speed"), :same("brand")])
  expect both.item.id == "Air" and both.dropped.is_empty()

  step = session.say("slower")
  expect step.item.id == "Go" and texts(step.dropped) == ["slower, with same brand (from Plus)"]
  expect texts(session.requests) == ["cheaper (from Pro)", "slower (from Air)"]
}

test "a request that can't be met drops nothing, and isn't remembered" {
  var session = at("Work")
  expect session.say("cheaper").item.id == "Go"
  step = session.say("cheaper")
  expect step.explanation is not none and step.dropped.is_empty()
  expect texts(session.requests) == ["cheaper (from Work)"]
}

test "no request is dropped while the current item satisfies them all" {
  var session = at("Work")
  expect session.say("cheaper").item.id == "Go"
  step = session.ask([each(Change.to("brand", "Bolt"), Change.same("brand"))])
  expect texts(step.dropped).is_empty()
  expect step.item.id == "Go" and step.explanation is not none
}

test "a request that only the current item fits along with the others is explained, and stands" {
  var session = at("Work")
  expect session.say("cheaper").item.id == "Go"
  why = session.ask([:to("brand", "Bolt")]).explanation else panic("the item stays")
  expect why.reason == :already_fits
  expect "{why}" == `only Go fits "brand Bolt" along with the earlier requests`

  step = session.say("faster")
  expect step.item.id == "Work" and texts(step.dropped) == ["cheaper (from Work)"]
  expect texts(session.requests) == ["brand Bolt (from Go)", "faster (from Go)"]
}

test "a budget that only the current item fits stands, until it's reported as dropped" {
  var session = at("Go")
  budget = session.ask([:at_most("price", 800)])
  expect texts(session.requests) == ["price at most 800 (from Go)"]
  expect budget.item.id == "Go" and budget.dropped.is_empty()
  expect budget.explanation?.reason == :already_fits
  expect budget.explanation?.text == `only Go fits "price at most 800"`
  expect session.remaining().is_empty() and budget.offers.is_empty()

  brand = session.ask([:to("brand", "Bolt")])
  expect brand.item.id == "Go" and brand.dropped.is_empty()
  expect brand.explanation?.text == `only Go fits "brand Bolt" along with the earlier requests`

  step = session.say("faster")
  expect step.item.id == "Work" and texts(step.dropped) == ["price at most 800 (from Go)"]
  expect texts(session.requests) == ["brand Bolt (from Go)", "faster (from Go)"]
}

test "a brand that only the current item has stands, until it's reported as dropped" {
  var session = at("Feather")
  stay = session.ask([:to("brand", "Crest")])
  expect stay.item.id == "Feather" and stay.explanation?.text == `only Feather fits "brand Crest"`

  step = session.say("cheaper")
  expect step.item.id == "Air" and texts(step.dropped) == ["brand Crest (from Feather)"]
}

test "a budget that not even the current item fits doesn't stand" {
  var session = at("Go")
  step = session.ask([:at_most("price", 600)])
  expect step.item.id == "Go" and step.explanation?.text == `no other item fits "price at most 600"`
  expect session.requests.is_empty() and session.remaining().size == 6
}

test "a copy of a session goes its own way" {
  var session = at("Pro")
  before = session
  _ = session.say("cheaper")
  expect before.item().id == "Pro" and before.requests.is_empty()
}

test "a limit moves to an item that's within it by less than min_change" {
  var session = at("Pro")
  expect session.ask([:at_most("weight", 1.75)]).item.id == "Plus"
}

test "a limit needs no value to compare with" {
  var session = at("Mystery")
  expect session.ask([:at_least("price", 1500)]).item.id == "Feather"
  expect remaining_ids(session) == ["Pro"]
  expect explanation_at("Mystery", [:at_most("price", 5)]).reason == :no_item(:at_most("price", 5))
}

test "a limit may be bundled with other changes" {
  why = explanation_at("Work", [:higher("weight"), :other_than("brand", "Bolt")])
  expect "{why}" == `no other item fits all of "heavier, with brand not Bolt" at once`
}

test "a limit on the wrong kind of attribute is refused, and changes nothing" {
  var session = at("Work")
  expect session.ask([:at_most("brand", 3)]) fails :not_a_number("brand")
  expect session.ask([:at_least("brand", 3)]) fails :not_a_number("brand")
  expect session.ask([:other_than("price", "Acme")]) fails :not_a_choice("price")
  expect session.item().id == "Work" and session.requests.is_empty()
}

test "limits that cross only fail together, and don't stand" {
  var session = at("Pro")
  step = session.ask([:at_most("price", 1000), :at_least("price", 1200)])
  why = `no other item fits all of "price at most 1000 and price at least 1200" at once`
  expect_stay(step, "Pro", why)
  expect session.requests.is_empty()
}

const price = Attribute.number("price", "cheaper", "pricier", better: :lower)

fn cheaper_than_a(price_of_d: Amount) -> Step {
  weight = Attribute.number("weight", "lighter", "heavier", better: :lower, min_change: 0.1)
  catalog = Catalog.new(
    [price, weight],
    [
      Item { id: "A", values: [:number(1000), :number(1.5)] },
      Item { id: "B", values: [:number(200), :number(1.5)] },
      Item { id: "C", values: [:number(990), :number(1.51)] },
      Item { id: "D", values: [:number(price_of_d), :number(2.5)] },
    ],
  )

  var session = Session.new(catalog, "A")
  session.say("cheaper")
}

test "one far outlier makes an attribute count for less" {
  expect_move(cheaper_than_a(price_of_d: 1200), "C")
  expect_move(cheaper_than_a(price_of_d: 999_999), "B")
}

test "a catalog's only item has no offers, and keeps just the requests that it fits" {
  catalog = Catalog.new([price], [Item { id: "Solo", values: [:number(100)] }])
  var session = Session.new(catalog, "Solo")
  expect session.offers().is_empty()

  expect_stay(session.say("cheaper"), "Solo", `no other item fits "cheaper"`)
  expect session.requests.is_empty()

  expect_stay(session.ask([:same("price")]), "Solo", `only Solo fits "same price"`)
  expect texts(session.requests) == ["same price (from Solo)"]
}
