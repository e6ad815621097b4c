// Firm requests, and withdrawing a request, as a caller sees them.
import critique { Change, Request, Session }
import random
import ./helpers { at, expect_move, expect_stay, in_the_way, remaining_ids, texts }

test "a budget counts toward the offers, gets in the way, and is withdrawn" {
  var session = at("Pro")
  step = session.ask([:at_most("price", 900)], firm: true)
  expect_move(step, "Work")
  expect remaining_ids(session) == ["Go"]
  expect texts(step.offers) == ["cheaper and lighter but slower (1 item)"]

  stay = session.say("faster")
  why = `no other item fits "faster" without giving up "price at most 900 (from Pro)"`
  expect_stay(stay, "Work", why)
  expect texts(session.requests) == ["price at most 900 (from Pro)"]
  expect in_the_way(stay) == session.requests

  offers = session.withdraw(in_the_way(stay)[0])
  expect session.item().id == "Work" and session.remaining().size == 6
  expect offers.map(offer => offer.count) == [3, 3, 2]
  expect_move(session.say("faster"), "Plus")
}

test "a firm request that the item satisfies stands, though no other item does" {
  var session = at("Go")
  step = session.ask([:at_most("price", 700)], firm: true)
  expect_stay(step, "Go", `Go already fits "price at most 700"`)
  expect step.explanation?.reason == :firm_and_met
  expect texts(session.requests) == ["price at most 700 (from Go)"]
  expect session.remaining().is_empty() and step.offers.is_empty()
}

test "a firm request that no item satisfies doesn't stand" {
  var session = at("Go")
  step = session.ask([:at_most("price", 699.5)], firm: true)
  expect_stay(step, "Go", `no other item fits "price at most 699.5"`)
  expect session.requests.is_empty()

  text = "price at most 699.5 (from Go)"
  unmet = Request {
    changes: [:at_most("price", 699.5)],
    from: session.position,
    text,
    is_firm: true,
  }

  expect session.withdraw(unmet) fails :not_standing("price at most 699.5 (from Go)")
  expect_move(session.say("faster"), "Work")
}

test "an older request costs a newer one only by being firm" {
  firm = each(true, false)
  var session = at("Pro")
  expect_move(session.ask([:other_than("brand", "Acme")], firm), "Work")
  expect_move(session.say("lighter"), "Go")
  step = session.ask([:at_least("speed", 60)])
  if firm {
    expect_move(step, "Work", ["lighter (from Work)"], is_repeat: true)
  } else {
    expect_move(step, "Plus", ["brand not Acme (from Pro)"])
  }
}

test "only the firm requests that are in the way are named, oldest first" {
  var session = at("Work")
  limits: List<(Change, Text)> = [
    (:at_most("price", 1000), "price at most 1000"),
    (:at_least("speed", 40), "speed at least 40"),
    (:to("brand", "Bolt"), "brand Bolt"),
  ]

  for (limit, words) in limits {
    expect_stay(session.ask([limit], firm: true), "Work", "Work already fits \"{words}\"")
  }

  before = session.requests
  step = session.ask([:at_most("weight", 1.5)], firm: true)
  names = `"price at most 1000 (from Work)" and "brand Bolt (from Work)"`
  expect_stay(step, "Work", `no other item fits "weight at most 1.5" without giving up ` + names)
  expect before.size == 3 and session.requests == before
  expect in_the_way(step) == [before[0], before[2]]

  for request in in_the_way(step) { _ = session.withdraw(request) }
  expect_move(session.ask([:at_most("weight", 1.5)], firm: true), "Air")
  expect remaining_ids(session) == ["Feather"]
}

test "three requests in the way are listed with a comma" {
  var session = at("Work")
  _ = session.ask([:at_most("price", 1000)], firm: true)
  _ = session.ask([:at_least("weight", 2)], firm: true)
  _ = session.ask([:same("brand")], firm: true)
  why = `no other item fits "faster" without giving up "price at most 1000 (from Work)", `
    + `"weight at least 2 (from Work)" and "same brand (from Work)"`
  expect_stay(session.say("faster"), "Work", why)
}

fn with_budget_and_speed() -> Session {
  var session = at("Work")
  _ = session.ask([:at_most("price", 1000)], firm: true)
  _ = session.ask([:at_least("speed", 60)], firm: true)
  session
}

const one_way_out = `no other item fits "lighter" along with all the firm requests, `
  + "and one way out is to give up "

// Go is lighter and within the budget, but nothing that's faster is.
test "a budget that could be kept is only named as one way out" {
  var session = with_budget_and_speed()
  budget = `"price at most 1000 (from Work)"`
  why = `no other item fits "faster" without giving up ` + budget
  expect_stay(session.say("faster"), "Work", why)

  step = session.say("lighter")
  expect_stay(step, "Work", one_way_out + budget)
  expect in_the_way(step) == [session.requests[0]]

  _ = session.withdraw(in_the_way(step)[0])
  expect_move(session.say("lighter"), "Plus")
}

test "the named requests are only one way out, even if one of them does have to go" {
  var session = with_budget_and_speed()
  _ = session.ask([:at_least("weight", 2)], firm: true)
  names = `"price at most 1000 (from Work)" and "weight at least 2 (from Work)"`
  expect_stay(session.say("lighter"), "Work", one_way_out + names)
}

test "a word can be firm, and counts among the earlier requests" {
  var session = at("Pro")
  expect_move(session.say("cheaper", firm: true), "Plus")
  why = `no other item fits "faster" without giving up "cheaper (from Pro)"`
  expect_stay(session.say("faster"), "Plus", why)
  expect_move(session.say("lighter"), "Air")
  step = session.ask([:to("brand", "Acme")])
  expect_stay(step, "Air", `only Air fits "brand Acme" along with the earlier requests`)
  expect session.requests.map(request => request.is_firm) == [true, false, false]
}

test "a request that the item satisfies stands, though all others that do break a firm one" {
  var session = at("Go")
  _ = session.ask([:at_most("price", 700)], firm: true)
  expect session.ask([:same("brand")]).explanation?.reason == :already_fits
  expect session.requests.size == 2
}

test "an offer is only firm if it's taken that way" {
  var session = at("Pro"), firm = at("Pro")
  changes = session.offers()[0].changes
  expect_move(firm.ask(changes, firm: true), session.ask(changes).item.id)
  expect firm.requests[0].is_firm and not session.requests[0].is_firm
}

test "withdrawing keeps the others in order, and brings back nothing that was dropped" {
  var session = at("Plus")
  budget = session.ask([:at_most("price", 1300)], firm: true)
  expect_stay(budget, "Plus", `Plus already fits "price at most 1300"`)
  expect_move(session.say("cheaper"), "Work")
  expect_move(session.say("lighter"), "Go")
  expect_move(session.say("faster"), "Plus", ["cheaper (from Plus)"], is_repeat: true)
  expect session.remaining().is_empty()

  expect session.requests[1].text == "lighter (from Work)"
  _ = session.withdraw(session.requests[1])
  expect session.item().id == "Plus" and remaining_ids(session) == ["Work"]
  expect texts(session.requests) == ["price at most 1300 (from Plus)", "faster (from Go)"]
}

test "a request that was dropped or withdrawn can't be withdrawn, and nothing changes" {
  var session = at("Pro")
  expect_move(session.say("cheaper"), "Plus")
  expect_move(session.say("lighter"), "Air")
  dropped = session.say("pricier").dropped[0]
  withdrawn = session.requests[0]
  _ = session.withdraw(withdrawn)

  expect session.withdraw(dropped) fails :not_standing("cheaper (from Pro)")
  expect session.withdraw(withdrawn) fails :not_standing("lighter (from Plus)")
  expect session.item().id == "Feather" and texts(session.requests) == ["pricier (from Air)"]
}

// Makes the same request twice, with another between them.
fn with_budget_twice() -> Session {
  var session = at("Work")
  _ = session.ask([:at_most("price", 1000)], firm: true)
  _ = session.ask([:at_least("speed", 40)], firm: true)
  _ = session.ask([:at_most("price", 1000)], firm: true)
  session
}

test "of a request that stands twice, just the one that's named is withdrawn" {
  var session = with_budget_twice(), left = texts(session.requests)
  which = each(0, 2)
  request = session.requests[which]
  _ = session.withdraw(request)
  _ = left.remove(which)
  expect texts(session.requests) == left
  expect session.withdraw(request) fails :not_standing(_)
}

test "a request that stands twice is in the way twice" {
  var session = with_budget_twice()
  budgets = in_the_way(session.say("faster"))
  expect budgets.size == 2
  for budget in budgets { _ = session.withdraw(budget) }
  expect_move(session.say("faster"), "Plus")
}

test "withdrawing an old budget again doesn't remove the same one that was set since" {
  var session = at("Work")
  _ = session.ask([:at_most("price", 1000)], firm: true)
  first = session.requests[0]
  _ = session.withdraw(first)
  _ = session.ask([:at_most("price", 1000)], firm: true)
  second = session.requests[0]

  expect session.withdraw(first) fails :not_standing("price at most 1000 (from Work)")
  expect session.requests == [second]
  why = `no other item fits "faster" without giving up "price at most 1000 (from Work)"`
  expect_stay(session.say("faster"), "Work", why)

  var duplicate = copy session
  _ = session.withdraw(second)
  _ = duplicate.withdraw(second)
  expect session.requests.is_empty() and duplicate.requests.is_empty()
}

test "withdrawing a dropped request doesn't remove the same one that was made since" {
  var session = at("Pro")
  expect_move(session.say("cheaper"), "Plus")
  step = session.say("faster")
  expect_move(step, "Pro", ["cheaper (from Pro)"], is_repeat: true)
  expect_move(session.say("cheaper"), "Plus", ["faster (from Plus)"], is_repeat: true)

  expect session.withdraw(step.dropped[0]) fails :not_standing("cheaper (from Pro)")
  expect texts(session.requests) == ["cheaper (from Pro)"]
}

// There are few things to ask for, so the same one is often asked for again at the same item.
test "no request that has ended can ever be withdrawn, and each of the others can" (seed: u64) {
  wishes: List<Change> = [
    :at_most("price", 1000),
    :lower("price"),
    :higher("speed"),
    :to("brand", "Crest"),
  ]
  var rng = random.new(seed), session = at("Work"), ended = List<Request>()
  for _ in 0..20 {
    if not session.requests.is_empty() and rng.below(3) == 0 {
      request = session.requests[rng.below(session.requests.size)]
      ended.push(request)
      _ = session.withdraw(request)
    } else {
      ended.extend(session.ask([wishes[rng.below(wishes.size)]], firm: rng.below(3) == 0).dropped)
    }

    before = copy session
    for request in ended { expect session.withdraw(request) fails :not_standing(_) }
    expect session.requests == before.requests and session.position == before.position
    for at, request in session.requests {
      var duplicate = copy session
      _ = duplicate.withdraw(request)
      expect duplicate.requests == session.requests[..at] + session.requests[at + 1..]
    }
  }
}

test "a label in another case rules out nothing, and no item has it" {
  var session = at("Pro")
  step = session.ask([:other_than("brand", "acme")], firm: true)
  expect_stay(step, "Pro", `Pro already fits "brand not acme"`)
  expect remaining_ids(session) == ["Plus", "Air", "Work", "Go", "Feather"]

  expect_move(session.say("cheaper"), "Plus")
  expect_stay(session.ask([:to("brand", "acme")]), "Plus", `no other item fits "brand acme"`)
}

test "a firm budget doesn't stand if another firm request is in its way" {
  var session = at("Pro")
  step = session.ask([:at_least("speed", 80)], firm: true)
  expect_stay(step, "Pro", `Pro already fits "speed at least 80"`)

  why = `no other item fits "price at most 1000" without giving up "speed at least 80 (from Pro)"`
  expect_stay(session.ask([:at_most("price", 1000)], firm: true), "Pro", why)
  expect texts(session.requests) == ["speed at least 80 (from Pro)"]
  expect_move(session.say("cheaper"), "Plus")
}

test "withdrawing a request that only the current item fits brings back the offers" {
  var session = at("Go")
  expect_move(session.say("faster"), "Work")
  step = session.ask([:at_least("weight", 2), :to("brand", "Bolt")])
  expect_stay(step, "Work", `only Work fits "weight at least 2 and brand Bolt"`)
  expect step.offers.is_empty()

  offers = session.withdraw(session.requests[1])
  expect remaining_ids(session) == ["Pro", "Plus", "Air", "Feather"]
  expect texts(offers) == [
    "lighter but pricier, with brand Acme (3 items)",
    "lighter but pricier and slower (2 items)",
    "lighter and faster but pricier (2 items)",
  ]
}

test "a looser budget doesn't replace a tighter one" {
  var session = at("Work")
  tight = session.ask([:at_most("price", 1000)], firm: true)
  expect_stay(tight, "Work", `Work already fits "price at most 1000"`)
  loose = session.ask([:at_most("price", 1500)], firm: true)
  expect_stay(loose, "Work", `Work already fits "price at most 1500"`)
  expect texts(session.requests)
    == ["price at most 1000 (from Work)", "price at most 1500 (from Work)"]

  step = session.say("faster")
  why = `no other item fits "faster" without giving up "price at most 1000 (from Work)"`
  expect_stay(step, "Work", why)
  _ = session.withdraw(in_the_way(step)[0])
  expect_move(session.say("faster"), "Plus")
}
