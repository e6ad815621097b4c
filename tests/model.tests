// Compares the package, through its public calls, with a slow model that shares none of its code.
import critique { Amount, Attribute, Catalog, Change, Item, Offer, Session, Value }
import random

// Every world has three numbers, named "0" to "2", and a choice named "3".
const number_count = 3
const choice = 3

// A cell is a number, or for the choice a label's name. None means unknown.
type World { rows: List<List<Int?>>, weights: List<Int>, margins: List<Int>, betters: List<Int> }
type Asked { changes: List<Change>, from: Int }
type Model { world: World, current: Int, asked: List<Asked> = [] }

// There are few values, so that ties and conflicts are common. A `better` is -1, 0 or 1.
fn random_world(edit rng: random.Rng, size: Size) -> World {
  World {
    rows: List.filled_by(size, _ => List.filled_by(4, _ => random_cell(edit rng))),
    weights: List.filled_by(4, _ => Int(rng.below(3))),
    margins: List.filled_by(number_count, _ => Int(rng.below(3))),
    betters: List.filled_by(number_count, _ => rng.below(3) - 1),
  }
}

fn random_cell(edit rng: random.Rng) -> Int? {
  if rng.below(10) == 0 { none } else { rng.below(6) - 2 }
}

fn random_change(edit rng: random.Rng) -> Change {
  match rng.below(7) {
    0 | 1 => :lower("{rng.below(number_count)}")
    2 | 3 => :higher("{rng.below(number_count)}")
    4 => :same("{rng.below(4)}")
    5 => :different("{rng.below(4)}")
    else => :to("{choice}", "{rng.below(6) - 2}")
  }
}

fn amount(n: Int) -> Amount { Amount.units(n * 100_000) }

fn World.catalog(self) -> Catalog {
  var attributes = List.filled_by(
    number_count,
    i => Attribute.number(
      "{i}",
      "less {i}",
      "more {i}",
      better: match @betters[i] {
        -1 => :lower
        1 => :higher
        else => :neither
      },
      min_change: amount(@margins[i]),
      weight: amount(@weights[i]),
    ),
  )

  attributes.push(Attribute.choice("{choice}", weight: amount(@weights[choice])))
  Catalog.new(attributes, List.filled_by(@rows.size, i => {
    Item { id: "{i}", values: List.filled_by(4, column => value_of(@rows[i][column], column)) }
  }))
}

fn value_of(cell: Int?, column: Int) -> Value {
  n = cell else return :unknown
  if column == choice { :label("{n}") } else { :number(amount(n)) }
}

fn column_of(name: Str) -> Int { name.to_int() else panic("a name is a column") }

// Returns -1, 0 or 1 for how a value moves, or none if either end is unknown.
fn World.trend(self, name: Str, from: Int, to: Int) -> Int? {
  column = column_of(name)
  difference = (try @rows[to][column]) - (try @rows[from][column])
  if column != choice and difference.abs() < @margins[column] { 0 } else { difference.sign() }
}

fn World.satisfies(self, changes: [Change], from: Int, to: Int) -> Bool {
  changes.all(change => match change {
    :lower(name) => @trend(name, from, to) == -1
    :higher(name) => @trend(name, from, to) == 1
    :same(name) => @trend(name, from, to) == 0
    :different(name) => @trend(name, from, to) is some(trend) and trend != 0
    :to(_, label) => @rows[to][choice] is some(n) and "{n}" == label
  })
}

// This is exact, since 60 is a multiple of every range that a world can have.
fn World.distance(self, a: Int, b: Int) -> Int {
  var total = 0
  for column, weight in @weights {
    var gap = 60
    if @rows[a][column] is some(x) and @rows[b][column] is some(y) {
      known = @rows.filter_map(row => row[column])
      range = (known.max() else x) - (known.min() else x)
      if x == y { gap = 0 } else if column != choice { gap = 60 * (x - y).abs() / range }
    }

    total += weight * gap
  }

  total
}

fn Model.others_satisfying(self, requests: [Asked]) -> List<Int> {
  List.filled_by(@world.rows.size, i => Int(i)).filter(i => {
    i != @current and requests.all(request => @world.satisfies(request.changes, request.from, i))
  })
}

// Returns the requests that were dropped, or none if the item stayed.
fn Model.ask(edit self, changes: [Change]) -> List<Asked>? {
  latest = Asked { changes, from: @current }
  if @others_satisfying([latest]).is_empty() { return none }

  var dropped = List<Asked>()
  @asked.push(latest)
  while @others_satisfying(@asked).is_empty() { dropped.push(@asked.remove(0)) }
  @current = @others_satisfying(@asked).sorted_by(i => (@world.distance(@current, i), i))[0]
  dropped
}

// Returns the remaining items that make these changes.
fn Model.makers(self, changes: [Change]) -> List<Int> {
  @others_satisfying(@asked).filter(i => @world.satisfies(changes, @current, i))
}

// Lists every bundle of two or three changes that could be offered.
fn Model.bundles(self) -> List<List<Change>> {
  var parts = List<Change>(), bundles = List<List<Change>>()
  for i in 0..number_count { parts.extend([:lower("{i}"), :higher("{i}")]) }

  labels = @others_satisfying(@asked)
    .filter_map(i => @world.rows[i][choice])
    .filter(label => @world.rows[@current][choice] != label)
  if labels.sorted_by(label => -labels.count(other => other == label)).first() is some(label) {
    parts.push(:to("{choice}", "{label}"))
  }

  for a in 0..parts.size {
    for b in a + 1..parts.size {
      bundles.push([parts[a], parts[b]])
      for c in b + 1..parts.size { bundles.push([parts[a], parts[b], parts[c]]) }
    }
  }

  bundles
}

// Ranks a bundle as the next offer, or returns none if it shouldn't be made.
fn Model.rank(self, changes: [Change], earlier: [Offer]) -> (Bool, Int, Int)? {
  appeals = changes.map(change => match change {
    :lower(name) => -@world.betters[column_of(name)]
    :higher(name) => @world.betters[column_of(name)]
    else => 0
  })

  makers = @makers(changes)
  news = changes.sum(change => makers.count(i => not earlier.any(offer => {
    offer.changes.has(change) and @world.satisfies(offer.changes, @current, i)
  })))

  if news == 0 or appeals.all(appeal => appeal == -1) { return none }
  if earlier.any(offer => @makers(offer.changes) == makers) { return none }
  (appeals.has(1) and appeals.has(-1), news, makers.size)
}

fn Model.check_offers(self, offers: [Offer]) {
  expect offers.size <= 3
  bundles = @bundles()
  for at, offer in offers {
    expect offer.count > 0 and offer.count == @makers(offer.changes).size
    expect bundles.has(offer.changes)
    rank = @rank(offer.changes, offers[..at])
    expect rank is not none
      and rank == bundles.filter_map(other => @rank(other, offers[..at])).max()
  }

  if offers.size < 3 { expect bundles.all(bundle => @rank(bundle, offers) is none) }
}

fn walk(seed: u64, size: Size) {
  var rng = random.new(seed)
  var model = Model { world: random_world(edit rng, size), current: 0 }
  var session = Session.new(model.world.catalog(), "0"), offers = session.offers()
  model.check_offers(offers)

  for _ in 0..10 {
    takes_offer = not offers.is_empty() and rng.below(4) == 0
    changes = if takes_offer {
      copy offers[rng.below(offers.size)].changes
    } else {
      List.filled_by(1 + rng.below(5) / 3, _ => random_change(edit rng))
    }

    step = session.ask(changes)
    dropped = model.ask(changes)
    expect step.item.id == "{model.current}" and session.position == model.current
    expect (step.explanation is none) == (dropped is not none)
    expect step.dropped.map(r => Asked { changes: r.changes, from: r.from }) == (dropped else [])
    expect session.requests.map(r => Asked { changes: r.changes, from: r.from }) == model.asked
    if takes_offer { expect step.explanation is none and step.dropped.is_empty() }
    model.check_offers(step.offers)
    offers = step.offers
  }
}

type SmallSize = Int where 1 <= it <= 25

test "a walk agrees with the model" (seed: u64, size: SmallSize) { walk(seed, size) }

test "so does one through more items than fit in a word of bits" { walk(each(1, 2, 3), 150) }
