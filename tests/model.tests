// Compares the package, through its public calls, with a slow model that shares none of its code.
import critique {
  Amount, Attribute, Catalog, Change, Explanation, Item, Offer, Request, Session, Step, Value,
}
import random

// An attribute is named by its column. A `better` is -1, 0 or 1.
type Column { is_choice: Bool, weight: Int, margin: Int, better: Int }

// A cell is a number, or for a choice a label's name. None means unknown.
type World { columns: List<Column>, rows: List<List<Int?>> }
type Asked { changes: List<Change>, from: Int, is_firm: Bool = false }

type Model {
  world: World,
  max_offers: Size,
  avoid_repeats: Bool,
  current: Int,
  asked: List<Asked> = [],
  // Each item that the buyer has moved away from, in order.
  trail: List<Int> = [],
}

// There are few values, so that ties and conflicts are common.
fn random_world(edit rng: random.Rng, size: Size, width: Size) -> World {
  World {
    columns: List.filled_by(width, _ => Column {
      is_choice: rng.below(3) == 0,
      weight: rng.below(3),
      margin: rng.below(3),
      better: rng.below(3) - 1,
    }),
    rows: List.filled_by(size, _ => List.filled_by(width, _ => random_cell(edit rng))),
  }
}

fn random_cell(edit rng: random.Rng) -> Int? {
  if rng.below(10) == 0 { none } else { rng.below(6) - 2 }
}

fn World.random_change(self, edit rng: random.Rng) -> Change {
  column = rng.below(@columns.size)
  match rng.below(8) {
    0 => :same("{column}")
    1 => :different("{column}")
    6 | 7 if @columns[column].is_choice => :other_than("{column}", "{rng.below(6) - 2}")
    6 => :at_most("{column}", amount(rng.below(6) - 2))
    7 => :at_least("{column}", amount(rng.below(6) - 2))
    _ if @columns[column].is_choice => :to("{column}", "{rng.below(6) - 2}")
    2 | 3 => :lower("{column}")
    else => :higher("{column}")
  }
}

fn amount(n: Int) -> Amount { Amount.units(n * 100_000) }

fn Column.attribute(self, name: Str) -> Attribute {
  if @is_choice { return Attribute.choice(name, weight: amount(@weight)) }

  Attribute.number(
    name,
    "less {name}",
    "more {name}",
    better: match @better {
      -1 => :lower
      1 => :higher
      else => :neither
    },
    min_change: amount(@margin),
    weight: amount(@weight),
  )
}

fn Column.value(self, cell: Int?) -> Value {
  n = cell else return :unknown
  if @is_choice { :label("{n}") } else { :number(amount(n)) }
}

fn World.catalog(self) -> Catalog {
  attributes = List.filled_by(@columns.size, column => @columns[column].attribute("{column}"))
  Catalog.new(attributes, List.filled_by(@rows.size, i => {
    values = List.filled_by(@columns.size, column => @columns[column].value(@rows[i][column]))
    Item { id: "{i}", values }
  }))
}

fn column_of(name: Str) -> Int { name.to_int() else panic("a name is a column") }

// Returns -1, 0 or 1 for how a value moves, or none if either end is unknown.
fn World.trend(self, name: Str, from: Int, to: Int) -> Int? {
  column = column_of(name)
  difference = (try @rows[to][column]) - (try @rows[from][column])
  is_slight = not @columns[column].is_choice and difference.abs() < @columns[column].margin
  if is_slight { 0 } else { difference.sign() }
}

fn World.satisfies(self, changes: [Change], from: Int, to: Int) -> Bool {
  changes.all(change => match change {
    :lower(name) => @trend(name, from, to) == -1
    :higher(name) => @trend(name, from, to) == 1
    :same(name) => @trend(name, from, to) == 0
    :different(name) => @trend(name, from, to) is some(trend) and trend != 0
    :to(name, label) => @rows[to][column_of(name)] is some(n) and "{n}" == label
    :other_than(name, label) => @rows[to][column_of(name)] is some(n) and "{n}" != label
    :at_most(name, bound) => @rows[to][column_of(name)] is some(n) and amount(n) <= bound
    :at_least(name, bound) => @rows[to][column_of(name)] is some(n) and amount(n) >= bound
  })
}

// This is exact, since 60 is a multiple of every range that a world can have.
fn World.distance(self, a: Int, b: Int) -> Int {
  var total = 0
  for column, attribute in @columns {
    var gap = 60
    if @rows[a][column] is some(x) and @rows[b][column] is some(y) {
      known = @rows.filter_map(row => row[column])
      range = (known.max() else x) - (known.min() else x)
      if x == y { gap = 0 } else if not attribute.is_choice { gap = 60 * (x - y).abs() / range }
    }

    total += attribute.weight * gap
  }

  total
}

fn Model.others_satisfying(self, requests: [Asked]) -> List<Int> {
  List.filled_by(@world.rows.size, i => Int(i)).filter(i => {
    i != @current and requests.all(request => @world.satisfies(request.changes, request.from, i))
  })
}

type Answer =
  | firm_and_met
  | no_item
  | no_other_fits        // The current item satisfies the request, and no other does.
  | others_cost_earlier  // Others satisfy it too, but each of them breaks an earlier request.
  | in_the_way(List<Asked>)
  | moved(List<Asked>)

fn Model.ask(edit self, changes: [Change], is_firm: Bool) -> Answer {
  latest = Asked { changes, from: @current, is_firm }
  if is_firm and @world.satisfies(changes, @current, @current) {
    @asked.push(latest)
    return :firm_and_met
  }

  if @others_satisfying([latest]).is_empty() {
    if not @world.satisfies(changes, @current, @current) { return :no_item }
    @asked.push(latest)
    return :no_other_fits
  }

  all = @asked + [latest]
  current_fits = all.all(request => @world.satisfies(request.changes, request.from, @current))
  if current_fits and @others_satisfying(all).is_empty() {
    @asked = all
    return :others_cost_earlier
  }

  firm = @asked.filter(request => request.is_firm)
  if @others_satisfying(firm + [latest]).is_empty() { return :in_the_way(@clashes(firm, [latest])) }

  dropped = @clashes(@asked.filter(request => not request.is_firm), firm + [latest])
  @asked = @asked.filter(request => not dropped.has(request)) + [latest]
  @trail.push(@current)
  by_similarity = @others_satisfying(@asked).sorted_by(i => (@world.distance(@current, i), i))
  first_unseen = by_similarity.first_where(i => not @trail.has(i))
  @current = if @avoid_repeats and first_unseen is some(i) { i } else { by_similarity[0] }
  :moved(dropped)
}

// Tries adding each request to the kept ones, newest first, and returns those that leave no item.
fn Model.clashes(self, requests: [Asked], take kept: List<Asked>) -> List<Asked> {
  var clashes = List<Asked>()
  for request in reverse requests {
    kept.insert(0, request)
    if @others_satisfying(kept).is_empty() { clashes.insert(0, kept.remove(0)) }
  }

  clashes
}

fn as_asked(requests: [Request]) -> List<Asked> {
  requests.map(r => Asked { changes: r.changes, from: r.from, is_firm: r.is_firm })
}

// Returns the remaining items that make these changes.
fn Model.makers(self, changes: [Change]) -> List<Int> {
  @others_satisfying(@asked).filter(i => @world.satisfies(changes, @current, i))
}

// Lists every bundle of two or three changes that could be offered.
fn Model.bundles(self) -> List<List<Change>> {
  var parts = List<Change>(), bundles = List<List<Change>>()
  for column, attribute in @world.columns {
    if not attribute.is_choice {
      parts.extend([:lower("{column}"), :higher("{column}")])
      continue
    }

    labels = @others_satisfying(@asked)
      .filter_map(i => @world.rows[i][column])
      .filter(label => @world.rows[@current][column] != label)
    if labels.sorted_by(label => -labels.count(other => other == label)).first() is some(label) {
      parts.push(:to("{column}", "{label}"))
    }
  }

  for a in 0..parts.size {
    for b in a + 1..parts.size {
      bundles.push([parts[a], parts[b]])
      for c in b + 1..parts.size { bundles.push([parts[a], parts[b], parts[c]]) }
    }
  }

  bundles
}

// Returns 1 for a gain, -1 for a loss, and otherwise 0.
fn World.appeal(self, change: Change) -> Int {
  match change {
    :lower(name) => -@columns[column_of(name)].better
    :higher(name) => @columns[column_of(name)].better
    else => 0
  }
}

// Ranks a bundle as the next offer, or returns none if it shouldn't be made.
fn Model.rank(self, changes: [Change], earlier: [Offer]) -> (Bool, Int, Int)? {
  appeals = changes.map(change => @world.appeal(change))
  makers = @makers(changes)
  news = changes.sum(change => makers.count(i => not earlier.any(offer => {
    offer.changes.has(change) and @world.satisfies(offer.changes, @current, i)
  })))

  if news == 0 or appeals.all(appeal => appeal == -1) { return none }
  if earlier.any(offer => @makers(offer.changes) == makers) { return none }
  (appeals.has(1) and appeals.has(-1), news, makers.size)
}

// Counts the remaining items that make these changes, at least two gains in all, and no loss.
fn Model.count_plainly_better(self, changes: [Change]) -> Int {
  @makers(changes).count(i => {
    verdicts = List.filled_by(@world.columns.size, column => {
      if @world.columns[column].is_choice { return 0 }
      (@world.trend("{column}", @current, i) else 0) * @world.columns[column].better
    })

    verdicts.count(verdict => verdict == 1) >= 2 and not verdicts.has(-1)
  })
}

// Returns the bundle of gains that has to follow these offers, if there is one.
fn Model.owed_gains(self, earlier: [Offer]) -> List<Change>? {
  [first] = earlier else return none
  if @count_plainly_better([]) == 0 or @count_plainly_better(first.changes) > 0 { return none }

  @bundles()
    .filter(changes => changes.all(change => @world.appeal(change) == 1))
    .min_by(changes => {
      score = changes.size * @count_plainly_better(changes)
      (-score, changes.size, changes.map(change => column_of(change.attribute())))
    })
}

fn read_amount(text: Str) -> Amount {
  expect not (text.contains(".") and text.ends_with("0"))
  Amount.read(text) else panic("a buyer couldn't read this amount")
}

// Reads a list such as "a, b and c" as a buyer would, and expects it to be punctuated that way.
fn read_list(text: Str) -> List<Change> {
  (front, last) = text.cut_text(" and ")
  phrases = if last is some(phrase) { front.split_text(", ").list() + [phrase] } else { [front] }
  phrases.map(phrase => match phrase.words().list() {
    ["less", name] => :lower(name)
    ["more", name] => :higher(name)
    ["same", name] => :same(name)
    ["different", name] => :different(name)
    [name, label] => :to(name, label)
    [name, "not", label] => :other_than(name, label)
    [name, "at", "most", bound] => :at_most(name, read_amount(bound))
    [name, "at", "least", bound] => :at_least(name, read_amount(bound))
    else => panic("a buyer couldn't read this")
  })
}

// Expects the words to read back as just these changes, with each on its own side of the "but".
fn World.check_words(self, text: Str, changes: [Change]) {
  details = changes.filter(change => change is not :lower(_) | :higher(_))
  losses = changes.filter(change => @appeal(change) == -1)
  wanted = changes.filter(change => not details.has(change) and not losses.has(change))

  (comparison, detail) = text.cut_text(", with ")
  (first, second) = comparison.cut_text(" but ")
  expect [some(first), second, detail].filter_map(part => read_list(try part))
    == [wanted, losses, details].filter(group => not group.is_empty())
  expect (second is not none) == (not wanted.is_empty() and not losses.is_empty())
}

fn between(text: Str, prefix: Str, suffix: Str) -> Str {
  text.strip_prefix(prefix)?.strip_suffix(suffix) else panic("the text isn't of that form")
}

fn World.check_request(self, request: Request) {
  @check_words(between(request.text, "", " (from {request.from})"), request.changes)
  expect "{request}" == request.text
}

fn Model.check_answer(self, step: Step, changes: [Change], answer: Answer) {
  expect step.is_repeat == (answer is :moved(_) and @trail.has(@current))
  why = step.explanation else {
    expect answer == :moved(as_asked(step.dropped))
    return
  }

  expect step.dropped.is_empty()
  (prefix, suffix) = match why.reason {
    :firm_and_met => {
      expect answer == :firm_and_met
      ("{@current} already fits", "")
    }
    :already_fits if answer == :no_other_fits => ("only {@current} fits", "")
    :already_fits => {
      expect answer == :others_cost_earlier
      ("only {@current} fits", " along with the earlier requests")
    }
    :firm_in_the_way(requests) => {
      expect answer == :in_the_way(as_asked(requests))
      latest = Asked { changes, from: @current }
      way_out = if as_asked(requests).all(named => @others_satisfying([named, latest]).is_empty()) {
        "without giving up"
      } else {
        "along with all the firm requests, and one way out is to give up"
      }

      ("no other item fits", " {way_out} {quoted_list(requests)}")
    }
    :unknown_value(_) | :no_item(_) | :not_together => {
      expect answer == :no_item
      @check_unmet(why, changes)
      return
    }
  }

  @world.check_words(between("{why}", "{prefix} \"", "\"{suffix}"), changes)
}

fn quoted_list(requests: [Request]) -> Text {
  var text = ""
  for at, request in requests {
    if at > 0 {
      text.add(if at == requests.size - 1 { " and " } else { ", " })
    }

    text.add("\"{request}\"")
  }

  text
}

fn Model.check_unmet(self, why: Explanation, changes: [Change]) {
  text = "{why}"
  unmet = changes.first_where(change => {
    @others_satisfying([Asked { changes: [change], from: @current }]).is_empty()
  })

  change = unmet else {
    expect why.reason == :not_together
    @world.check_words(between(text, `no other item fits all of "`, `" at once`), changes)
    return
  }

  name = change.attribute()
  compares = change is :lower(_) | :higher(_) | :same(_) | :different(_)
  if compares and @world.rows[@current][column_of(name)] is none {
    expect why.reason == :unknown_value(change)
    expect text == "{@current} has no known {name} to compare with"
  } else {
    expect why.reason == :no_item(change)
    @world.check_words(between(text, `no other item fits "`, `"`), [change])
  }
}

fn Model.check_offers(self, offers: [Offer]) {
  expect offers.size <= @max_offers
  bundles = @bundles()
  for at, offer in offers {
    expect offer.count > 0 and offer.count == @makers(offer.changes).size
    expect bundles.has(offer.changes)
    @world.check_words(offer.text, offer.changes)
    expect "{offer}"
      == "{offer.text} ({offer.count} {if offer.count == 1 { "item" } else { "items" }})"
    rank = @rank(offer.changes, offers[..at])
    expect rank is not none
    if @owed_gains(offers[..at]) is some(gains) {
      expect offer.changes == gains
    } else {
      expect rank == bundles.filter_map(other => @rank(other, offers[..at])).max()
    }
  }

  if offers.size < @max_offers { expect bundles.all(bundle => @rank(bundle, offers) is none) }
}

// Expects that a copy of the session moves, once the requests in the way are withdrawn.
fn check_way_clears(take session: Session, in_the_way: [Request], changes: [Change], firm: Bool) {
  for request in in_the_way { _ = session.withdraw(request) }
  expect session.ask(changes, firm).explanation is none
}

// Takes an explanation at its word. If it says that a firm request has to be given up, then keeping
// that one and withdrawing all of the others mustn't let the buyer move.
fn check_none_could_be_kept(session: Session, why: Explanation, changes: [Change], firm: Bool) {
  :firm_in_the_way(named) = why.reason else return
  if not why.text.contains("without giving up") { return }

  for kept in named {
    var trial = copy session
    for other in session.requests.filter(request => request != kept) { _ = trial.withdraw(other) }
    expect trial.ask(changes, firm).explanation is not none
  }
}

fn walk(seed: u64, size: Size, width: Size, max_offers: Size) {
  var rng = random.new(seed)
  world = random_world(edit rng, size, width)
  avoid_repeats = each(false, true)
  var model = Model { world, max_offers, avoid_repeats, current: rng.below(size) }
  var session = Session.new(world.catalog(), "{model.current}", max_offers, avoid_repeats)
  var offers = session.offers()
  model.check_offers(offers)

  // Some walks have only ordinary requests, and withdraw none.
  is_plain = rng.below(3) == 0
  for _ in 0..16 {
    firm = not is_plain and rng.below(3) == 0
    takes_offer = not offers.is_empty() and rng.below(4) == 0
    changes = if takes_offer {
      copy offers[rng.below(offers.size)].changes
    } else {
      List.filled_by(max(1, rng.below(7) - 2), _ => world.random_change(edit rng))
    }

    step = match changes {
      [:lower(name)] if rng.below(2) == 0 => session.say("less {name}", firm)
      [:higher(name)] if rng.below(2) == 0 => session.say("more {name}", firm)
      else => session.ask(changes, firm)
    }

    answer = model.ask(changes, firm)
    expect step.item.id == "{model.current}" and session.position == model.current
    model.check_answer(step, changes, answer)
    expect as_asked(session.requests) == model.asked
    expect session.remaining().map(i => Int(i)) == model.others_satisfying(model.asked)
    if takes_offer { expect step.explanation is none and step.dropped.is_empty() }
    for request in step.dropped + session.requests { world.check_request(request) }
    model.check_offers(step.offers)
    offers = step.offers
    if step.explanation is some(why) { check_none_could_be_kept(session, why, changes, firm) }
    if step.explanation?.reason is some(:firm_in_the_way(requests)) {
      check_way_clears(session, requests, changes, firm)
    }

    if not is_plain and not model.asked.is_empty() and rng.below(4) == 0 {
      at = rng.below(model.asked.size)
      offers = session.withdraw(session.requests[at])
      _ = model.asked.remove(at)
      expect session.position == model.current and as_asked(session.requests) == model.asked
      model.check_offers(offers)
    }
  }
}

type SmallSize = Int where 1 <= it <= 25
type Width = Int where 1 <= it <= 6
type OfferLimit = Int where 0 <= it <= 8

test "a walk agrees with the model" (seed: u64, size: SmallSize, width: Width, limit: OfferLimit) {
  walk(seed, size, width, limit)
}

// Generated numbers lean toward small ones, and those leave little to offer.
test "a walk with plenty to offer agrees with the model" (seed: u64) { walk(seed, 20, 5, 6) }

test "a walk through more items than fit in a word of bits agrees with the model" {
  walk(each(1, 2, 3), 150, 4, 3)
}

// In the walks, few items are plainly better in enough ways for bundles of gains to tie.
test "each item's offers agree with the model, when most numbers have a better way" (seed: u64) {
  var rng = random.new(seed), world = random_world(edit rng, 16, 6)
  for edit column in world.columns[1..] {
    column.is_choice = false
    column.better = 2 * rng.below(2) - 1
  }

  catalog = world.catalog()
  for current in 0..world.rows.size {
    model = Model { world, max_offers: 3, avoid_repeats: false, current }
    model.check_offers(Session.new(catalog, "{current}").offers())
  }
}

test "a distance is the model's, to the nearest trillionth" (seed: u64, width: Width) {
  var rng = random.new(seed)
  world = random_world(edit rng, 8, width)
  catalog = world.catalog()
  most = 60 * max(1, world.columns.sum(column => column.weight))
  for a in 0..8 {
    for b in 0..8 {
      expect catalog.distance(a, b) == (world.distance(a, b) * 1_000_000_000_000 + most / 2) / most
    }
  }
}
