// One buyer's walk through a catalog.
part proofs/session

import bitset { BitSet }
import ./attribute { Item }
import ./catalog { Catalog }
import ./change { Change, narrow }
import ./offer { Offer, offers_among }
import ./request { Explanation, Request, RequestError }
import ./rules {
  are_distinct, are_in, are_offers, honors, is_answer, is_askable, is_move, is_preferred,
  is_request, is_step, is_word_of, meets, satisfies, went_down,
}
import ./sifting { Sifting, sift }
import ./wording { change_for }

// Copying a session doesn't copy the catalog's items, so keep a copy to undo a step.
pub type Session {
  pub readonly catalog: Catalog,
  // Where the current item is in the catalog.
  pub readonly position: Size,
  // The requests that still stand, oldest first.
  pub readonly requests: List<Request>,
  pub readonly max_offers: Size,
  pub readonly avoid_repeats: Bool,
  // The position of every item that has been the current one.
  internal readonly seen: Set<Size>,
  // The serial number of every request that has stood. Only the size is ever read, as the next
  // number. A counter would be smaller, but it can't be proved not to overflow, and this package
  // must not panic.
  serials: List<Size> = [],
}
  claim @position < @catalog.items.size
  claim every request in @requests { is_request(@catalog, request) }
  claim honors(@catalog, @requests, @position)
  claim are_distinct(@requests)
  claim @seen.has(@position)
  claim every request in @requests { request.serial < @serials.size }

  // A buyer never loses a firm request, unless they withdraw it.
  claim every pub method except [withdraw] {
    every request in old @requests {
      if request.is_firm { @requests.has(request) }
    }
  }

  // A request that was withdrawn or dropped never stands again, so withdrawing it always fails.
  claim every pub method {
    every request: Request {
      was_standing = (old @requests).has(request)
      if (old self).has_ended(request) or (was_standing and not @requests.has(request)) {
        @has_ended(request)
      }
    }
  }

spec fn Session.has_ended(self, request: Request) -> Bool {
  request.serial < @serials.size and not @requests.has(request)
}

// Whether this is a new request, with the next serial number.
spec fn Session.is_next(self, request: Request) -> Bool {
  is_request(@catalog, request) and request.serial == @serials.size
}

pub data Step {
  item: Item,
  // This is there exactly when the item stayed.
  explanation: Explanation? = none,
  // The earlier requests that this step gave up, oldest first.
  dropped: List<Request> = [],
  offers: List<Offer>,
  // Whether this step moved to an item that the buyer had already seen.
  is_repeat: Bool = false,
}

// With `avoid_repeats`, a move prefers an item that the buyer hasn't seen to any that they have.
pub fn Session.new(
  take catalog: Catalog,
  id: Str,
  max_offers: Size = 3,
  avoid_repeats: Bool = false,
) -> Session fails RequestError {
  claim succeeds == any item in (old catalog).items { item.id == id }
  claim if succeeds {
    identical(result.catalog, old catalog)
      and result.item().id == id
      and result.requests.is_empty()
      and result.max_offers == max_offers
      and result.avoid_repeats == avoid_repeats
      and every other: Size { result.seen.has(other) == (other == result.position) }
  }

  position = catalog.position(id) else fail :unknown_item(id)
  Session { catalog, position, requests: [], max_offers, avoid_repeats, seen: Set.of([position]) }
}

pub fn Session.item(self) -> read Item {
  claim identical(result, @catalog.items[@position])

  @catalog.items[@position]
}

// Asks for one change by its word, such as "cheaper".
pub fn Session.say(edit self, word: Str, firm: Bool = false) -> Step fails RequestError {
  spec before = old self

  claim terminates
  claim succeeds == any attribute in before.catalog.attributes { is_word_of(attribute, word) }
  claim if fails { identical(self, before) }
  claim every attribute in before.catalog.attributes {
    if succeeds and attribute.kind is :number(scale) {
      if word == scale.lower_word {
        is_step(before, [:lower(attribute.name)], firm, result, self)
      }
        and if word == scale.higher_word {
          is_step(before, [:higher(attribute.name)], firm, result, self)
        }
    }
  }

  // A buyer who says "cheaper" is never moved to an item that costs as much, or has no price.
  claim every column, attribute in before.catalog.attributes {
    if succeeds and result.explanation is none and attribute.kind is :number(scale) {
      if word == scale.lower_word { went_down(before.item(), result.item, column) }
        and if word == scale.higher_word { went_down(result.item, before.item(), column) }
    }
  }

  change = change_for(@catalog.attributes, word) else fail :unknown_word(word)
  @ask([change], firm)
}

// Moves to the most similar item that makes all of these changes, and that honors the earlier
// requests. If only the current item does, it stays. If none does, those in the way are dropped.
//
// A firm request is never dropped, so the item stays when one is in the way. Making one that the
// current item satisfies doesn't move it either.
//
// A session that avoids repeats passes over the seen items, unless that would cost a request.
pub fn Session.ask(edit self, changes: [Change], firm: Bool = false) -> Step fails RequestError {
  claim terminates
  claim succeeds == is_askable(old @catalog, changes)
  claim if succeeds {
    is_step(old self, changes, firm, result, self)
  } else {
    identical(self, old self)
  }

  latest = Request.new(@catalog, changes, @position, firm, serial: @serials.size)
  is_met = latest.is_met_by(@catalog, @position)

  // The four reasons to stay come first, in the order that README.md gives them.
  if firm and is_met {
    return @record_and_stay(latest, latest.explain_firm_and_met(@catalog))
  }

  candidates = narrow(@catalog, @others(), changes, @position)
  if not is_met and candidates.is_empty() {
    return @stay(latest.explain_no_fit(@catalog, @others()))
  }

  sifting = sift(@catalog, candidates, @requests, latest)

  // The current item honors every earlier request, so if it satisfies this one, none has to go.
  if is_met and not sifting.keeps_all() {
    return @record_and_stay(latest, latest.explain_already_fits(@catalog, candidates))
  }

  if not sifting.in_the_way.is_empty() {
    return @stay(latest.explain_in_the_way(@catalog, sifting.in_the_way, candidates))
  }

  @move(latest, sifting)
}

// Goes to the best of the sifting's answers, and gives up the requests that it dropped.
fn Session.move(edit self, latest: Request, take sifting: Sifting) -> Step {
  proved require @is_next(latest) and latest.from == @position
  proved require not (latest.is_firm and meets(@catalog, latest, @position))
  proved require sifting.allows_move(@catalog, @requests, latest)
  claim result.explanation is none
    and is_step(old self, latest.changes, latest.is_firm, result, self)

  // So a request that has ended doesn't come back.
  claim every request in @requests { request == latest or (old @requests).has(request) }
  claim @serials.size > old @serials.size

  next = @choose(sifting.answers)
  spec earlier = @requests
  prove every request in earlier {
    sifting.dropped.has(request) != meets(@catalog, request, next)
  }

  remove_all(edit @requests, sifting.dropped)
  prove @requests == earlier.filter(request => meets(@catalog, request, next))
  @position = next
  is_repeat = not @seen.add(next)
  @record(latest)
  prove is_move(old self, latest.changes, latest.is_firm, sifting.dropped, self)
  Step { item: @item(), dropped: take sifting.dropped, offers: @offers(), is_repeat }
}

fn Session.record_and_stay(edit self, latest: Request, take explanation: Explanation) -> Step {
  proved require @is_next(latest) and meets(@catalog, latest, @position)

  @record(latest)
  @stay(explanation)
}

fn Session.stay(self, take explanation: Explanation) -> Step {
  claim identical(result.item, @item()) and result.dropped.is_empty()
  claim result.explanation == old explanation and not result.is_repeat
  claim are_offers(@catalog, result.offers, @max_offers, @requests, @position)

  Step { item: @item(), explanation, offers: @offers() }
}

// Makes a new request stand, after the earlier ones.
fn Session.record(edit self, request: Request) {
  proved require @is_next(request) and meets(@catalog, request, @position)

  @requests.push(request)
  @serials.push(request.serial)
}

// Picks where to move. The requests to keep are settled before this, so that avoiding a repeat
// never costs one.
fn Session.choose(self, candidates: [Size]) -> Size {
  require not candidates.is_empty()
  proved require are_in(@catalog, candidates)
  claim candidates.has(result)
  claim every other in candidates { is_preferred(self, result, other) }

  if @avoid_repeats {
    unseen = candidates.filter(to => not @seen.has(to))
    if not unseen.is_empty() { return nearest(@catalog, unseen, @position) }
  }

  nearest(@catalog, candidates, @position)
}

// Withdraws one request that stands, such as one that an explanation gave as in the way, and
// returns the offers as they now are. The item stays. This fails for a request that was already
// withdrawn or dropped, even if the same thing has been asked for since.
pub fn Session.withdraw(edit self, request: Request) -> List<Offer> fails RequestError {
  claim terminates
  claim succeeds == (old @requests).has(request)
  claim identical(@catalog, old @catalog)
    and @position == old @position
    and @max_offers == old @max_offers
    and @avoid_repeats == old @avoid_repeats
    and identical(@seen, old @seen)
  claim @requests == (old @requests).filter(other => other != request)
  claim if succeeds {
    are_offers(@catalog, result, @max_offers, @requests, @position)
  }

  if not @requests.has(request) { fail :not_standing(request.text) }
  @requests = @requests.filter(other => other != request)
  @offers()
}

// Returns the trade-offs that the remaining items make. Each step includes these, so this is mainly
// for the first item.
pub fn Session.offers(self) -> List<Offer> {
  claim terminates
  claim are_offers(@catalog, result, @max_offers, @requests, @position)

  offers = offers_among(@catalog, @remaining(), @position, @max_offers)
  spec all = range_list(0, @catalog.items.size)
  prove every offer in offers {
    offer.count == all.count(to => is_answer(@catalog, @requests, offer.changes, @position, to))
  } by {
    count_remaining(@catalog, all, @requests, offer.changes, @position)
  }

  offers
}

// Returns the positions of the other items that satisfy every request that stands.
pub fn Session.remaining(self) -> List<Size> {
  claim result == @others().filter(to => honors(@catalog, @requests, to))

  // The newest go first, since a request that has stood for long tends to rule out few items.
  var remaining = @others()
  for at, request in reverse @requests {
    invariant remaining == @others().filter(to => honors(@catalog, @requests[at..], to))

    remaining = narrow(@catalog, remaining, request.changes, request.from)
    proof one_more_request(@catalog, @others(), @requests[at + 1..], request)
  }

  remaining
}

// Removes some of the requests, by serial number, since comparing each with each would be slow.
fn remove_all(edit requests: List<Request>, unwanted: [Request]) {
  proved require are_distinct(requests) and every request in unwanted { requests.has(request) }
  claim terminates
  claim requests == (old requests).filter(request => not unwanted.has(request))
  claim are_distinct(requests)

  var unwanted_serials = BitSet.new()
  for at, request in unwanted {
    invariant every serial: Size {
      unwanted_serials.has(serial) == any i in 0..at { unwanted[i].serial == serial }
    }

    unwanted_serials.add(request.serial)
  }

  prove every request in requests {
    unwanted_serials.has(request.serial) == unwanted.has(request)
  }

  requests.retain(request => not unwanted_serials.has(request.serial))
}

// Returns the position of every item but the current one.
fn Session.others(self) -> List<Size> {
  claim result == range_list(0, @catalog.items.size).filter(other => other != @position)
  claim every other in result { other < @catalog.items.size and other != @position }
  claim every other in 0..@catalog.items.size { other == @position or result.has(other) }

  List
    .filled_by(@catalog.items.size, position => Size(position))
    .filter(other => other != @position)
}

// Of candidates that are equally near, this returns the one that comes first in the catalog.
fn nearest(catalog: Catalog, candidates: [Size], from: Size) -> Size {
  require not candidates.is_empty()
  proved require from < catalog.items.size and are_in(catalog, candidates)
  claim candidates.has(result)
  claim every other in candidates {
    (catalog.distance(from, result), result) <= (catalog.distance(from, other), other)
  }

  candidates.min_by(to => (catalog.distance(from, to), to)) else panic("there's a candidate")
}
