// What a buyer asks for, and the reasons that it may be refused or go unmet.
import ./catalog { Catalog }
import ./change { Change, narrow }
import ./rules { are_candidates, are_in, explains, fits, is_askable, is_request, meets }
import ./wording { describe, listed }

// A request is measured from the item that the buyer was looking at, for as long as it stands. So
// "cheaper" at a $900 item goes on meaning "under $900". `from` is that item's position.
pub data Request {
  changes: List<Change>,
  from: Size,
  text: Text,
  // A firm request is never dropped.
  is_firm: Bool = false,
  // The same thing may be asked for more than once. A session never gives out this number twice, so
  // a withdrawal names just one of them, even after that one has ended.
  serial: Size = 0,
}

Request is Shown {
  fn text(self) -> Text { @text }
}

// These are the caller's mistakes. A request that no item satisfies isn't one.
pub type RequestError =
  | no_changes
  | unknown_item(Text)
  | unknown_word(Text)
  | unknown_attribute(Text)
  | not_a_number(Text)
  | not_a_choice(Text)
  | not_standing(Text)

RequestError is Shown {
  fn text(self) -> Text {
    match self {
      :no_changes => "a request needs at least one change"
      :unknown_item(id) => "no item has the id \"{id}\""
      :unknown_word(word) => "\"{word}\" isn't one of the catalog's words"
      :unknown_attribute(name) => "no attribute is named \"{name}\""
      :not_a_number(name) => "{name} isn't a number, so it can't be lower or higher"
      :not_a_choice(name) => "{name} isn't a choice, so it has no labels"
      :not_standing(text) => "\"{text}\" isn't a request that stands"
    }
  }
}

internal fn Request.new(
  catalog: Catalog,
  changes: [Change],
  from: Size,
  is_firm: Bool,
  serial: Size,
) -> Request fails RequestError {
  proved require from < catalog.items.size
  claim succeeds == is_askable(catalog, changes)
  claim if succeeds {
    result.changes == changes
      and result.from == from
      and result.is_firm == is_firm
      and result.serial == serial
      and is_request(catalog, result)
  }

  if changes.is_empty() { fail :no_changes }
  for change in changes {
    name = change.attribute()
    column = catalog.column(name) else fail :unknown_attribute(name)
    is_choice = catalog.attributes[column].kind is :choice
    if is_choice and change is :lower(_) | :higher(_) | :at_most(_, _) | :at_least(_, _) {
      fail :not_a_number(name)
    }

    if not is_choice and change is :to(_, _) | :other_than(_, _) { fail :not_a_choice(name) }
  }

  text = "{describe(catalog, changes)} (from {catalog.items[from].id})"
  Request { changes, from, text, is_firm, serial }
}

internal fn Request.is_met_by(self, catalog: Catalog, position: Size) -> Bool {
  proved require @from < catalog.items.size and position < catalog.items.size
  claim result == meets(catalog, self, position)

  not narrow(catalog, [position], @changes, @from).is_empty()
}

// Why the current item stayed.
pub type Reason =
  | unknown_value(Change)  // The current item has no value to measure this change from.
  | no_item(Change)        // No other item makes this change, even by itself.
  | not_together           // Each change is made by some other item, but none makes them all.
  | already_fits           // Only the current item satisfies this and every earlier request.
  | firm_and_met           // The request is firm, and the current item satisfies it.
  // Each item that satisfies the request breaks a firm one. These are a way out, oldest first.
  | firm_in_the_way(List<Request>)

pub data Explanation { reason: Reason, text: Text }

Explanation is Shown {
  fn text(self) -> Text { @text }
}

// Explains a request that no item satisfies.
internal fn Request.explain_no_fit(self, catalog: Catalog, others: [Size]) -> Explanation {
  proved require is_request(catalog, self) and are_in(catalog, others)
  proved require every to in 0..catalog.items.size { others.has(to) == (to != @from) }
  claim result.reason is :unknown_value(_) | :no_item(_) | :not_together
  claim explains(catalog, @changes, @from, result)

  unmet = @changes.first_where(change => narrow(catalog, others, [change], @from).is_empty())
  change = unmet else {
    text = "no other item fits all of \"{describe(catalog, @changes)}\" at once"
    return Explanation { reason: :not_together, text }
  }

  column = catalog.column(change.attribute()) else panic("a request's attributes were checked")
  if change.is_relative() and catalog.value(@from, column) is :unknown {
    text = "{catalog.items[@from].id} has no known {change.attribute()} to compare with"
    return Explanation { reason: :unknown_value(change), text }
  }

  Explanation {
    reason: :no_item(change),
    text: "no other item fits \"{describe(catalog, [change])}\"",
  }
}

// Explains a request that only the current item satisfies along with the earlier ones. Those are
// only mentioned if there are candidates, which fit the request by itself.
internal fn Request.explain_already_fits(
  self,
  catalog: Catalog,
  candidates: [Size],
) -> Explanation {
  proved require is_request(catalog, self) and are_candidates(catalog, self, candidates)
  claim result.reason is :already_fits and explains(catalog, @changes, @from, result)

  var text = "only {catalog.items[@from].id} fits \"{describe(catalog, @changes)}\""
  if not candidates.is_empty() { text.add(" along with the earlier requests") }
  Explanation { reason: :already_fits, text }
}

// Explains a firm request that the current item satisfies.
internal fn Request.explain_firm_and_met(self, catalog: Catalog) -> Explanation {
  proved require is_request(catalog, self)
  claim result.reason is :firm_and_met and explains(catalog, @changes, @from, result)

  text = "{catalog.items[@from].id} already fits \"{describe(catalog, @changes)}\""
  Explanation { reason: :firm_and_met, text }
}

// Explains a request that the candidates satisfy, but that can't move the item until these firm
// requests, or perhaps some others, are withdrawn.
internal fn Request.explain_in_the_way(
  self,
  catalog: Catalog,
  firm: [Request],
  candidates: [Size],
) -> Explanation {
  proved require is_request(catalog, self) and not firm.is_empty()
  proved require every request in firm { is_request(catalog, request) }
  proved require are_candidates(catalog, self, candidates)
  claim result.reason is :firm_in_the_way(named) and named == firm
  claim explains(catalog, @changes, @from, result)

  names = listed(firm.map(request => "\"{request.text}\"")) else panic("a request is in the way")
  each_has_to_go =
    firm.all(request => narrow(catalog, candidates, request.changes, request.from).is_empty())
  way_out = if each_has_to_go {
    "without giving up"
  } else {
    "along with all the firm requests, and one way out is to give up"
  }

  text = "no other item fits \"{describe(catalog, @changes)}\" {way_out} {names}"
  Explanation { reason: :firm_in_the_way(firm), text }
}
