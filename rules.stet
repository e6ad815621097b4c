// The terms that the claims are written in. None of this is compiled, and it's kept apart from the
// code that it checks, so that one slip can't change both.
//
// This file has the basic terms, and each part has the rules for one subject. In each file, a term
// comes before its uses.
part rules/catalogs, rules/offers, rules/explanations, rules/steps, rules/harms

import ./attribute { Attribute, Better, Item, Value }
import ./catalog { Catalog }
import ./change { Change }
import ./offer { Offer }
import ./phrases { in_a_row, phrase }
import ./request { Explanation, Reason, Request }
import ./session { Session, Step }

spec fn name_in(change: Change) -> [u8] {
  match change {
    :lower(name) | :higher(name) | :same(name) | :different(name) | :to(name, _) => name
    :at_most(name, _) | :at_least(name, _) | :other_than(name, _) => name
  }
}

internal spec fn column_of(catalog: Catalog, change: Change) -> Int? {
  catalog.attributes.find_where(attribute => attribute.name == name_in(change))
}

spec fn value_at(catalog: Catalog, position: Int, column: Int) -> Value {
  item = catalog.items.get(position) else return :unknown
  item.values.get(column) else :unknown
}

// Whether going from one of an attribute's values to another is this change.
internal spec fn is_change(
  change: Change,
  attribute: Attribute,
  before: Value,
  after: Value,
) -> Bool {
  if change is :to(_, wanted) { return after is :label(label) and label == wanted }
  if change is :other_than(_, unwanted) { return after is :label(label) and label != unwanted }
  if change is :at_most(_, bound) { return after is :number(n) and n.units <= bound.units }
  if change is :at_least(_, bound) { return after is :number(n) and n.units >= bound.units }

  if attribute.kind is :number(scale) and before is :number(a) and after is :number(b) {
    least = max(scale.min_change.units, 1)
    return match change {
      :lower(_) => b.units <= a.units - least
      :higher(_) => b.units >= a.units + least
      :same(_) => (b.units - a.units).abs() < least
      else => (b.units - a.units).abs() >= least
    }
  }

  before is :label(a)
    and after is :label(b)
    and if a == b { change is :same(_) } else { change is :different(_) }
}

// Whether the item at `to` makes this change from the item at `from`.
internal spec fn makes(catalog: Catalog, change: Change, from: Int, to: Int) -> Bool {
  column = column_of(catalog, change) else return false
  before = value_at(catalog, from, column)
  after = value_at(catalog, to, column)
  is_change(change, catalog.attributes[column], before, after)
}

// Whether both items have a number in this column, and the second's is less.
internal spec fn went_down(from: Item, to: Item, column: Int) -> Bool {
  from.values.get(column) is some(:number(was))
    and to.values.get(column) is some(:number(now))
    and now < was
}

// Whether the item at `to` makes all of the changes from the item at `from`.
internal spec fn satisfies(catalog: Catalog, changes: [Change], from: Int, to: Int) -> Bool {
  every change in changes { makes(catalog, change, from, to) }
}

internal spec fn suits(catalog: Catalog, change: Change) -> Bool {
  column_of(catalog, change) is some(column) and match change {
    :lower(_) | :higher(_) => catalog.attributes[column].kind is :number(_)
    :at_most(_, _) | :at_least(_, _) => catalog.attributes[column].kind is :number(_)
    :to(_, _) | :other_than(_, _) => catalog.attributes[column].kind is :choice
    :same(_) | :different(_) => true
  }
}

// Whether there are changes, and each names an attribute of a kind that can change that way.
internal spec fn is_askable(catalog: Catalog, changes: [Change]) -> Bool {
  changes.size > 0 and every change in changes { suits(catalog, change) }
}

// Whether a request could have been made in this catalog, and its words say what and where.
internal spec fn is_request(catalog: Catalog, request: Request) -> Bool {
  request.from < catalog.items.size
    and is_askable(catalog, request.changes)
    and request.text
      == phrase(catalog, request.changes) + " (from " + catalog.items[request.from].id + ")"
}

// Whether no two requests have the same serial number, so that none are equal either.
internal spec fn are_distinct(requests: [Request]) -> Bool {
  every i, request in requests {
    every j in 0..i { requests[j].serial != request.serial }
  }
}

// Whether an item satisfies a request, measured from where that was made.
internal spec fn meets(catalog: Catalog, request: Request, position: Int) -> Bool {
  satisfies(catalog, request.changes, request.from, position)
}

// Whether an item satisfies all of the requests.
internal spec fn honors(catalog: Catalog, requests: [Request], position: Int) -> Bool {
  every request in requests { meets(catalog, request, position) }
}

// Whether the item at `to` is another item that satisfies a new request, made at `from`, and honors
// the earlier ones.
internal spec fn is_answer(
  catalog: Catalog,
  earlier: [Request],
  changes: [Change],
  from: Int,
  to: Int,
) -> Bool {
  0 <= to < catalog.items.size
    and to != from
    and satisfies(catalog, changes, from, to)
    and honors(catalog, earlier, to)
}

// Whether some other item satisfies a request, leaving the earlier ones aside.
internal spec fn has_answer(catalog: Catalog, changes: [Change], from: Int) -> Bool {
  any to in 0..catalog.items.size { is_answer(catalog, [], changes, from, to) }
}

// Whether these are just the other items that satisfy a new request, leaving the earlier ones
// aside.
internal spec fn are_candidates(catalog: Catalog, request: Request, positions: [Size]) -> Bool {
  every to: Size {
    positions.has(to) == is_answer(catalog, [], request.changes, request.from, to)
  }
}

internal spec fn are_in(catalog: Catalog, positions: [Size]) -> Bool {
  every position in positions { position < catalog.items.size }
}
