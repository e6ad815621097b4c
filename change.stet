// The ways that one item can differ from another, and which items differ in a given way.
part proofs/change

import ./attribute { Amount, Attribute, Value, rise }
import ./catalog { Catalog }
import ./rules { are_in, is_change, makes, satisfies }

// Each case names an attribute. `lower` and `higher` are for numbers. `to` is for a choice, and
// gives the label that's wanted, as in `:to("brand", "Acme")`.
//
// The last three are limits. `at_most` and `at_least` are for numbers, and are exact whatever the
// attribute's `min_change`. `other_than` is for a choice, and gives the label that isn't wanted.
pub type Change =
  | lower(Text)
  | higher(Text)
  | same(Text)
  | different(Text)
  | to(Text, Text)
  | at_most(Text, Amount)
  | at_least(Text, Amount)
  | other_than(Text, Text)

pub fn Change.attribute(self) -> Str {
  match self {
    :lower(name) | :higher(name) | :same(name) | :different(name) | :to(name, _) => name
    :at_most(name, _) | :at_least(name, _) | :other_than(name, _) => name
  }
}

// Whether this change is measured from the value of the item where it's asked for.
internal fn Change.is_relative(self) -> Bool {
  match self {
    :lower(_) | :higher(_) | :same(_) | :different(_) => true
    :to(_, _) | :at_most(_, _) | :at_least(_, _) | :other_than(_, _) => false
  }
}

// Whether going from one of an attribute's values to another makes this change. Nothing can be said
// of an unknown value, so it's neither the same as another nor different.
internal fn Change.is_made(self, attribute: Attribute, from: Value, to: Value) -> Bool {
  claim if attribute.can_hold(from) and attribute.can_hold(to) {
    result == is_change(self, attribute, from, to)
  }

  match self {
    :lower(_) => is_rise(attribute, to, from)
    :higher(_) => is_rise(attribute, from, to)
    :same(_) => from is not :unknown and to is not :unknown and not differ(attribute, from, to)
    :different(_) => differ(attribute, from, to)
    :to(_, wanted) => to is :label(label) and label == wanted
    :at_most(_, most) => to is :number(amount) and amount <= most
    :at_least(_, least) => to is :number(amount) and amount >= least
    :other_than(_, unwanted) => to is :label(label) and label != unwanted
  }
}

fn is_rise(attribute: Attribute, from: Value, to: Value) -> Bool {
  attribute.kind is :number(scale)
    and from is :number(low)
    and to is :number(high)
    and low < high
    and rise(low, high) >= scale.min_change.units
}

fn differ(attribute: Attribute, a: Value, b: Value) -> Bool {
  if a is :label(one) and b is :label(other) { return one != other }
  is_rise(attribute, a, b) or is_rise(attribute, b, a)
}

internal fn makes_in(catalog: Catalog, column: Size, change: Change, from: Size, to: Size) -> Bool {
  require column < catalog.attributes.size
  require from < catalog.items.size, to < catalog.items.size
  claim if catalog.column(change.attribute()) == column {
    result == makes(catalog, change, from, to)
  }

  change.is_made(catalog.attributes[column], catalog.value(from, column), catalog.value(to, column))
}

// Returns the candidates that make every one of the changes from the item at `from`.
internal fn narrow(
  catalog: Catalog,
  candidates: [Size],
  changes: [Change],
  from: Size,
) -> List<Size> {
  proved require from < catalog.items.size and are_in(catalog, candidates)
  claim result == candidates.filter(to => satisfies(catalog, changes, from, to))

  var left = copy candidates
  for at, change in changes {
    invariant left == candidates.filter(to => satisfies(catalog, changes[..at], from, to))

    column = catalog.column(change.attribute()) else return []
    spec before = left
    prove column < catalog.attributes.size and are_in(catalog, before)
    left.retain(to => makes_in(catalog, column, change, from, to))
    prove left == before.filter(to => makes(catalog, change, from, to))
    proof one_more_change(catalog, candidates, changes[..at], change, from)
  }

  left
}
