// What the claims mean by "satisfies". None of this is compiled, and it's kept apart from the code
// that it checks, so that one slip can't change both.
import ./attribute { Attribute, Value }
import ./catalog { Catalog }
import ./change { Change }

// Whether the item at `to` makes all of the changes from the item at `from`.
internal spec fn satisfies(catalog: Catalog, changes: [Change], from: Int, to: Int) -> Bool {
  every change in changes { makes(catalog, change, from, to) }
}

internal spec fn makes(catalog: Catalog, change: Change, from: Int, to: Int) -> Bool {
  name = match change {
    :lower(n) | :higher(n) | :same(n) | :different(n) | :to(n, _) => n
  }

  column = catalog.attributes.find_where(attribute => attribute.name == name) else return false
  before = value_at(catalog, from, column)
  after = value_at(catalog, to, column)
  is_change(change, catalog.attributes[column], before, after)
}

spec fn value_at(catalog: Catalog, position: Int, column: Int) -> Value {
  item = catalog.items.get(position) else return :unknown
  item.values.get(column) else :unknown
}

internal spec fn is_change(
  change: Change,
  attribute: Attribute,
  before: Value,
  after: Value,
) -> Bool {
  if change is :to(_, wanted) { return after is :label(label) and label == wanted }

  if attribute.kind is :number(scale) and before is :number(a) and after is :number(b) {
    least = max(scale.min_change.units, 1)
    return match change {
      :lower(_) => b.units <= a.units - least
      :higher(_) => b.units >= a.units + least
      :same(_) => (b.units - a.units).abs() < least
      else => (b.units - a.units).abs() >= least
    }
  }

  before is :label(a)
    and after is :label(b)
    and if a == b { change is :same(_) } else { change is :different(_) }
}

// Filtering by some changes and then by one more is filtering by them all.
internal proof fn one_more_change(
  catalog: Catalog,
  xs: [Size],
  done: [Change],
  change: Change,
  from: Int,
) {
  claim xs
      .filter(to => satisfies(catalog, done, from, to))
      .filter(to => makes(catalog, change, from, to))
    == xs.filter(to => satisfies(catalog, done + [change], from, to))
}
