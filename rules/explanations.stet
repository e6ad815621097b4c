// What an explanation has to say.
part of rules

// Whether some other item makes this change.
internal spec fn is_possible(catalog: Catalog, change: Change, from: Int) -> Bool {
  any to in 0..catalog.items.size { to != from and makes(catalog, change, from, to) }
}

spec fn is_first_unmet(catalog: Catalog, changes: [Change], from: Int, change: Change) -> Bool {
  any at in 0..changes.size {
    changes[at] == change
      and not is_possible(catalog, change, from)
      and every earlier in 0..at { is_possible(catalog, changes[earlier], from) }
  }
}

// Whether this change is measured from a value that the item doesn't have.
spec fn lacks_value(catalog: Catalog, change: Change, from: Int) -> Bool {
  change is :lower(_) | :higher(_) | :same(_) | :different(_)
    and column_of(catalog, change) is some(column)
    and value_at(catalog, from, column) is :unknown
}

// Whether another item satisfies an earlier request along with a new one. A buyer is never told
// that they have to give up such a request.
spec fn could_be_kept(catalog: Catalog, request: Request, changes: [Change], from: Int) -> Bool {
  any to in 0..catalog.items.size {
    is_answer(catalog, [], changes, from, to) and meets(catalog, request, to)
  }
}

// Whether the words say the same as the reason. For a request that no item satisfies, that has
// to name the first change that none makes, or else say that there's no such change.
internal spec fn explains(
  catalog: Catalog,
  changes: [Change],
  from: Size,
  why: Explanation,
) -> Bool {
  match why.reason {
    :already_fits => {
      only = "only " + catalog.items[from].id + ` fits "` + phrase(catalog, changes) + `"`
      if has_answer(catalog, changes, from) {
        why.text == only + " along with the earlier requests"
      } else {
        why.text == only
      }
    }
    :firm_and_met => {
      why.text == catalog.items[from].id + ` already fits "` + phrase(catalog, changes) + `"`
    }
    :firm_in_the_way(firm) => {
      start = `no other item fits "` + phrase(catalog, changes) + `" `
      names = in_a_row(firm.map(request => `"` + request.text + `"`))
      if any request in firm { could_be_kept(catalog, request, changes, from) } {
        why.text
          == start + "along with all the firm requests, and one way out is to give up " + names
      } else {
        why.text == start + "without giving up " + names
      }
    }
    :not_together => {
      every change in changes { is_possible(catalog, change, from) }
        and why.text == `no other item fits all of "` + phrase(catalog, changes) + `" at once`
    }
    :no_item(change) => {
      is_first_unmet(catalog, changes, from, change)
        and not lacks_value(catalog, change, from)
        and why.text == `no other item fits "` + phrase(catalog, [change]) + `"`
    }
    :unknown_value(change) => {
      is_first_unmet(catalog, changes, from, change)
        and lacks_value(catalog, change, from)
        and why.text
          == catalog.items[from].id + " has no known " + name_in(change) + " to compare with"
    }
  }
}
