// What the claims mean by the words that a buyer reads. Like rules.stet, none of this is compiled.
import ./catalog { Catalog }
import ./change { Change }
import ./rules { column_of, is_loss }

// The words for some changes, as in "cheaper and smaller but slower, with brand Acme".
internal spec fn phrase(catalog: Catalog, changes: [Change]) -> [u8] {
  wanted = words_in(catalog, changes, :wanted)
  losses = words_in(catalog, changes, :losses)
  details = words_in(catalog, changes, :details)
  but: [u8] = if wanted.is_empty() or losses.is_empty() { "" } else { " but " }
  comparison = in_a_row(wanted) + but + in_a_row(losses)
  comma: [u8] = if comparison.is_empty() or details.is_empty() { "" } else { ", with " }
  comparison + comma + in_a_row(details)
}

internal spec type Clause = wanted | losses | details

internal spec fn words_in(catalog: Catalog, changes: [Change], clause: Clause) -> [[u8]] {
  change = changes.last() else return []
  earlier = words_in(catalog, changes[..changes.size - 1], clause)
  if clause_of(catalog, change) == clause { earlier + [word_of(catalog, change)] } else { earlier }
}

spec fn clause_of(catalog: Catalog, change: Change) -> Clause {
  if change is not :lower(_) | :higher(_) { return :details }
  if is_loss(catalog, change) { :losses } else { :wanted }
}

internal spec fn word_of(catalog: Catalog, change: Change) -> [u8] {
  column = column_of(catalog, change) else return ""
  match (change, catalog.attributes[column].kind) {
    (:lower(_), :number(scale)) => scale.lower_word
    (:higher(_), :number(scale)) => scale.higher_word
    (:same(name), _) => "same " + name
    (:different(name), _) => "different " + name
    (:to(name, label), _) => name + " " + label
    (:at_most(name, most), _) => name + " at most " + most.text().without_trailing_zeros()
    (:at_least(name, least), _) => name + " at least " + least.text().without_trailing_zeros()
    (:other_than(name, label), _) => name + " not " + label
    else => ""
  }
}

// As in "a, b and c".
internal spec fn in_a_row(words: [[u8]]) -> [u8] {
  last = words.last() else return ""
  if words.size == 1 { last } else { words[..words.size - 1].join(", ") + " and " + last }
}
