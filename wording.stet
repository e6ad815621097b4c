// Turns changes into a buyer's words, and words into changes.
import ./attribute { Attribute, Scale }
import ./catalog { Catalog }
import ./change { Change }
import ./phrases { in_a_row, phrase, word_of, words_in }
import ./rules { is_gain, is_loss, suits }

// How a buyer would feel about a change, going by its attribute's `better`.
internal type Appeal = gain | loss | neutral

internal fn appeal(catalog: Catalog, change: Change) -> Appeal {
  claim (result == :gain) == is_gain(catalog, change)
  claim (result == :loss) == is_loss(catalog, change)

  match (change, scale_of(catalog, change)?.better else :neither) {
    (:lower(_), :lower) | (:higher(_), :higher) => :gain
    (:lower(_), :higher) | (:higher(_), :lower) => :loss
    else => :neutral
  }
}

fn scale_of(catalog: Catalog, change: Change) -> read Scale? {
  column = try catalog.column(change.attribute())
  if catalog.attributes[column].kind is :number(scale) { scale } else { none }
}

// Words a bundle with its losses after the other comparatives, and any changes that have no such
// word at the end, as in "cheaper and smaller but slower, with brand Acme".
internal fn describe(catalog: Catalog, changes: [Change]) -> Text {
  proved require every change in changes { suits(catalog, change) }
  claim result == phrase(catalog, changes)

  var wanted = List<Text>(), losses = List<Text>(), details = List<Text>()
  for at, change in changes {
    invariant wanted == words_in(catalog, changes[..at], :wanted)
    invariant losses == words_in(catalog, changes[..at], :losses)
    invariant details == words_in(catalog, changes[..at], :details)

    word = word_for(catalog, change)
    if appeal(catalog, change) == :loss {
      losses.push(word)
    } else if change is :lower(_) | :higher(_) {
      wanted.push(word)
    } else {
      details.push(word)
    }
  }

  comparison = [wanted, losses].filter_map(words => listed(words)).join(" but ")
  detail = listed(details) else return comparison
  if comparison.is_empty() { detail } else { "{comparison}, with {detail}" }
}

fn word_for(catalog: Catalog, change: Change) -> Text {
  proved require suits(catalog, change)
  claim result == word_of(catalog, change)

  match change {
    :lower(_) => scale_of(catalog, change)?.lower_word else panic("only a number is lowered")
    :higher(_) => scale_of(catalog, change)?.higher_word else panic("only a number is raised")
    :same(name) => "same {name}"
    :different(name) => "different {name}"
    :to(name, label) => "{name} {label}"
    :at_most(name, most) => "{name} at most {most.text().without_trailing_zeros()}"
    :at_least(name, least) => "{name} at least {least.text().without_trailing_zeros()}"
    :other_than(name, label) => "{name} not {label}"
  }
}

internal fn listed(words: [Text]) -> Text? {
  claim if result is some(text) {
    words.size > 0 and text == in_a_row(words)
  } else {
    words.is_empty()
  }

  last = try words.last()
  if words.size == 1 { last } else { "{words[..words.size - 1].join(", ")} and {last}" }
}

// Returns the change that one of the attributes' own words stands for.
internal fn change_for(attributes: [Attribute], word: Str) -> Change? {
  for attribute in attributes {
    :number(scale) = attribute.kind else continue
    if word == scale.lower_word { return :lower(attribute.name) }
    if word == scale.higher_word { return :higher(attribute.name) }
  }

  none
}
