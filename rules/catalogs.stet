// What makes a catalog valid.
part of rules

// Whether an item has one value for each attribute, of that attribute's kind or else unknown.
internal spec fn fits(item: Item, attributes: [Attribute]) -> Bool {
  item.values.size == attributes.size and every column, attribute in attributes {
    match attribute.kind {
      :number(_) => item.values[column] is not :label(_)
      :choice => item.values[column] is not :number(_)
    }
  }
}

internal spec fn is_word_of(attribute: Attribute, word: Str) -> Bool {
  attribute.kind is :number(scale) and (word == scale.lower_word or word == scale.higher_word)
}

// Whether each name, and each word, has just one meaning.
internal spec fn are_unambiguous(attributes: [Attribute]) -> Bool {
  every i, attribute in attributes {
    every j in 0..i { attributes[j].name != attribute.name }
      and if attribute.kind is :number(scale) {
        scale.lower_word != scale.higher_word and every j in 0..i {
          not is_word_of(attributes[j], scale.lower_word)
            and not is_word_of(attributes[j], scale.higher_word)
        }
      }
  }
}
