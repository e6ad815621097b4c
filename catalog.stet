// A catalog: its attributes, and items that are known to fit them.
import ./attribute { Attribute, Item, Value }
import ./ruler { Ruler }
import ./rules { are_unambiguous, fits, is_word_of }
import ./similarity { is_as_close, is_mean_gap }

// A catalog never changes, and its copies share their items.
pub type Catalog {
  pub readonly attributes: List<Attribute>,
  pub readonly items: Frozen<List<Item>>,
  positions: Frozen<Map<Text, Size>>,
  ruler: Ruler,
}
  claim are_unambiguous(@attributes)
  claim every item in @items { fits(item, @attributes) }
  claim @ruler.is_for(@attributes, @items)
  claim every position, item in @items { @positions.value.get(item.id) == position }
  claim every id, position in @positions.value {
    position < @items.size and @items[position].id == id
  }

pub type CatalogError =
  | repeated_attribute(Text)
  | repeated_word(Text)
  | repeated_item(Text)
  | wrong_value_count(Text)
  | wrong_kind(item: Text, attribute: Text)

CatalogError is Shown {
  fn text(self) -> Text {
    match self {
      :repeated_attribute(name) => "two attributes are named \"{name}\""
      :repeated_word(word) => "\"{word}\" is the word for two different changes"
      :repeated_item(id) => "two items have the id \"{id}\""
      :wrong_value_count(id) => "\"{id}\" doesn't have exactly one value for each attribute"
      :wrong_kind(id, name) => "\"{id}\" has the wrong kind of value for {name}"
    }
  }
}

pub fn Catalog.new(take attributes: List<Attribute>, take items: List<Item>) -> Catalog
    fails CatalogError {
  claim terminates
  claim if succeeds {
    identical(result.attributes, old attributes) and identical(result.items.value, old items)
  }

  claim succeeds
    == (are_unambiguous(old attributes)
      and every item in old items { fits(item, old attributes) }
      and every i, item in old items {
        every j in 0..i { (old items)[j].id != item.id }
      })

  check_names(attributes)

  var positions = Map<Text, Size>()
  for position, item in items {
    prove if positions.get(item.id) is some(first) {
      first < position and items[first].id == item.id
    }

    if positions.has(item.id) { fail CatalogError.repeated_item(item.id) }
    check_values(item, attributes)
    positions[item.id] = position
  }

  ruler = Ruler.new(attributes, items)
  Catalog { attributes, items: Frozen.of(items), positions: Frozen.of(positions), ruler }
}

// A repeated name or word would leave a request, or the wording of an offer, with two meanings.
fn check_names(attributes: [Attribute]) {
  claim succeeds == are_unambiguous(attributes)

  var names = Set<Text>(), words = Set<Text>()
  for at, attribute in attributes {
    invariant are_unambiguous(attributes[..at])
    invariant every name: Text {
      names.has(name) == any i in 0..at { attributes[i].name == name }
    }

    invariant every word: Text {
      words.has(word) == any i in 0..at { is_word_of(attributes[i], word) }
    }

    if not names.add(attribute.name) { fail CatalogError.repeated_attribute(attribute.name) }
    if attribute.kind is :number(scale) {
      for word in [scale.lower_word, scale.higher_word] {
        if not words.add(word) { fail CatalogError.repeated_word(word) }
      }
    }
  }
}

fn check_values(item: Item, attributes: [Attribute]) {
  claim succeeds == fits(item, attributes)

  if item.values.size != attributes.size { fail CatalogError.wrong_value_count(item.id) }
  for column, attribute in attributes {
    if not attribute.can_hold(item.values[column]) {
      fail CatalogError.wrong_kind(item.id, attribute.name)
    }
  }
}

// Returns where an item was in the list that the catalog was made from.
pub fn Catalog.position(self, id: Str) -> Size? {
  claim if result is some(position) { position < @items.size and @items[position].id == id }
  claim every position, item in @items {
    if item.id == id { result == position }
  }

  try @positions.value.get(id)
}

// How unlike the items at two positions are, from 0 to a trillion. Both have to be in the catalog.
pub fn Catalog.distance(self, a: Size, b: Size) -> Int {
  require a < @items.size, b < @items.size
  claim is_mean_gap(result, @attributes, @items, @items[a], @items[b])

  proof @ruler.measures(@attributes, @items, a, b)
  @ruler.distance(@items[a], @items[b])
}

// An item that's at least as close in every attribute is never farther, whatever the weights and
// the rounding.
pub proof fn closer_is_never_farther(catalog: Catalog, from: Size, near: Size, far: Size) {
  spec items = catalog.items.value

  require from < items.size, near < items.size, far < items.size
  require every column in 0..catalog.attributes.size {
    is_as_close(items[from].values[column], items[near].values[column], items[far].values[column])
  }

  claim catalog.distance(from, near) <= catalog.distance(from, far)

  catalog.ruler.measures(catalog.attributes, items, from, near)
  catalog.ruler.measures(catalog.attributes, items, from, far)
  catalog.ruler.keeps_order(catalog.attributes, items, items[from], items[near], items[far])
}

// Returns where an attribute's value is among each item's values.
pub fn Catalog.column(self, name: Str) -> Size? {
  claim if result is some(column) { column < @attributes.size }

  @attributes.find_where(attribute => attribute.name == name)
}

internal fn Catalog.value(self, position: Size, column: Size) -> read Value {
  require position < @items.size, column < @attributes.size

  @items[position].values[column]
}
