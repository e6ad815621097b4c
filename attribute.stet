// How a catalog's owner describes an attribute, and the values that items have for it.

// Amounts are exact, so that 0.3 is a full 0.1 more than 0.2.
pub type Amount = Decimal(6)
pub type Margin = Amount where it >= 0
pub type Weight = Amount where it >= 0

pub type Value = number(Amount) | label(Text) | unknown

Value is Shown {
  fn text(self) -> Text {
    match self {
      :number(amount) => amount.text().without_trailing_zeros()
      :label(label) => label
      :unknown => "unknown"
    }
  }
}

// An item has one value for each of the catalog's attributes, in the same order.
pub data Item { id: Text, values: List<Value> }

// Which way a buyer would like a number to go, all else being equal.
pub type Better = lower | higher | neither

pub data Scale {
  lower_word: Text,
  higher_word: Text,
  better: Better,
  // The least difference that counts as a change. At 0, any difference does.
  min_change: Margin,
}

pub type Kind = number(Scale) | choice

// The weight says how much a difference in this attribute makes two items unlike.
pub data Attribute { name: Text, kind: Kind, weight: Weight }

// Describes an attribute whose values are numbers, with the words for less and for more of it, as
// in `Attribute.number("price", "cheaper", "pricier", better: :lower)`.
pub fn Attribute.number(
  name: Str,
  lower_word: Str,
  higher_word: Str,
  better: Better = :neither,
  min_change: Margin = 0,
  weight: Weight = 1,
) -> Attribute {
  claim result.name == name and result.weight == weight
  claim result.kind is :number(scale)
    and scale.lower_word == lower_word
    and scale.higher_word == higher_word
    and scale.better == better
    and scale.min_change == min_change

  Attribute { name, kind: :number(Scale { lower_word, higher_word, better, min_change }), weight }
}

// Describes an attribute whose values are labels in no order, such as a brand.
pub fn Attribute.choice(name: Str, weight: Weight = 1) -> Attribute {
  claim result.name == name and result.kind is :choice and result.weight == weight

  Attribute { name, kind: :choice, weight }
}

internal fn Attribute.can_hold(self, value: Value) -> Bool {
  match value {
    :number(_) => @kind is :number(_)
    :label(_) => @kind is :choice
    :unknown => true
  }
}

// Returns how far `to` is above `from`, in an Amount's smallest units. That may not fit in an Int.
internal fn rise(from: Amount, to: Amount) -> i128 { i128(to.units) - from.units }
