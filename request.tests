fn message(error: RequestError) -> Text { "{error}" }

test message {
  :no_changes                 => "a request needs at least one change"
  :unknown_item("Nope")       => `no item has the id "Nope"`
  :unknown_word("shinier")    => `"shinier" isn't one of the catalog's words`
  :unknown_attribute("color") => `no attribute is named "color"`
  :not_a_number("brand")      => "brand isn't a number, so it can't be lower or higher"
  :not_a_choice("price")      => "price isn't a choice, so it has no labels"
  :not_standing("cheaper")    => `"cheaper" isn't a request that stands`
}
