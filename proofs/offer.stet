// Why what the miner finds among features holds of the catalog's items.
part of offer

// Two moves in numbers that one remaining item makes are a pair that the miner sees.
proof fn pair_is_seen(
  catalog: Catalog,
  parts: [Part],
  features: [Feature],
  remaining: [Size],
  from: Size,
  index: Int,
  one: Change,
  other: Change,
) {
  require are_features(features, catalog, parts, remaining, from)
  require has_every_number(catalog.attributes, parts)
  require 0 <= index < remaining.size and satisfies(catalog, [one, other], from, remaining[index])

  spec are_moves =
    one != other and one is :lower(_) | :higher(_) and other is :lower(_) | :higher(_)
  claim if are_moves and is_gain(catalog, one) and is_loss(catalog, other) {
    has_pair(features, :trade_off)
  }

  claim if are_moves and not is_loss(catalog, one) {
    has_pair(features, :trade_off) or has_pair(features, :fallback)
  }

  if not are_moves { return }
  a = parts.find_where(part => part.change == one) else return
  b = parts.find_where(part => part.change == other) else return
  first = min(a, b)
  second = max(a, b)

  // The item itself makes the pair. Without this step, the prover only sometimes finds it.
  prove all_made(features, [first, second], index)
  if tier_of(features, [first, second]) is some(tier) {
    prove is_pair(features, first, second, tier)
  }
}

// An item is plainly better by its features exactly when it is by the rules.
proof fn plainly_better_is_seen(
  catalog: Catalog,
  parts: [Part],
  features: [Feature],
  remaining: [Size],
  from: Size,
  index: Int,
) {
  require are_features(features, catalog, parts, remaining, from)
  require has_every_number(catalog.attributes, parts) and has_no_repeat(parts)
  require 0 <= index < remaining.size
  claim is_plainly_better_by(features, index) == is_plainly_better(catalog, from, remaining[index])

  prove every change: Change {
    if is_gain(catalog, change) or is_loss(catalog, change) {
      any part in parts { part.change == change }
    }
  }
}
