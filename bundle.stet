// Changes and bundles of them, with the items that make each, as the searches for offers see them.
import bitset { BitSet }
import ./wording { Appeal }

// A buyer can take in "cheaper and smaller but slower" at a glance, and not much more.
internal const max_bundle_size = 3

// How many more features a bundle may take.
internal type Room = Int where 0 <= it < max_bundle_size

// A change, and the items that make it.
internal data Feature { appeal: Appeal, makers: BitSet }

internal fn Feature.makers_among(self, items: BitSet) -> BitSet {
  claim every item: Int { result.has(item) == (items.has(item) and @makers.has(item)) }

  var shared = copy items
  shared.retain_all(@makers)
  shared
}

// `members` are positions in the list of features, and `makers` are the items that make all of
// them.
internal data Bundle { members: List<Size>, makers: BitSet }

// Whether these are two or three features, not all losses, that some item makes in full.
internal spec fn is_bundle(features: [Feature], members: [Size]) -> Bool {
  2 <= members.size <= 3
    and any item: Int { all_made(features, members, item) }
    and (has_appeal(features, members, :gain) or has_appeal(features, members, :neutral))
}

internal spec fn Bundle.is_of(self, features: [Feature]) -> Bool {
  is_bundle(features, @members) and every item: Int {
    if @makers.has(item) { all_made(features, @members, item) }
  }
}

internal spec fn all_made(features: [Feature], members: [Size], item: Int) -> Bool {
  every member in members { member < features.size and features[member].makers.has(item) }
}

internal spec fn has_appeal(features: [Feature], members: [Size], appeal: Appeal) -> Bool {
  any member in members { member < features.size and features[member].appeal == appeal }
}
