// Finds the plainly better items, which make at least two gains and no loss, and the gains that
// describe them best. No trade-off counts such an item, since a trade-off has a loss.
import bitset { BitSet }
import ./bundle { Bundle, Feature, all_made }

// This is the rules' `is_plainly_better`, going by the features alone.
internal spec fn is_plainly_better_by(features: [Feature], item: Int) -> Bool {
  makes_two_gains(features, item)
    and every feature in features { not (feature.appeal == :loss and feature.makers.has(item)) }
}

spec fn makes_two_gains(features: [Feature], item: Int) -> Bool {
  any second, feature in features {
    is_gain_for(feature, item) and any first in 0..second { is_gain_for(features[first], item) }
  }
}

spec fn is_gain_for(feature: Feature, item: Int) -> Bool {
  feature.appeal == :gain and feature.makers.has(item)
}

// Whether a plainly better item makes all of these features, of which there may be none.
internal spec fn describes_plainly_better(features: [Feature], members: [Size]) -> Bool {
  any item: Int {
    is_plainly_better_by(features, item) and all_made(features, members, item)
  }
}

// Whether these are two or three gains that one of the items makes in full.
spec fn are_gains_for(features: [Feature], members: [Size], items: BitSet) -> Bool {
  2 <= members.size <= 3
    and every member in members { member < features.size and features[member].appeal == :gain }
    and any item: Int { items.has(item) and all_made(features, members, item) }
}

// Returns a bundle of just gains, if some items are plainly better and the first bundle has none.
internal fn bundle_for_plainly_better(features: [Feature], first: Bundle) -> Bundle? {
  proved require first.is_of(features)
  claim if result is some(bundle) {
    bundle.is_of(features) and describes_plainly_better(features, bundle.members)
  } else {
    not describes_plainly_better(features, []) or describes_plainly_better(features, first.members)
  }

  items = plainly_better_items(features)
  if items.is_empty() or first.makers.has_any(items) { return none }

  members = best_gains(features, items) else panic("each of those makes two gains")
  var makers = copy features[members[0]].makers
  for member in members { makers.retain_all(features[member].makers) }

  Bundle { members, makers }
}

// Returns the items that make at least two gains and no loss.
fn plainly_better_items(features: [Feature]) -> BitSet {
  claim every item: Int { result.has(item) == is_plainly_better_by(features, item) }

  var gained_once = BitSet.new(), gained_twice = BitSet.new(), lost = BitSet.new()
  for at, feature in features {
    invariant every item: Int {
      gained_once.has(item) == any i in 0..at { is_gain_for(features[i], item) }
    }

    invariant every item: Int {
      gained_twice.has(item) == makes_two_gains(features[..at], item)
    }

    invariant every item: Int {
      lost.has(item)
        == any i in 0..at { features[i].appeal == :loss and features[i].makers.has(item) }
    }

    match feature.appeal {
      :gain => {
        gained_twice.add_all(feature.makers_among(gained_once))
        gained_once.add_all(feature.makers)
      }
      :loss => lost.add_all(feature.makers)
      :neutral => {}
    }
  }

  gained_twice.remove_all(lost)
  gained_twice
}

// Returns the positions in `features` of the two or three gains with the highest score, which is
// their number times how many of the items make them all. A tie goes to a pair, and then to the one
// that's tried first. This returns none if none of the items makes two gains.
fn best_gains(features: [Feature], items: BitSet) -> List<Size>? {
  claim if result is some(members) { are_gains_for(features, members, items) }
  claim every item: Int {
    if items.has(item) and makes_two_gains(features, item) { result is not none }
  }

  var best: List<Size>? = none, best_score = 0
  for first in 0..features.size {
    invariant if best is none {
      every earlier in 0..first {
        every later in earlier + 1..features.size {
          every item: Int {
            not (items.has(item)
              and is_gain_for(features[earlier], item)
              and is_gain_for(features[later], item))
          }
        }
      }
    }

    if features[first].appeal != :gain { continue }

    with_first = features[first].makers_among(items)
    for second in first + 1..features.size {
      if features[second].appeal != :gain or not with_first.has_any(features[second].makers) {
        continue
      }

      with_both = features[second].makers_among(with_first)
      count = with_both.count()
      is_better = if best is some(members) {
        (2 * count, members.size) > (best_score, 2)
      } else {
        true
      }

      if is_better {
        best = [first, second]
        best_score = 2 * count
      }

      for third in second + 1..features.size {
        // A third gain never adds an item.
        if 3 * count <= best_score { break }
        if features[third].appeal != :gain { continue }

        score = 3 * with_both.count_shared(features[third].makers)
        if score > best_score and with_both.has_any(features[third].makers) {
          best = [first, second, third]
          best_score = score
        }
      }
    }
  }

  best
}
