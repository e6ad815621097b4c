// Finds the bargains, which are the plainly better items, and the gains that describe them best.
// No trade-off counts a bargain, since a trade-off has a loss.
import bitset { BitSet }
import ./mining { Feature, all_made }

internal spec fn is_bargain(features: [Feature], item: Int) -> Bool {
  makes_two_gains(features, item)
    and every feature in features { not (feature.appeal == :loss and feature.makers.has(item)) }
}

spec fn makes_two_gains(features: [Feature], item: Int) -> Bool {
  any second, feature in features {
    is_gain_for(feature, item) and any first in 0..second { is_gain_for(features[first], item) }
  }
}

spec fn is_gain_for(feature: Feature, item: Int) -> Bool {
  feature.appeal == :gain and feature.makers.has(item)
}

internal spec fn has_bargain(features: [Feature]) -> Bool {
  any item: Int { is_bargain(features, item) }
}

internal spec fn counts_bargain(features: [Feature], members: [Size]) -> Bool {
  any item: Int {
    is_bargain(features, item) and all_made(features, members, item)
  }
}

// Whether these are two or three gains that one of the items makes in full.
spec fn are_gains_for(features: [Feature], members: [Size], items: BitSet) -> Bool {
  2 <= members.size <= 3
    and every member in members { member < features.size and features[member].appeal == :gain }
    and any item: Int { items.has(item) and all_made(features, members, item) }
}

// Returns the items that make at least two gains and no loss.
internal fn bargains_among(features: [Feature]) -> BitSet {
  claim every item: Int { result.has(item) == is_bargain(features, item) }

  var gained_once = BitSet.new(), gained_twice = BitSet.new(), lost = BitSet.new()
  for at, feature in features {
    invariant every item: Int {
      gained_once.has(item) == any i in 0..at { is_gain_for(features[i], item) }
    }

    invariant every item: Int {
      gained_twice.has(item) == makes_two_gains(features[..at], item)
    }

    invariant every item: Int {
      lost.has(item)
        == any i in 0..at { features[i].appeal == :loss and features[i].makers.has(item) }
    }

    match feature.appeal {
      :gain => {
        gained_twice.add_all(feature.makers_among(gained_once))
        gained_once.add_all(feature.makers)
      }
      :loss => lost.add_all(feature.makers)
      :neutral => {}
    }
  }

  gained_twice.remove_all(lost)
  gained_twice
}

// Returns the positions in `features` of the two or three gains with the highest score, which is
// their number times the bargains that make them all. A tie goes to a pair, and then to the one
// that's tried first. This returns none if no bargain makes two gains.
internal fn best_gains(features: [Feature], bargains: BitSet) -> List<Size>? {
  claim if result is some(members) { are_gains_for(features, members, bargains) }
  claim every item: Int {
    if bargains.has(item) and makes_two_gains(features, item) { result is not none }
  }

  var best: List<Size>? = none, best_score = 0
  for first in 0..features.size {
    invariant if best is none {
      every earlier in 0..first {
        every later in earlier + 1..features.size {
          every item: Int {
            not (bargains.has(item)
              and is_gain_for(features[earlier], item)
              and is_gain_for(features[later], item))
          }
        }
      }
    }

    if features[first].appeal != :gain { continue }

    with_first = features[first].makers_among(bargains)
    for second in first + 1..features.size {
      if features[second].appeal != :gain or not with_first.has_any(features[second].makers) {
        continue
      }

      with_both = features[second].makers_among(with_first)
      count = with_both.count()
      is_better = if best is some(members) {
        (2 * count, members.size) > (best_score, 2)
      } else {
        true
      }

      if is_better {
        best = [first, second]
        best_score = 2 * count
      }

      for third in second + 1..features.size {
        // A third gain never adds a bargain.
        if 3 * count <= best_score { break }
        if features[third].appeal != :gain { continue }

        score = 3 * with_both.count_shared(features[third].makers)
        if score > best_score and with_both.has_any(features[third].makers) {
          best = [first, second, third]
          best_score = score
        }
      }
    }
  }

  best
}
