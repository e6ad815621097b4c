// Finds the bargains, which are the plainly better items, and the gains that describe them best.
// No trade-off counts a bargain, since a trade-off has a loss.
import bitset { BitSet }
import ./mining { Feature }

// Returns the items that make at least two gains and no loss.
internal fn bargains_among(features: [Feature]) -> BitSet {
  var gained_once = BitSet.new(), gained_twice = BitSet.new(), lost = BitSet.new()
  for feature in features {
    match feature.appeal {
      :gain => {
        gained_twice.add_all(feature.makers_among(gained_once))
        gained_once.add_all(feature.makers)
      }
      :loss => lost.add_all(feature.makers)
      :neutral => {}
    }
  }

  gained_twice.remove_all(lost)
  gained_twice
}

// Returns the positions in `features` of the two or three gains with the highest score, which is
// their number times the bargains that make them all. A tie goes to a pair, and then to the one
// that's tried first. This returns none if no bargain makes two gains.
internal fn best_gains(features: [Feature], bargains: BitSet) -> List<Size>? {
  var best: List<Size>? = none, best_score = 0
  for first in 0..features.size {
    if features[first].appeal != :gain { continue }

    with_first = features[first].makers_among(bargains)
    for second in first + 1..features.size {
      if features[second].appeal != :gain or not with_first.has_any(features[second].makers) {
        continue
      }

      with_both = features[second].makers_among(with_first)
      count = with_both.count()
      is_better = if best is some(members) {
        (2 * count, members.size) > (best_score, 2)
      } else {
        true
      }

      if is_better {
        best = [first, second]
        best_score = 2 * count
      }

      for third in second + 1..features.size {
        // A third gain never adds a bargain.
        if 3 * count <= best_score { break }
        if features[third].appeal != :gain { continue }

        score = 3 * with_both.count_shared(features[third].makers)
        if score > best_score and with_both.has_any(features[third].makers) {
          best = [first, second, third]
          best_score = score
        }
      }
    }
  }

  best
}
