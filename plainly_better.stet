// Finds the plainly better items, which make at least two gains and no loss, and the gains that
// describe them best. No trade-off counts such an item, since a trade-off has a loss.
import bitset { BitSet }
import ./bundle { Bundle, Feature, Room, all_made, max_bundle_size }

// This is the rules' `is_plainly_better`, going by the features alone.
internal spec fn is_plainly_better_by(features: [Feature], item: Int) -> Bool {
  makes_two_gains(features, item)
    and every feature in features { not (feature.appeal == :loss and feature.makers.has(item)) }
}

spec fn makes_two_gains(features: [Feature], item: Int) -> Bool {
  any second, feature in features {
    is_gain_for(feature, item) and any first in 0..second { is_gain_for(features[first], item) }
  }
}

spec fn is_gain_for(feature: Feature, item: Int) -> Bool {
  feature.appeal == :gain and feature.makers.has(item)
}

// Whether a plainly better item makes all of these features, of which there may be none.
internal spec fn describes_plainly_better(features: [Feature], members: [Size]) -> Bool {
  any item: Int {
    is_plainly_better_by(features, item) and all_made(features, members, item)
  }
}

// Whether these are two or three gains that one of the items makes in full.
spec fn are_gains_for(features: [Feature], members: [Size], items: BitSet) -> Bool {
  2 <= members.size <= 3
    and every member in members { member < features.size and features[member].appeal == :gain }
    and any item: Int { items.has(item) and all_made(features, members, item) }
}

// Returns a bundle of just gains, if some items are plainly better and the first bundle has none.
internal fn bundle_for_plainly_better(features: [Feature], first: Bundle) -> Bundle? {
  proved require first.is_of(features)
  claim if result is some(bundle) {
    bundle.is_of(features) and describes_plainly_better(features, bundle.members)
  } else {
    not describes_plainly_better(features, []) or describes_plainly_better(features, first.members)
  }

  items = plainly_better_items(features)
  if items.is_empty() or first.makers.has_any(items) { return none }

  members = best_gains(features, items) else panic("each of those makes two gains")
  var makers = copy features[members[0]].makers
  for member in members { makers.retain_all(features[member].makers) }

  Bundle { members, makers }
}

// Returns the items that make at least two gains and no loss.
fn plainly_better_items(features: [Feature]) -> BitSet {
  claim every item: Int { result.has(item) == is_plainly_better_by(features, item) }

  var gained_once = BitSet.new(), gained_twice = BitSet.new(), lost = BitSet.new()
  for at, feature in features {
    invariant every item: Int {
      gained_once.has(item) == any i in 0..at { is_gain_for(features[i], item) }
    }

    invariant every item: Int {
      gained_twice.has(item) == makes_two_gains(features[..at], item)
    }

    invariant every item: Int {
      lost.has(item)
        == any i in 0..at { features[i].appeal == :loss and features[i].makers.has(item) }
    }

    match feature.appeal {
      :gain => {
        gained_twice.add_all(feature.makers_among(gained_once))
        gained_once.add_all(feature.makers)
      }
      :loss => lost.add_all(feature.makers)
      :neutral => {}
    }
  }

  gained_twice.remove_all(lost)
  gained_twice
}

// Returns the positions in `features` of the bundle of gains that ranks highest among these items,
// and of those that tie, the one with the earliest gains. This returns none if no item makes two.
fn best_gains(features: [Feature], items: BitSet) -> List<Size>? {
  claim if result is some(members) { are_gains_for(features, members, items) }
  claim every item: Int {
    if items.has(item) and makes_two_gains(features, item) { result is not none }
  }

  var search = GainSearch { features, items }
  for first, feature in features {
    invariant identical(search.features, features) and identical(search.items, items)
    invariant if search.best is none {
      every earlier in 0..first {
        every later in earlier + 1..features.size {
          every item: Int {
            not (items.has(item)
              and is_gain_for(features[earlier], item)
              and is_gain_for(features[later], item))
          }
        }
      }
    }

    if feature.appeal != :gain { continue }

    search.members = [first]
    search.extend(feature.makers_among(items), max_bundle_size - 1)
  }

  search.best?.members
}

type BundleSize = Int where 0 <= it <= max_bundle_size
type Rank = (Int, Int)

// A bundle's score is its number of gains times how many of the items make them all. The higher
// score wins, and a tie goes to fewer gains.
fn rank_of(size: BundleSize, count: Size) -> Rank { (size * count, -size) }

type RankedGains { members: List<Size>, rank: Rank }

// A depth-first search, which tries bundles in the order of their gains.
type GainSearch {
  features: [Feature],
  items: read BitSet,
  members: List<Size> = [],
  best: RankedGains? = none,
}
  claim every member in @members {
    member < @features.size and @features[member].appeal == :gain
  }
  claim if @best is some(best) { are_gains_for(@features, best.members, @items) }

// A bundle that only ties with the best comes later, so it loses.
fn GainSearch.would_win(self, rank: Rank) -> Bool {
  if @best is some(best) { rank > best.rank } else { true }
}

// Tries each way to add later gains to the bundle. `makers` are the items that make it so far.
fn GainSearch.extend(edit self, makers: BitSet, room: Room) {
  require room > 0
  proved require @members.size + room == max_bundle_size
  proved require every item: Int {
    if makers.has(item) { @items.has(item) and all_made(@features, @members, item) }
  }

  decreases room
  claim @members == old @members
  claim if old @best is not none { @best is not none }
  claim if @best is none {
    every later in @members[@members.size - 1] + 1..@features.size {
      every item: Int {
        not (makers.has(item) and is_gain_for(@features[later], item))
      }
    }
  }

  // Adding a gain never adds a maker, so this bounds every bundle that starts this way.
  ceiling = rank_of(max_bundle_size, makers.count())
  for next in @members[@members.size - 1] + 1..@features.size {
    if not @would_win(ceiling) { break }

    feature = @features[next]
    if feature.appeal != :gain { continue }

    count = makers.count_shared(feature.makers)
    rank = rank_of(@members.size + 1, count)
    can_grow = room > 1 and @would_win(rank_of(max_bundle_size, count))
    if not (@would_win(rank) or can_grow) or not makers.has_any(feature.makers) { continue }

    @members.push(next)
    if @would_win(rank) { @best = RankedGains { members: @members, rank } }
    if can_grow { @extend(feature.makers_among(makers), room - 1) }
    _ = @members.pop()
  }
}
