// Chooses a few bundles of change that describe a set of items well.
//
// A bundle describes each of its changes, for each item that makes all of them. Bundles are chosen
// one at a time, each being the one that describes the most that the ones before it didn't. Ranking
// by count alone would only ever give pairs, and several that say nearly the same. No two bundles
// have just the same items, since they'd look like a choice and lead to the same place.
//
// The second bundle is chosen another way if the first leaves out all of the plainly better items.
import bitset { BitSet }
import ./bundle { Bundle, Feature, Room, all_made, has_appeal, is_bundle, max_bundle_size }
import ./plainly_better { bundle_for_plainly_better, describes_plainly_better }

// A bundle's `count` is its number of makers, and its `score` is how much it describes that earlier
// bundles didn't.
type Ranked { bundle: Bundle, count: Size, score: Int }

// A trade-off has both a gain and a loss. Any other bundle, unless it's all losses, is a fallback.
internal type Tier = trade_off | fallback

// Whether some item makes two different features, and they're a bundle of this tier.
internal spec fn has_pair(features: [Feature], tier: Tier) -> Bool {
  any first in 0..features.size {
    any second in first + 1..features.size { is_pair(features, first, second, tier) }
  }
}

internal spec fn is_pair(features: [Feature], first: Size, second: Size, tier: Tier) -> Bool {
  tier_of(features, [first, second]) == tier
    and any item: Int { all_made(features, [first, second], item) }
}

internal spec fn tier_of(features: [Feature], members: [Size]) -> Tier? {
  if has_appeal(features, members, :gain) {
    return if has_appeal(features, members, :loss) { :trade_off } else { :fallback }
  }

  if has_appeal(features, members, :neutral) { :fallback } else { none }
}

// Returns bundles of two or three positions in `features`, each of which some item makes in full.
// Apart from the one for plainly better items, fallbacks only come once no trade-off has anything
// to add, since they leave out the catch.
internal fn choose_bundles(features: [Feature], limit: Size) -> List<List<Size>> {
  claim result.size <= limit
  claim every members in result { is_bundle(features, members) }
  claim if limit > 0 and has_pair(features, :fallback) { not result.is_empty() }
  claim if limit > 0 and has_pair(features, :trade_off) {
    not result.is_empty() and tier_of(features, result[0]) == :trade_off
  }

  claim if limit >= 2 and describes_plainly_better(features, []) {
    any at, members in result { at < 2 and describes_plainly_better(features, members) }
  }

  if limit == 0 { return [] }

  var miner = Miner { features, undescribed: features.map(feature => feature.makers) }
  first = miner.next_best() else return []
  second = if limit >= 2 { bundle_for_plainly_better(features, first) } else { none }
  miner.choose(first)
  if second is some(bundle) { miner.choose(bundle) }

  for count in miner.chosen.size..limit {
    invariant miner.chosen.size == count

    miner.choose(miner.next_best() else break)
  }

  miner.chosen.map(bundle => bundle.members)
}

// The bundles that have been chosen so far, and what's left for the next one.
type Miner {
  features: [Feature],
  chosen: List<Bundle> = [],
  // For each feature, the makers for which no chosen bundle describes it.
  undescribed: List<BitSet>,
  // Once no trade-off has anything to add, none ever will, so they aren't searched again.
  tier: Tier = :trade_off,
}
  claim @undescribed.size == @features.size
  claim every bundle in @chosen { bundle.is_of(@features) }

spec fn Miner.is_fresh(self) -> Bool {
  @chosen.is_empty() and @tier == :trade_off and is_undescribed(@features, @undescribed)
}

// Returns the best trade-off that has something to add, or else the best such fallback.
fn Miner.next_best(edit self) -> Bundle? {
  claim if result is some(bundle) { bundle.is_of(@features) }
  claim if (old self).is_fresh() and has_pair(@features, :fallback) { result is not none }
  claim if (old self).is_fresh() and has_pair(@features, :trade_off) {
    result is some(bundle) and tier_of(@features, bundle.members) == :trade_off
  }

  if @tier == :trade_off and @search() is some(bundle) { return bundle }
  @tier = :fallback
  @search()
}

fn Miner.search(self) -> Bundle? {
  Search { features: @features, chosen: @chosen, undescribed: @undescribed, tier: @tier }.run()
}

fn Miner.choose(edit self, take bundle: Bundle) {
  proved require bundle.is_of(@features)

  for member in bundle.members { @undescribed[member].remove_all(bundle.makers) }
  @chosen.push(bundle)
}

// A depth-first search for the next bundle.
type Search {
  features: [Feature],
  chosen: [Bundle],
  undescribed: [BitSet],
  tier: Tier,
  members: List<Size> = [],
  best: Ranked? = none,
}
  claim @undescribed.size == @features.size
  claim every member in @members { member < @features.size }
  claim if @best is some(best) {
    best.bundle.is_of(@features) and tier_of(@features, best.bundle.members) == @tier
  }

spec fn is_undescribed(features: [Feature], undescribed: [BitSet]) -> Bool {
  undescribed.size == features.size
    and every member, feature in features { identical(undescribed[member], feature.makers) }
}

// Whether this is the search for the first bundle, to which any bundle would do.
spec fn Search.is_first(self) -> Bool {
  @chosen.is_empty() and is_undescribed(@features, @undescribed)
}

// Of bundles that score the same, this returns the commonest, and then the one that's tried first.
fn Search.run(take self) -> Bundle? {
  claim if result is some(bundle) {
    bundle.is_of(old @features) and tier_of(old @features, bundle.members) == old @tier
  }

  claim if (old self).is_first() and has_pair(old @features, old @tier) { result is not none }

  for first in 0..@features.size {
    invariant if @is_first() and @best is none {
      every earlier in 0..first {
        every second in earlier + 1..@features.size {
          not is_pair(@features, earlier, second, @tier)
        }
      }
    }

    @members = [first]
    @extend(copy @features[first].makers, max_bundle_size - 1)
  }

  @best?.bundle
}

// Tries each way to add later features to the bundle, which `makers` all make.
fn Search.extend(edit self, makers: BitSet, room: Room) {
  require room > 0
  proved require @members.size + room == max_bundle_size
  proved require every item: Int {
    if makers.has(item) { all_made(@features, @members, item) }
  }

  decreases 2 * room
  claim @members == old @members
  claim if old @best is not none { @best is not none }
  claim if @is_first()
      and @best is none
      and @members.size == 1
      and identical(makers, @features[@members[0]].makers) {
    every second in @members[0] + 1..@features.size {
      not is_pair(@features, @members[0], second, @tier)
    }
  }

  for next in @members[@members.size - 1] + 1..@features.size {
    @members.push(next)
    @consider(makers, room - 1)
    _ = @members.pop()
  }
}

// `makers` are the items that make all of the bundle but its last feature.
fn Search.consider(edit self, makers: BitSet, room: Room) {
  proved require @members.size >= 2 and @members.size + room == max_bundle_size
  proved require every item: Int {
    if makers.has(item) { all_made(@features, @members[..@members.size - 1], item) }
  }

  decreases 2 * room + 1
  claim @members == old @members
  claim if old @best is not none { @best is not none }
  claim if @is_first() and tier_of(@features, @members) == @tier {
    every item: Int {
      if makers.has(item) and all_made(@features, @members, item) { @best is not none }
    }
  }

  is_eligible = @bundle_tier() == @tier
  can_grow = room > 0
  if not is_eligible and not can_grow { return }

  // Adding a feature never adds a maker, so this bounds every bundle that starts this way.
  last = @features[@members[@members.size - 1]]
  count = makers.count_shared(last.makers)
  if @best is some(best) and count * max_bundle_size < best.score { return }
  if not makers.has_any(last.makers) { return }

  shared = last.makers_among(makers)

  // So the item that the two sets have in common makes the whole bundle.
  prove every item: Int {
    if shared.has(item) { all_made(@features, @members, item) }
  }

  if is_eligible {
    score = @members.sum(member => shared.count_shared(@undescribed[member]))
    is_better = if @best is some(best) { (score, count) > (best.score, best.count) } else { true }
    if is_better and @is_news(shared) {
      @best = Ranked { bundle: Bundle { members: @members, makers: shared }, count, score }
    }
  }

  if can_grow { @extend(shared, room) }
}

// Whether the bundle describes something that the chosen ones don't, and has items of its own.
fn Search.is_news(self, makers: BitSet) -> Bool {
  @members.any(member => makers.has_any(@undescribed[member]))
    and not @chosen.any(earlier => earlier.makers.key() == makers.key())
}

fn Search.bundle_tier(self) -> Tier? {
  claim result == tier_of(@features, @members)

  losses = @members.count(member => @features[member].appeal == :loss)
  if losses == @members.size { return none }

  has_gain = @members.any(member => @features[member].appeal == :gain)
  if has_gain and losses > 0 { :trade_off } else { :fallback }
}
