// Chooses a few bundles of change that describe a set of items well.
//
// A bundle describes each of its changes, for each item that makes all of them. Bundles are chosen
// one at a time, each being the one that describes the most that the ones before it didn't. Ranking
// by count alone would only ever give pairs, and several that say nearly the same. No two bundles
// have just the same items, since they'd look like a choice and lead to the same place.
import bitset { BitSet }
import ./wording { Appeal }

// A buyer can take in "cheaper and smaller but slower" at a glance, and not much more.
const max_bundle_size = 3

// A change, and the items that make it.
internal data Feature { appeal: Appeal, makers: BitSet }

// `members` are positions in the list of features, and `makers` are the `count` items that make all
// of them. The score is how much it describes that earlier bundles didn't.
type Bundle { members: List<Size>, makers: BitSet, count: Size, score: Int }

// A trade-off has both a gain and a loss. Any other bundle, unless it's all losses, is a fallback.
type Tier = trade_off | fallback

// Whether these are two or three features, not all losses, that some item makes in full.
internal spec fn is_bundle(features: [Feature], members: [Size]) -> Bool {
  2 <= members.size <= 3
    and any item: Int { all_made(features, members, item) }
    and (has_appeal(features, members, :gain) or has_appeal(features, members, :neutral))
}

internal spec fn all_made(features: [Feature], members: [Size], item: Int) -> Bool {
  every member in members { member < features.size and features[member].makers.has(item) }
}

internal spec fn has_appeal(features: [Feature], members: [Size], appeal: Appeal) -> Bool {
  any member in members { member < features.size and features[member].appeal == appeal }
}

spec fn tier_of(features: [Feature], members: [Size]) -> Tier? {
  if has_appeal(features, members, :gain) {
    return if has_appeal(features, members, :loss) { :trade_off } else { :fallback }
  }

  if has_appeal(features, members, :neutral) { :fallback } else { none }
}

// Returns bundles of two or three positions in `features`, each of which some item makes in full.
// Fallbacks only come once no trade-off has anything to add, since they leave out the catch.
internal fn choose_bundles(features: [Feature], limit: Size) -> List<List<Size>> {
  claim result.size <= limit
  claim every members in result { is_bundle(features, members) }

  var chosen = List<Bundle>(), undescribed = features.map(feature => feature.makers)
  for tier in Tier.all {
    while chosen.size < limit {
      bundle = Search { features, chosen, undescribed, tier }.run() else break
      for member in bundle.members { undescribed[member].remove_all(bundle.makers) }
      chosen.push(bundle)
    }
  }

  chosen.map(bundle => bundle.members)
}

// A depth-first search for the next bundle.
type Search {
  features: [Feature],
  chosen: [Bundle],
  // For each feature, the makers for which no chosen bundle describes it.
  undescribed: [BitSet],
  tier: Tier,
  members: List<Size> = [],
  best: Bundle? = none,
}
  claim @undescribed.size == @features.size
  claim every member in @members { member < @features.size }
  claim if @best is some(best) {
    is_bundle(@features, best.members) and tier_of(@features, best.members) == @tier
  }

// Of bundles that score the same, this returns the commonest, and then the one that's tried first.
fn Search.run(take self) -> Bundle? {
  claim if result is some(bundle) {
    is_bundle(old @features, bundle.members) and tier_of(old @features, bundle.members) == old @tier
  }

  for first in 0..@features.size {
    @members = [first]
    @extend(copy @features[first].makers, max_bundle_size - 1)
  }

  @best
}

// How many more features a bundle may take.
type Room = Int where 0 <= it < max_bundle_size

// Tries each way to add later features to the bundle, which `makers` all make.
fn Search.extend(edit self, makers: BitSet, room: Room) {
  require room > 0
  proved require @members.size + room == max_bundle_size
  proved require every item: Int {
    if makers.has(item) { all_made(@features, @members, item) }
  }

  decreases 2 * room
  claim @members == old @members

  for next in @members[@members.size - 1] + 1..@features.size {
    @members.push(next)
    @consider(makers, room - 1)
    _ = @members.pop()
  }
}

// `makers` are the items that make all of the bundle but its last feature.
fn Search.consider(edit self, makers: BitSet, room: Room) {
  proved require @members.size >= 2 and @members.size + room == max_bundle_size
  proved require every item: Int {
    if makers.has(item) { all_made(@features, @members[..@members.size - 1], item) }
  }

  decreases 2 * room + 1
  claim @members == old @members

  is_eligible = @bundle_tier() == @tier
  can_grow = room > 0
  if not is_eligible and not can_grow { return }

  // Adding a feature never adds a maker, so this bounds every bundle that starts this way.
  last = @features[@members[@members.size - 1]]
  count = makers.count_shared(last.makers)
  if @best is some(best) and count * max_bundle_size < best.score { return }
  if not makers.has_any(last.makers) { return }

  var shared = copy makers
  shared.retain_all(last.makers)
  prove every item: Int {
    if shared.has(item) { all_made(@features, @members, item) }
  }

  if is_eligible {
    score = @members.sum(member => shared.count_shared(@undescribed[member]))
    is_better = if @best is some(best) { (score, count) > (best.score, best.count) } else { true }
    if is_better and @is_news(shared) {
      @best = Bundle { members: @members, makers: shared, count, score }
    }
  }

  if can_grow { @extend(shared, room) }
}

// Whether the bundle describes something that the chosen ones don't, and has items of its own.
fn Search.is_news(self, makers: BitSet) -> Bool {
  @members.any(member => makers.has_any(@undescribed[member]))
    and not @chosen.any(earlier => earlier.makers.key() == makers.key())
}

fn Search.bundle_tier(self) -> Tier? {
  claim result == tier_of(@features, @members)

  losses = @members.count(member => @features[member].appeal == :loss)
  if losses == @members.size { return none }

  has_gain = @members.any(member => @features[member].appeal == :gain)
  if has_gain and losses > 0 { :trade_off } else { :fallback }
}
