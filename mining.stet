// Chooses a few bundles of change that describe a set of items well.
//
// A bundle describes each of its changes, for each item that makes all of them. Bundles are chosen
// one at a time, each being the one that describes the most that the ones before it didn't. Ranking
// by count alone would only ever give pairs, and several that say nearly the same. No two bundles
// have just the same items, since they'd look like a choice and lead to the same place.
import bitset { BitSet }
import ./wording { Appeal }

// A buyer can take in "cheaper and smaller but slower" at a glance, and not much more.
const max_bundle_size = 3

// A change, and the items that make it.
internal data Feature { appeal: Appeal, makers: BitSet }

// `members` are positions in the list of features, and `makers` make all of them.
type Bundle { members: List<Size>, makers: BitSet }

// A trade-off has both a gain and a loss. Any other bundle, unless it's all losses, is a fallback.
type Tier = trade_off | fallback

// Returns bundles of two or three positions in `features`, each of which some item makes in full.
// Fallbacks only come once no trade-off has anything to add, since they leave out the catch.
internal fn choose_bundles(features: [Feature], limit: Size) -> List<List<Size>> {
  var chosen = List<Bundle>(), undescribed = features.map(feature => feature.makers)
  for tier in Tier.all {
    while chosen.size < limit {
      bundle = Search { features, chosen, undescribed, tier }.run() else break
      for member in bundle.members { undescribed[member].remove_all(bundle.makers) }
      chosen.push(bundle)
    }
  }

  chosen.map(bundle => bundle.members)
}

// A depth-first search for the next bundle.
type Search {
  features: [Feature],
  chosen: [Bundle],
  // For each feature, the makers for which no chosen bundle describes it.
  undescribed: [BitSet],
  tier: Tier,
  members: List<Size> = [],
  best: Bundle? = none,
  best_score: Int = 0,
  best_count: Int = 0,
}

// Of bundles that score the same, this returns the commonest, and then the one that's tried first.
fn Search.run(take self) -> Bundle? {
  for first in 0..@features.size {
    @members = [first]
    @extend(copy @features[first].makers)
  }

  @best
}

// Tries each way to add later features to the bundle, which `makers` all make.
fn Search.extend(edit self, makers: BitSet) {
  // allow(may-not-terminate): each level adds a member, and a bundle stops at max_bundle_size.
  for next in @members[@members.size - 1] + 1..@features.size {
    @members.push(next)
    @consider(makers)
    _ = @members.pop()
  }
}

// `makers` are the items that make all of the bundle but its last feature.
fn Search.consider(edit self, makers: BitSet) {
  is_eligible = @bundle_tier() == @tier
  can_grow = @members.size < max_bundle_size
  if not is_eligible and not can_grow { return }

  // Adding a feature never adds a maker, so this bounds every bundle that starts this way.
  last = @features[@members[@members.size - 1]]
  count = makers.count_shared(last.makers)
  if count == 0 or count * max_bundle_size < @best_score { return }

  var shared = copy makers
  shared.retain_all(last.makers)
  if is_eligible {
    score = @members.sum(member => shared.count_shared(@undescribed[member]))
    is_better = score > 0 and (score, count) > (@best_score, @best_count)
    if is_better and not @chosen.any(earlier => earlier.makers.key() == shared.key()) {
      @best = Bundle { members: @members, makers: shared }
      @best_score = score
      @best_count = count
    }
  }

  if can_grow { @extend(shared) }
}

fn Search.bundle_tier(self) -> Tier? {
  losses = @members.count(member => @features[member].appeal == :loss)
  if losses == @members.size { return none }

  has_gain = @members.any(member => @features[member].appeal == :gain)
  if has_gain and losses > 0 { :trade_off } else { :fallback }
}
