// Chooses a few bundles of change that describe a set of items well.
//
// A bundle describes each of its changes, for each item that makes all of them. Bundles are chosen
// one at a time, each being the one that describes the most that the ones before it didn't. Ranking
// by count alone would only ever give pairs, and several that say nearly the same.
import bitset { BitSet }
import ./wording { Appeal }

// A buyer can take in "cheaper and smaller but slower" at a glance, and not much more.
const max_bundle_size = 3

// A change, and the items that make it.
internal data Feature { appeal: Appeal, makers: BitSet }

// A trade-off has both a gain and a loss. Any other bundle, unless it's all losses, is a fallback.
type Tier = trade_off | fallback

// Returns bundles of two or three positions in `features`, each of which some item makes in full.
// Fallbacks only come once no trade-off has anything to add, since they leave out the catch.
internal fn choose_bundles(features: [Feature], limit: Size) -> List<List<Size>> {
  var chosen = List<List<Size>>(), undescribed = features.map(feature => feature.makers)
  for tier in Tier.all {
    while chosen.size < limit {
      bundle = best_bundle(features, undescribed, tier) else break
      var makers = copy features[bundle[0]].makers
      for member in bundle[1..] { makers.retain_all(features[member].makers) }
      for member in bundle { undescribed[member].remove_all(makers) }
      chosen.push(bundle)
    }
  }

  chosen
}

// A depth-first search. `undescribed` has, for each feature, the makers that no bundle describes.
type Search {
  features: [Feature],
  undescribed: [BitSet],
  tier: Tier,
  bundle: List<Size> = [],
  best: List<Size>? = none,
  best_score: Int = 0,
}

// Of bundles that score the same, this returns the one with the earliest features.
fn best_bundle(features: [Feature], undescribed: [BitSet], tier: Tier) -> List<Size>? {
  var search = Search { features, undescribed, tier }
  for first, feature in features {
    search.bundle = [first]
    search.extend(feature.makers)
  }

  search.best
}

// Tries each way to add later features to the bundle, which `makers` all make.
fn Search.extend(edit self, makers: BitSet) {
  for next in @bundle[@bundle.size - 1] + 1..@features.size {
    @bundle.push(next)
    @consider(makers)
    _ = @bundle.pop()
  }
}

// `makers` are the items that make all of the bundle but its last feature.
fn Search.consider(edit self, makers: BitSet) {
  is_eligible = @bundle_tier() == @tier
  can_grow = @bundle.size < max_bundle_size
  if not is_eligible and not can_grow { return }

  // Adding a feature never adds a maker, so this bounds every bundle that starts this way.
  last = @features[@bundle[@bundle.size - 1]]
  if makers.count_shared(last.makers) * max_bundle_size <= @best_score { return }

  var shared = copy makers
  shared.retain_all(last.makers)
  if is_eligible {
    score = @bundle.sum(member => shared.count_shared(@undescribed[member]))
    if score > @best_score {
      @best = @bundle
      @best_score = score
    }
  }

  if can_grow { @extend(shared) }
}

fn Search.bundle_tier(self) -> Tier? {
  losses = @bundle.count(member => @features[member].appeal == :loss)
  if losses == @bundle.size { return none }

  has_gain = @bundle.any(member => @features[member].appeal == :gain)
  if has_gain and losses > 0 { :trade_off } else { :fallback }
}
