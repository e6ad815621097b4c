import ./wording { Appeal }

fn feature(appeal: Appeal, makers: [Size]) -> Feature {
  Feature { appeal, makers: BitSet.of(makers) }
}

test "a third change is added when most of a pair's items make it" {
  pair = [feature(:gain, [0, 1, 2, 3]), feature(:loss, [0, 1, 2, 3])]
  expect choose_bundles(pair[..] + [feature(:neutral, [0, 1, 2])], 1) == [[0, 1, 2]]
  expect choose_bundles(pair[..] + [feature(:neutral, [0, 1])], 1) == [[0, 1]]
}

test "a bundle that only repeats an earlier one is passed over for a rarer one" {
  common = [feature(:gain, [0, 1, 2]), feature(:gain, [0, 1, 2]), feature(:loss, [0, 1, 2])]
  rare = [feature(:gain, [3]), feature(:loss, [3])]
  expect choose_bundles(common[..] + rare, 9) == [[0, 1, 2], [3, 4]]
}

test "a trade-off comes before a commoner bundle that has no catch" {
  gains = [feature(:gain, [0, 1, 2]), feature(:gain, [0, 1, 2])]
  expect choose_bundles(gains[..] + [feature(:gain, [3]), feature(:loss, [3])], 9)
    == [[2, 3], [0, 1]]
}

test "a lone change, pure losses, and changes that no one item makes aren't bundles" {
  expect choose_bundles([feature(:gain, [0])], 9).is_empty()
  expect choose_bundles([feature(:loss, [0]), feature(:loss, [0])], 9).is_empty()
  expect choose_bundles([feature(:gain, [0]), feature(:loss, [1])], 9).is_empty()
}

test "the same items aren't offered twice in other words" {
  features = [feature(:gain, [0]), feature(:loss, [0]), feature(:gain, [0]), feature(:loss, [0])]
  expect choose_bundles(features, 9) == [[0, 1, 2]]
}

test "of bundles that describe as much, the commoner wins" {
  triple = [feature(:gain, [0, 1]), feature(:loss, [0, 1]), feature(:loss, [0, 1])]
  pair = [feature(:gain, [2, 3, 4]), feature(:loss, [2, 3, 4])]
  expect choose_bundles(triple[..] + pair, 1) == [[3, 4]]
}

// Returns the bundle that follows a trade-off which only item 9 makes.
fn after_trade_off(gains: [List<Size>]) -> List<Size> {
  features =
    gains.map(makers => feature(:gain, makers)) + [feature(:gain, [9]), feature(:loss, [9])]
  choose_bundles(features, 2)[1]
}

test "a tie between bundles of gains goes to the pair, and then to the earlier features" {
  expect after_trade_off([[0, 1], [0, 1], [0, 1], [2, 3, 4], [2, 3, 4]]) == [3, 4]
  expect after_trade_off([[2, 3, 4], [2, 3, 4], [0, 1], [0, 1], [0, 1]]) == [0, 1]
  expect after_trade_off([[0], [1], [1], [0]]) == [0, 3]
  expect after_trade_off([[0], [1], [1], [1], [0], [0]]) == [0, 4, 5]
}

test "three gains can win, though every pair of them is behind another pair" {
  expect after_trade_off([[0, 1, 2, 3], [0, 1, 2, 3], [4, 5, 6], [4, 5, 6], [4, 5, 6]]) == [2, 3, 4]
}

test "plainly better items get the second bundle even when there's no trade-off" {
  common = [feature(:neutral, [0, 1, 2, 3]), feature(:neutral, [0, 1, 2, 3])]
  other = [feature(:neutral, [4, 5]), feature(:neutral, [4, 5])]
  expect choose_bundles(common[..] + other + [feature(:gain, [6]), feature(:gain, [6])], 9)
    == [[0, 1], [4, 5], [2, 3]]
}
