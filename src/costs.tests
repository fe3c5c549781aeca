expect rarity_cost([], 0, 0) == 0
expect rarity_cost([1], 1, 1) == 0
expect rarity_cost([10], 10, 50) == 349      // 1000 ln 5 / ln 100
expect rarity_cost([25, 10], 0, 50) == 1000  // The likelihood is 0.1 * 0.5 * 0.2, or half a record.

test "a common value costs less than a rare one, even where nothing matches" {
  expect rarity_cost([50], 50, 100) < rarity_cost([5], 5, 100)
  expect rarity_cost([50, 20], 0, 100) < rarity_cost([5, 20], 0, 100)
}

test "rare values that go together cost less than common ones that seldom do" {
  expect rarity_cost([10, 10], 10, 100) < rarity_cost([40, 40], 1, 100)
}

test "one match stays within the scale in a catalog of any size" {
  expect rarity_cost(List.filled(500, Size(1)), 1, each(1, 2, 1000, 1_000_000_000)) < rarity_scale
}

test "many rare values without a match still have a cost" {
  expect rarity_cost(List.filled(500, Size(1)), 0, 1_000_000) > 400 * rarity_scale
}

test "adding a value never lowers the cost" (
  both: u16,
  only_first: u16,
  only_second: u16,
  neither: u16,
) {
  first = max(Int(both) + only_first, 1)
  second = max(Int(both) + only_second, 1)
  total = first + second - both + neither
  expect rarity_cost([first, second], both, total) >= rarity_cost([first], first, total)
}
