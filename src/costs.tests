import ./index { Index, ValueId }

expect rarity_cost([], 0, 0) == 0
expect rarity_cost([1], 1, 1) == 0
expect rarity_cost([10], 10, 50) == 349      // 1000 ln 5 / ln 100
expect rarity_cost([25, 10], 0, 50) == 1000  // The likelihood is 0.1 * 0.5 * 0.2, or half a record.

test "a common condition costs less than a rare one, even where nothing matches" {
  expect rarity_cost([50], 50, 100) < rarity_cost([5], 5, 100)
  expect rarity_cost([50, 20], 0, 100) < rarity_cost([5, 20], 0, 100)
}

test "rare conditions that go together cost less than common ones that seldom do" {
  expect rarity_cost([10, 10], 10, 100) < rarity_cost([40, 40], 1, 100)
}

test "one match stays within the scale in a catalog of any size" {
  expect rarity_cost(List.filled(500, Size(1)), 1, each(1, 2, 1000, 1_000_000_000)) < rarity_scale
}

test "many rare conditions without a match still have a cost" {
  expect rarity_cost(List.filled(500, Size(1)), 0, 1_000_000) > 400 * rarity_scale
}

test "adding a condition never lowers the cost" (
  both: u16,
  only_first: u16,
  only_second: u16,
  neither: u16,
) {
  first = max(Int(both) + only_first, 1)
  second = max(Int(both) + only_second, 1)
  total = first + second - both + neither
  expect rarity_cost([first, second], both, total) >= rarity_cost([first], first, total)
}

// The proof that the best readings are found assumes what the rest of these tests check.

// A filter's conditions are sorted, so the new one's frequency may be added at any position.
fn expect_no_fall(frequencies: [Size], added: Size, before: Size, after: Size, total: Size) {
  for at in 0..=frequencies.size {
    longer = frequencies[..at] + [added] + frequencies[at..]
    expect rarity_cost(longer, after, total) >= rarity_cost(frequencies, before, total)
  }
}

test "rarity never falls in any catalog of four records, for three conditions" {
  for holdings in 0..1 << 12 {
    var index = Index.new()
    for record in 0..4 { _ = index.add(values_in(holdings >> (3 * record))) }
    for more in 0..8 {
      if values_in(more).any(value => index.holding(value).is_empty()) { continue }
      for dropped in [1, 2, 4] {
        expect rarity_in(index, values_in(more & ~dropped)) <= rarity_in(index, values_in(more))
      }
    }
  }
}

fn values_in(bits: Int) -> List<ValueId> {
  [ValueId(0), 1, 2].filter(value => ((bits >> value) & 1) == 1)
}

// Returns the rarity of a filter that has one required condition for each of these values.
fn rarity_in(index: Index, values: [ValueId]) -> Int {
  match_count = index.rows.count(row => values.all(value => row.has(value)))
  rarity_cost(values.map(value => Size(index.holding(value).size)), match_count, index.rows.size)
}

// Rounding matters most when the new condition changes almost nothing.
test "rarity never falls in a long filter, even for a condition that nearly every record meets" (
  matches: u32,
  others: [u32],
  lacking: u8,
) {
  frequencies = others.map(count => Size(max(Int(matches) + count, 1)))
  total = Int(matches) + others.sum(count => max(Int(count), 1))
  lost = each(0, min(Int(lacking), matches))
  if total > lacking {
    expect_no_fall(frequencies, total - lacking, matches, matches - lost, total)
  }
}
