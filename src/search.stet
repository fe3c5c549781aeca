// Finds the best ways to divide a query among the values that it mentions.
//
// This is an A* search from the first token to the last. A draft never improves as it's extended:
// it can only lose matches, and its cost already counts the least that the remaining tokens could
// add. So finished drafts leave the queue in their final order.
//
// A query can have exponentially many readings, so only so many drafts may pass each token. Those
// with matches arrive first, and each can be finished by leaving the rest over. So if one of them
// is turned away, enough have passed to fill the answer, and no reading without matches takes its
// place.

import ./costs
import ./index { Index, RecordId, ValueId, intersection }
import ./phrases { Mention }
import ./schema { Schema }

// Some values in ascending order, and the records that hold them all. With no values that would be
// every record, so they aren't listed.
pub data Selection { values: List<ValueId>, records: List<RecordId> }

// A reading of the tokens before `position`. Those that no mention covers are left over.
pub data Draft {
  position: Size,
  mentions: List<Mention>,
  selection: Frozen<Selection>,
  match_count: Size,
  fit_cost: Int,  // What the mentions and leftovers so far have cost.
  rarity_cost: Int,
  cost: Int,  // Those two, and the least that the remaining tokens could cost.
}

pub data Outcome { drafts: List<Draft>, is_exhaustive: Bool }

// Returns up to `limit` readings, best first. Each is the best of those that have its values.
// `mentions` has, for each token, the mentions that start there, in the order of their values.
// `effort` is shared out among the tokens.
pub fn best_drafts(
  schema: Schema,
  index: Index,
  mentions: [List<Mention>],
  limit: Size,
  effort: Size,
) -> Outcome {
  // The draft that has no values takes a place too.
  width = max(limit + 1, effort / max(mentions.size, 1))
  least_costs = least_remaining_costs(mentions)
  is_unrecognized = not mentions_at_least(mentions, 1)

  // Each value alone is a reading with matches, so enough of them leave no room for one without.
  needs_matches = mentions_at_least(mentions, limit)
  var queue = Heap<Draft>(), finished = List<Draft>(), is_exhaustive = true
  var visited = List.filled(mentions.size + 1, Set<List<ValueId>>())
  queue.push(Draft.blank(index, least_costs), outranks)
  while finished.size < limit and queue.pop(outranks) is some(draft) {
    // An earlier draft that got here with the same values was at least as good.
    edit passed = visited[draft.position]
    if passed.has(draft.selection.values) { continue }
    if passed.size == width {
      is_exhaustive = false
      continue
    }

    passed.add(draft.selection.values)
    if draft.position == mentions.size {
      if is_unrecognized or not draft.selection.values.is_empty() { finished.push(draft) }
      continue
    }

    queue.push(draft.with_leftover(least_costs), outranks)
    starting = mentions[draft.position]
    candidates = if needs_matches { draft.shortlist(starting, index) } else { copy starting }
    for mention in candidates {
      if not schema.can_join(draft.selection.values, mention.value) { continue }
      extended = draft.with_mention(mention, index, least_costs)
      if extended.match_count > 0 or not needs_matches { queue.push(extended, outranks) }
    }
  }

  Outcome { drafts: finished, is_exhaustive }
}

// Having matches comes before any cost. A tie goes to the draft that's nearer the end, so that the
// search finishes one before it starts on its equals, and then to the values learned first.
fn outranks(a: Draft, b: Draft) -> Bool {
  if (a.match_count > 0) != (b.match_count > 0) { return a.match_count > 0 }
  if a.cost != b.cost { return a.cost < b.cost }
  if a.position != b.position { return a.position > b.position }
  a.selection.values < b.selection.values
}

// Returns whether the query mentions this many different values.
fn mentions_at_least(mentions: [List<Mention>], count: Size) -> Bool {
  var values = Set<ValueId>()
  for starting in mentions {
    for mention in starting {
      values.add(mention.value)
      if values.size >= count { return true }
    }
  }

  false
}

// Returns the least that the tokens from each position on could cost, if no values clashed.
fn least_remaining_costs(mentions: [List<Mention>]) -> List<Int> {
  var least = List.filled(mentions.size + 1, 0)
  for position in reverse 0..mentions.size {
    least[position] = costs.leftover_cost + least[position + 1]
    for mention in mentions[position] {
      least[position] = min(least[position], costs.mention_cost(mention) + least[mention.end])
    }
  }

  least
}

fn Draft.blank(index: Index, least_costs: [Int]) -> Draft {
  Draft {
    position: 0,
    mentions: [],
    selection: Frozen.of(Selection { values: [], records: [] }),
    match_count: index.rows.size,
    fit_cost: 0,
    rarity_cost: 0,
    cost: least_costs[0],
  }
}

// Returns some of the mentions, among them all those that would leave this draft with matches. A
// word may be part of thousands of titles, and then it's quicker to start from the draft's records.
fn Draft.shortlist(self, mentions: [Mention], index: Index) -> List<Mention> {
  if @selection.values.is_empty() or @match_count >= mentions.size { return mentions }
  var held = Set<ValueId>(), kept = List<Mention>()
  for record in @selection.records { held.extend(index.rows[record]) }
  for value in held {
    for mention in mentions[mentions.partition_point(each => each.value < value)..] {
      if mention.value != value { break }
      kept.push(mention)
    }
  }

  kept
}

fn Draft.with_leftover(self, least_costs: [Int]) -> Draft {
  position = @position + 1
  fit_cost = @fit_cost + costs.leftover_cost
  Draft { ..self, position, fit_cost, cost: fit_cost + @rarity_cost + least_costs[position] }
}

fn Draft.with_mention(self, mention: Mention, index: Index, least_costs: [Int]) -> Draft {
  is_repeat = @selection.values.has(mention.value)
  selection = if is_repeat {
    @selection
  } else {
    Frozen.of(@selection.narrowed(mention.value, index))
  }

  match_count = selection.records.size
  frequencies: List<Size> = selection.values.map(value => index.holding(value).size)
  fit_cost = @fit_cost + costs.mention_cost(mention)
  rarity_cost = costs.rarity_cost(frequencies, match_count, index.rows.size)
  Draft {
    position: mention.end,
    mentions: @mentions + [mention],
    selection,
    match_count,
    fit_cost,
    rarity_cost,
    cost: fit_cost + rarity_cost + least_costs[mention.end],
  }
}

fn Selection.narrowed(self, value: ValueId, index: Index) -> Selection {
  holders = index.holding(value)
  Selection {
    values: (@values + [value]).sorted(),
    records: if @values.is_empty() { holders } else { intersection(@records, holders) },
  }
}
