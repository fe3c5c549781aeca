// A reading in the making, and the ways in which it can go on.

import ./costs
import ./index { Index, RecordId, ValueId, holds_all, intersection, size_is_count }
import ./phrases { Mention, is_sorted_by_value }
import ./ranking { fit_of, is_no_worse, price_of, rarity_of, values_of, with_value }
import ./schema { Schema }

// The search's work is counted in steps. Looking at a record or a value is one step.
const steps_per_draft = 32
const steps_per_mention = 4

// Some values in ascending order, and the records that hold them all. With no values that would be
// every record, so they aren't listed.
pub data Selection { values: List<ValueId>, records: List<RecordId> }

// A reading of the tokens before `position`. Those that no mention covers are left over.
pub data Draft {
  position: Size,
  mentions: List<Mention>,
  selection: Frozen<Selection>,
  match_count: Size,
  fit_cost: Int,  // What the mentions and leftovers so far have cost.
  rarity_cost: Int,
  cost: Int,  // Those two, and the least that the remaining tokens could cost.
}

// `least_costs` has the least that the tokens from each position on could cost.
pub fn Draft.blank(index: Index, least_costs: [Int]) -> Draft {
  claim result.is_counted(index) and result.is_priced(index, least_costs)

  Draft {
    position: 0,
    mentions: [],
    selection: Frozen.of(Selection { values: [], records: [] }),
    match_count: index.rows.size,
    fit_cost: 0,
    rarity_cost: 0,
    cost: least_costs[0],
  }
}

// Returns the drafts that leave the next token over, or use one of the mentions that start there.
// The work of finding them is added to `steps`.
pub fn Draft.extensions(
  self,
  starting: [Mention],
  schema: Schema,
  index: Index,
  least_costs: [Int],
  needs_matches: Bool,
  edit steps: Int,
) -> List<Draft> {
  proved require @is_sound(schema, index), @is_priced(index, least_costs)
  proved require every mention in starting { @position == mention.first < mention.end }
  proved require is_sorted_by_value(starting)
  claim every each in result {
    each.is_sound(schema, index) and each.is_priced(index, least_costs)
  }

  claim every each in result {
    every mention in each.mentions { @mentions.has(mention) or starting.has(mention) }
  }

  claim every each in result { @match_count > 0 or each.match_count == 0 }
  claim every each in result {
    not needs_matches or @match_count == 0 or each.match_count > 0
  }

  claim every each in result { each.follows(self, starting) }
  claim @is_extended(result, starting, schema, index, needs_matches)

  var extensions: List<Draft> = [@with_leftover(least_costs)]
  candidates = if needs_matches { @shortlist(starting, index, edit steps) } else { copy starting }
  steps += @steps_to_copy() + candidates.size * (1 + @selection.values.size)
  for at, mention in candidates {
    invariant reaches(extensions, @position + 1, @selection.values, @fit_cost + 3000)
    invariant every tried in candidates[..at] {
      values = with_value(@selection.values, tried.value)
      if is_wanted(values, schema, index, needs_matches) {
        reaches(extensions, tried.end, values, @fit_cost + price_of(tried))
      }
    }

    if not schema.can_join(@selection.values, mention.value) { continue }
    extended = @with_mention(mention, index, least_costs)
    steps += @steps_to_copy() + min(@match_count, index.holding(mention.value).size)
    prove extended.is_sound(schema, index)
    if extended.match_count > 0 or not needs_matches { extensions.push(extended) }
  }

  extensions
}

fn Draft.steps_to_copy(self) -> Int { steps_per_draft + steps_per_mention * @mentions.size }

// Returns some of the mentions, among them all those that would leave this draft with matches. A
// word may be part of thousands of titles, and then it's quicker to start from the draft's records.
fn Draft.shortlist(self, mentions: [Mention], index: Index, edit steps: Int) -> List<Mention> {
  proved require @is_counted(index), is_sorted_by_value(mentions)
  claim every mention in result { mentions.has(mention) }
  claim every mention in mentions {
    if index.has_match(with_value(@selection.values, mention.value)) { result.has(mention) }
  }

  if @selection.values.is_empty() or @match_count >= mentions.size { return mentions }
  var held = Set<ValueId>(), kept = List<Mention>()
  for at, record in @selection.records {
    invariant every done in @selection.records[..at] {
      every value in index.rows[done] { held.has(value) }
    }

    held.extend(index.rows[record])
    steps += index.rows[record].size
  }

  // A record that would still match is one of this draft's, so its values were all collected.
  prove every mention in mentions {
    if index.has_match(with_value(@selection.values, mention.value)) { held.has(mention.value) }
  }

  for value in held {
    invariant every mention in mentions {
      if held.has(mention.value) and not _rest.has(mention.value) { kept.has(mention) }
    }

    kept.extend(mentions_of(value, mentions))
  }

  kept
}

fn mentions_of(value: ValueId, mentions: [Mention]) -> [Mention] {
  proved require is_sorted_by_value(mentions)
  claim every mention in result { mentions.has(mention) }
  claim every mention in mentions { mention.value != value or result.has(mention) }

  rest = mentions[mentions.partition_point(each => each.value < value)..]
  rest[..rest.find_where(each => each.value != value) else rest.size]
}

fn Draft.with_leftover(self, least_costs: [Int]) -> Draft {
  position = @position + 1
  fit_cost = @fit_cost + costs.leftover_cost
  Draft { ..self, position, fit_cost, cost: fit_cost + @rarity_cost + least_costs[position] }
}

fn Draft.with_mention(self, mention: Mention, index: Index, least_costs: [Int]) -> Draft {
  proved require @is_counted(index), @is_priced(index, least_costs)
  proved require @position == mention.first < mention.end
  claim result.is_counted(index) and result.is_priced(index, least_costs)
  claim if @match_count == 0 { result.match_count == 0 }
  claim result.position == mention.end and result.mentions == @mentions + [mention]
  claim every value: ValueId {
    result.selection.values.has(value) == (value == mention.value or @selection.values.has(value))
  }

  claim if @is_divided() { result.is_divided() }

  is_repeat = @selection.values.has(mention.value)
  selection = if is_repeat {
    @selection
  } else {
    Frozen.of(@selection.narrowed(mention.value, index))
  }

  match_count = selection.records.size
  fit_cost = @fit_cost + costs.mention_cost(mention)
  rarity_cost = costs.filter_rarity(selection.values, match_count, index)
  proof size_is_count(index, selection.records, row => holds_all(row, selection.values))
  prove rarity_cost == rarity_of(selection.values, index)
  Draft {
    position: mention.end,
    mentions: @mentions + [mention],
    selection,
    match_count,
    fit_cost,
    rarity_cost,
    cost: fit_cost + rarity_cost + least_costs[mention.end],
  }
}

fn Selection.narrowed(self, value: ValueId, index: Index) -> Selection {
  proved require @values.is_empty() or index.lists(@records, row => holds_all(row, @values))
  claim result.values == (@values + [value]).sorted()
  claim index.lists(result.records, row => holds_all(row, result.values))

  holders = index.holding(value)
  Selection {
    values: (@values + [value]).sorted(),
    records: if @values.is_empty() { holders } else { intersection(@records, holders) },
  }
}

// The claims above are written in these terms.

pub spec fn Draft.is_sound(self, schema: Schema, index: Index) -> Bool {
  @is_divided() and @is_counted(index) and schema.are_compatible(@selection.values)
}

// Whether its mentions share no token, and its values are just those that they mention.
pub spec fn Draft.is_divided(self) -> Bool {
  are_in_order(@mentions, @position)
    and (every mention in @mentions { @selection.values.has(mention.value) })
    and every value in @selection.values {
      any mention in @mentions { mention.value == value }
    }
}

// Whether it only uses mentions that were found in the query.
pub spec fn Draft.is_from(self, found: [List<Mention>]) -> Bool {
  every mention in @mentions {
    mention.first < found.size and found[mention.first].has(mention)
  }
}

pub spec fn Draft.is_counted(self, index: Index) -> Bool {
  if @selection.values.is_empty() {
    @match_count == index.rows.size
  } else {
    @match_count == @selection.records.size
      and index.lists(@selection.records, row => holds_all(row, @selection.values))
  }
}

pub spec fn Draft.is_priced(self, index: Index, least_costs: [Int]) -> Bool {
  @selection.values == values_of(@mentions)
    and @fit_cost == fit_of(@mentions, @position)
    and @rarity_cost == rarity_of(@selection.values, index)
    and @position < least_costs.size
    and @cost == @fit_cost + @rarity_cost + least_costs[@position]
}

// Whether it's an earlier draft with one more leftover, or one of these mentions.
pub spec fn Draft.follows(self, earlier: Draft, starting: [Mention]) -> Bool {
  (@position == earlier.position + 1 and @mentions == earlier.mentions) or any mention in starting {
    @position == mention.end and @mentions == earlier.mentions + [mention]
  }
}

// Whether `drafts` has each wanted way of going on from this one, or another that's as good.
pub spec fn Draft.is_extended(
  self,
  drafts: [Draft],
  starting: [Mention],
  schema: Schema,
  index: Index,
  needs_matches: Bool,
) -> Bool {
  reaches(drafts, @position + 1, @selection.values, @fit_cost + 3000)
    and every mention in starting {
      values = with_value(@selection.values, mention.value)
      if is_wanted(values, schema, index, needs_matches) {
        reaches(drafts, mention.end, values, @fit_cost + price_of(mention))
      }
    }
}

pub spec fn is_wanted(
  values: [ValueId],
  schema: Schema,
  index: Index,
  needs_matches: Bool,
) -> Bool {
  schema.are_compatible(values) and (index.has_match(values) or not needs_matches)
}

// Whether one of the drafts got to this position with these values, and has cost no more.
pub spec fn reaches(drafts: [Draft], position: Int, values: [ValueId], fit_cost: Int) -> Bool {
  any draft in drafts {
    draft.position == position and draft.selection.values == values and draft.fit_cost <= fit_cost
  }
}

pub spec fn Draft.is_as_good(self, other: Draft) -> Bool {
  is_no_worse(@match_count > 0, @cost, other.match_count > 0, other.cost)
}

pub spec fn are_in_order(mentions: [Mention], token_count: Int) -> Bool {
  every later, mention in mentions {
    mention.first < mention.end <= token_count
      and every earlier in 0..later { mentions[earlier].end <= mention.first }
  }
}

// A draft's count is what a scan of the rows would give.
pub proof fn counts_rows(draft: Draft, index: Index) {
  require draft.is_counted(index)
  claim draft.match_count == index.rows.count(row => holds_all(row, draft.selection.values))

  values = draft.selection.values
  if not values.is_empty() {
    size_is_count(index, draft.selection.records, row => holds_all(row, values))
  }
}
