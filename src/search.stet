// Finds the best ways to divide a query among the values that it mentions.
//
// This is an A* search from the first token to the last. A draft never improves as it's extended:
// it can only lose matches, and its cost already counts the least that the remaining tokens could
// add. So finished drafts leave the queue in their final order.
//
// A query can have exponentially many readings, so each token turns drafts away once it has used
// its share of the effort, and has let enough pass to fill the answer. Those with matches arrive
// first, and each can be finished by leaving the rest over. So if one of them is turned away, no
// reading without matches takes its place.

part proofs/search, proofs/rivals

import ./costs
import ./drafts { Draft, are_in_order, is_wanted, reaches }
import ./index { Index, ValueId, holds_all }
import ./phrases { Mention, is_sorted_by_value }
import ./ranking {
  cost_of, fit_of, is_no_worse, price_of, rarity_never_falls, rarity_of, values_of,
}
import ./schema { Schema }

// Extending a draft takes one unit of effort, and one more for each time that it takes this many
// steps.
const steps_per_effort = 128

pub data Outcome { drafts: List<Draft>, is_exhaustive: Bool }

// The drafts that wait to be extended. Those with matches all go first, whatever they cost.
type Queue { with_matches: Heap<Draft> = Heap(), without_matches: Heap<Draft> = Heap() }
  claim every draft in @with_matches.items() { draft.match_count > 0 }
  claim every draft in @without_matches.items() { draft.match_count == 0 }
  claim is_heap(@with_matches.items(), is_cheaper) and is_heap(@without_matches.items(), is_cheaper)

// Returns up to `limit` readings, best first. Each is the best of those that have its values.
// `mentions` has, for each token, the mentions that start there, in the order of their values.
// `effort` is shared out among the tokens.
pub fn best_drafts(
  schema: Schema,
  index: Index,
  mentions: [List<Mention>],
  limit: Size,
  effort: Size,
) -> Outcome {
  proved require limit > 0, are_placed(mentions, index)
  proved require every starting in mentions { is_sorted_by_value(starting) }
  claim result.drafts.size <= limit
  claim every draft in result.drafts {
    draft.position == mentions.size and draft.is_sound(schema, index) and draft.is_from(mentions)
  }

  claim every draft in result.drafts {
    draft.selection.values == values_of(draft.mentions)
      and draft.cost == cost_of(draft.mentions, mentions.size, index)
  }

  claim matches_come_first(result.drafts)
  claim if rarity_never_falls(index) { are_ranked(result.drafts) }
  claim result.drafts.all_distinct(draft => draft.selection.values)

  claim if result.is_exhaustive and rarity_never_falls(index) {
    every rival: List<Mention> {
      if not rival.is_empty() and is_rival(rival, mentions, schema) {
        leaves_no_room(result.drafts, limit, rival, mentions.size, index)
      }
    }
  }

  var efforts_left: List<Int> = List.filled(mentions.size + 1, effort / max(mentions.size, 1))
  least_costs = least_remaining_costs(mentions)
  is_unrecognized = not mentions_at_least(mentions, 1)

  // Each value alone is a reading with matches, so enough of them leave no room for one without.
  needs_matches = mentions_at_least(mentions, limit)
  var queue = Queue {}, finished = List<Draft>(), is_exhaustive = true
  var visited = List.filled(mentions.size + 1, Set<List<ValueId>>())
  queue.push_all([Draft.blank(index, least_costs)])

  // For proofs, all the drafts that have entered the queue, and those that have left it and passed.
  spec task = Task { schema, index, mentions, least: least_costs, needs_matches }
  spec var queued = queue.items()
  spec var closed = List<Draft>()
  while finished.size < limit and queue.pop() is some(draft) {
    invariant every each in queue.items() { is_valid(each, schema, index, mentions, least_costs) }
    invariant if rarity_never_falls(index) {
      are_ranked(finished) and precede(finished, queue.items())
    }

    invariant every done in finished { visited[mentions.size].has(done.selection.values) }
    invariant if needs_matches {
      every each in queue.items() + finished { each.match_count > 0 }
    }

    invariant task.are_valid(closed) and task.are_extended(closed, queued)
    invariant are_visited(closed, visited) and are_finished(closed, finished, mentions.size)
    invariant if rarity_never_falls(index) { precede(closed, queue.items()) }
    invariant if is_exhaustive and rarity_never_falls(index) {
      none_is_lost(queued, queue.items(), closed)
    }

    // Once a reading without matches is finished, no draft with matches is left.
    invariant every done in finished {
      if done.match_count == 0 {
        every each in queue.items() { each.match_count == 0 }
      }
    }

    // An earlier draft that got here with the same values was at least as good.
    edit passed = visited[draft.position]
    if passed.has(draft.selection.values) {
      proof first_is_cheapest(task, closed, draft)
      continue
    }

    // The draft that has no values takes a place too, so one more than the limit may always pass.
    if passed.size > limit and efforts_left[draft.position] <= 0 {
      is_exhaustive = false
      continue
    }

    passed.add(draft.selection.values)
    spec closed += [draft]
    if draft.position == mentions.size {
      if is_unrecognized or not draft.selection.values.is_empty() { finished.push(draft) }
      continue
    }

    starting = mentions[draft.position]
    var steps = 0
    extensions = draft.extensions(starting, schema, index, least_costs, needs_matches, edit steps)
    efforts_left[draft.position] -= 1 + steps / steps_per_effort
    prove every each in extensions {
      if rarity_never_falls(index) { draft.is_as_good(each) }
    } by {
      never_improves(draft, each, schema, index, mentions, least_costs)
    }

    proof stay_extended(task, closed[..closed.size - 1], draft, queued, extensions)
    spec queued += extensions
    queue.push_all(extensions)
  }

  prove every rival: List<Mention> {
    if is_exhaustive
        and rarity_never_falls(index)
        and not rival.is_empty()
        and is_rival(rival, mentions, schema) {
      leaves_no_room(finished, limit, rival, mentions.size, index)
    }
  } by {
    rival_is_no_better(task, queued, queue.items(), closed, finished, limit, rival)
  }

  Outcome { drafts: finished, is_exhaustive }
}

fn Queue.push_all(edit self, take added: List<Draft>) {
  claim every each in @items() { (old self).items().has(each) or (old added).has(each) }
  claim every each in (old self).items() + old added { @items().has(each) }

  for at, draft in take added {
    invariant every each in (old self).items() + (old added)[..at] { @items().has(each) }
    invariant is_heap(@with_matches.items(), is_cheaper)
      and is_heap(@without_matches.items(), is_cheaper)

    edit heap = if draft.match_count > 0 { @with_matches } else { @without_matches }
    proof drafts_are_ordered(heap.items() + [draft])
    heap.push(draft, is_cheaper)
  }
}

fn Queue.pop(edit self) -> Draft? {
  claim every each in @items() { (old self).items().has(each) }
  claim if result is some(draft) { (old self).items().has(draft) }
  claim if result is some(draft) and draft.match_count == 0 {
    every each in @items() { each.match_count == 0 }
  }

  claim every each in (old self).items() {
    result is some(draft) and draft.is_as_good(each) and (each == draft or @items().has(each))
  }

  proof drafts_are_ordered(@with_matches.items())
  proof drafts_are_ordered(@without_matches.items())
  @with_matches.pop(is_cheaper) else { @without_matches.pop(is_cheaper) }
}

// A tie goes to the draft that's nearer the end, so that the search finishes one before it starts
// on its equals, and then to the values learned first.
fn is_cheaper(a: Draft, b: Draft) -> Bool {
  if a.cost != b.cost { return a.cost < b.cost }
  if a.position != b.position { return a.position > b.position }
  a.selection.values < b.selection.values
}

// Returns whether the query mentions this many different values.
fn mentions_at_least(mentions: [List<Mention>], count: Size) -> Bool {
  claim if result { has_values(mentions, count) }

  var values = Set<ValueId>()
  for starting in mentions {
    invariant every value in values { is_mentioned(value, mentions) }

    for mention in starting {
      invariant every value in values { is_mentioned(value, mentions) }

      values.add(mention.value)
      if values.size >= count {
        proof enough_values(mentions, values.keys(), count)
        return true
      }
    }
  }

  false
}

// Returns the least that the tokens from each position on could cost, if no values clashed.
fn least_remaining_costs(mentions: [List<Mention>]) -> List<Int> {
  proved require every first, starting in mentions {
    every mention in starting { first < mention.end <= mentions.size }
  }

  claim are_least(result, mentions)

  var least = List.filled(mentions.size + 1, 0)
  for position in reverse 0..mentions.size {
    least[position] = costs.leftover_cost + least[position + 1]
    for at, mention in mentions[position] {
      invariant least[mentions.size] == 0 and is_least_at(least, position, mentions[position][..at])

      least[position] = min(least[position], costs.mention_cost(mention) + least[mention.end])
    }
  }

  least
}

// The claims above are written in these terms.

spec fn Queue.items(self) -> [Draft] { @with_matches.items() + @without_matches.items() }

pub spec fn matches_come_first(drafts: [Draft]) -> Bool {
  every later in 0..drafts.size {
    every earlier in 0..later {
      drafts[earlier].match_count > 0 or drafts[later].match_count == 0
    }
  }
}

pub spec fn are_ranked(drafts: [Draft]) -> Bool {
  every later in 0..drafts.size {
    every earlier in 0..later { drafts[earlier].is_as_good(drafts[later]) }
  }
}

// Whether each mention is listed under its first token, and has a value that some record holds.
pub spec fn are_placed(mentions: [List<Mention>], index: Index) -> Bool {
  every first, starting in mentions {
    every mention in starting {
      mention.first == first
        and first < mention.end <= mentions.size
        and index.is_held(mention.value)
    }
  }
}

// Whether it's a division of the query into these mentions, or others that cost more.
pub spec fn is_rival(rival: [Mention], mentions: [List<Mention>], schema: Schema) -> Bool {
  are_in_order(rival, mentions.size)
    and schema.are_compatible(values_of(rival))
    and every mention in rival {
      any each in mentions[mention.first] {
        each.value == mention.value
          and each.end == mention.end
          and price_of(each) <= price_of(mention)
      }
    }
}

// Whether the drafts have a rival's values at no greater cost, or are a full answer without it.
pub spec fn leaves_no_room(
  drafts: [Draft],
  limit: Int,
  rival: [Mention],
  token_count: Int,
  index: Index,
) -> Bool {
  cost = cost_of(rival, token_count, index)
  (any draft in drafts {
    draft.selection.values == values_of(rival) and draft.cost <= cost
  })
    or (drafts.size == limit and every draft in drafts {
      is_no_worse(draft.match_count > 0, draft.cost, index.has_match(values_of(rival)), cost)
    })
}
