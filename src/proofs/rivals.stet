// Why a search that turned no draft away has missed nothing better than what it finished.
//
// Follow a rival from its first token. Each closed draft was extended in every way, so the rival is
// matched step by step until it meets a draft that's still waiting. Nothing that's waiting is
// better than what's finished, and the rival only gets worse from there.

part of search

// What stays the same throughout a search.
spec data Task {
  schema: Schema,
  index: Index,
  mentions: List<List<Mention>>,
  least: List<Int>,
  needs_matches: Bool,
}

spec fn Task.are_valid(self, drafts: [Draft]) -> Bool {
  every draft in drafts { is_valid(draft, @schema, @index, @mentions, @least) }
}

spec fn Task.are_extended(self, closed: [Draft], queued: [Draft]) -> Bool {
  reaches(queued, 0, [], 0) and every draft in closed {
    draft.position >= @mentions.size
      or draft.is_extended(queued, @mentions[draft.position], @schema, @index, @needs_matches)
  }
}

spec fn are_visited(closed: [Draft], visited: [Set<List<ValueId>>]) -> Bool {
  every position, passed in visited {
    every values in passed {
      any draft in closed {
        draft.position == position and draft.selection.values == values
      }
    }
  }
}

spec fn are_finished(closed: [Draft], finished: [Draft], token_count: Int) -> Bool {
  every draft in closed {
    draft.position != token_count or draft.selection.values.is_empty() or finished.has(draft)
  }
}

spec fn none_is_lost(queued: [Draft], waiting: [Draft], closed: [Draft]) -> Bool {
  every draft in queued {
    waiting.has(draft) or reaches(closed, draft.position, draft.selection.values, draft.fit_cost)
  }
}

// What's known between two rounds of a search that has turned no draft away.
spec fn Task.is_thorough(self, queued: [Draft], waiting: [Draft], closed: [Draft]) -> Bool {
  are_placed(@mentions, @index)
    and are_least(@least, @mentions)
    and rarity_never_falls(@index)
    and @are_valid(waiting)
    and @are_valid(closed)
    and @are_extended(closed, queued)
    and none_is_lost(queued, waiting, closed)
}

// Whether a draft is as good as one would be that had divided the tokens before `position` this
// way.
spec fn Task.is_as_good(self, draft: Draft, rival: [Mention], position: Int) -> Bool {
  0 <= position < @least.size
    and is_no_worse(
      draft.match_count > 0,
      draft.cost,
      @index.has_match(values_of(rival)),
      cost_of(rival, position, @index) + @least[position],
    )
}

spec fn is_mentioned(value: ValueId, mentions: [List<Mention>]) -> Bool {
  any starting in mentions {
    any mention in starting { mention.value == value }
  }
}

spec fn are_enough(values: [ValueId], mentions: [List<Mention>], count: Int) -> Bool {
  values.size >= count
    and values.all_distinct(value => value)
    and every value in values { is_mentioned(value, mentions) }
}

spec fn has_values(mentions: [List<Mention>], count: Int) -> Bool {
  any values: List<ValueId> { are_enough(values, mentions, count) }
}

proof fn enough_values(mentions: [List<Mention>], values: List<ValueId>, count: Int) {
  require values.size <= Size.max_items(), are_enough(values, mentions, count)
  claim has_values(mentions, count)
}

proof fn count_shows_match(draft: Draft, index: Index) {
  require draft.is_counted(index)
  claim (draft.match_count > 0) == index.has_match(draft.selection.values)
}

proof fn counts_show_matches(task: Task, drafts: [Draft]) {
  require task.are_valid(drafts)
  claim every draft in drafts {
    (draft.match_count > 0) == task.index.has_match(draft.selection.values)
  } by {
    count_shows_match(draft, task.index)
  }
}

// Drafts with the same position and values differ only in their fit, so the first one's is best.
proof fn first_is_cheapest(task: Task, closed: [Draft], draft: Draft) {
  require task.are_valid(closed), task.are_valid([draft])
  require any each in closed {
    each.position == draft.position and each.selection.values == draft.selection.values
  }

  claim if every each in closed { each.is_as_good(draft) } {
    reaches(closed, draft.position, draft.selection.values, draft.fit_cost)
  }

  counts_show_matches(task, closed)
}

proof fn stay_extended(task: Task, closed: [Draft], draft: Draft, queued: [Draft], added: [Draft]) {
  require task.are_extended(closed, queued), draft.position < task.mentions.size
  require draft.is_extended(
    added,
    task.mentions[draft.position],
    task.schema,
    task.index,
    task.needs_matches,
  )
  claim task.are_extended(closed + [draft], queued + added)
}

// A division that's better than every waiting draft has been matched by a closed one.
proof fn rival_is_matched(
  task: Task,
  queued: [Draft],
  waiting: [Draft],
  closed: [Draft],
  rival: [Mention],
  position: Int,
) {
  decreases position
  require task.is_thorough(queued, waiting, closed), 0 <= position <= task.mentions.size
  require rival.size <= Size.max_items(),
    is_rival(rival, task.mentions, task.schema),
    are_in_order(rival, position)
  require not task.needs_matches or task.index.has_match(values_of(rival))
  require every draft in waiting { not task.is_as_good(draft, rival, position) }
  claim reaches(closed, position, values_of(rival), fit_of(rival, position))

  if rival.last() is some(last) and last.end == position {
    shorter = rival[..rival.size - 1]
    shorter_is_better(task, rival, waiting)
    rival_is_matched(task, queued, waiting, closed, shorter, last.first)
    mention_is_queued(task, queued, closed, rival)
  } else if position > 0 {
    rival_is_matched(task, queued, waiting, closed, rival, position - 1)
  }

  prove reaches(queued, position, values_of(rival), fit_of(rival, position))
  counts_show_matches(task, waiting)
}

proof fn shorter_is_better(task: Task, rival: [Mention], waiting: [Draft]) {
  require are_placed(task.mentions, task.index),
    are_least(task.least, task.mentions),
    rarity_never_falls(task.index)
  require 0 < rival.size <= Size.max_items(), is_rival(rival, task.mentions, task.schema)

  spec shorter = rival[..rival.size - 1]
  spec last = rival[rival.size - 1]
  claim is_rival(shorter, task.mentions, task.schema) and are_in_order(shorter, last.first)
  claim if task.index.has_match(values_of(rival)) { task.index.has_match(values_of(shorter)) }
  claim every draft in waiting {
    if task.is_as_good(draft, shorter, last.first) { task.is_as_good(draft, rival, last.end) }
  }

  // The last mention costs at least what it takes off the estimate for the rest.
  prove task.least[last.first] <= price_of(last) + task.least[last.end]
  ranking.last_mention_adds_rarity(rival, task.index)
}

proof fn mention_is_queued(task: Task, queued: [Draft], closed: [Draft], rival: [Mention]) {
  require task.are_extended(closed, queued),
    rival.size > 0,
    is_rival(rival, task.mentions, task.schema)
  require not task.needs_matches or task.index.has_match(values_of(rival))

  spec shorter = rival[..rival.size - 1]
  spec last = rival[rival.size - 1]

  require reaches(closed, last.first, values_of(shorter), fit_of(shorter, last.first))

  claim reaches(queued, last.end, values_of(rival), fit_of(rival, last.end))
}

proof fn rival_is_no_better(
  task: Task,
  queued: [Draft],
  waiting: [Draft],
  closed: [Draft],
  finished: [Draft],
  limit: Int,
  rival: [Mention],
) {
  require task.is_thorough(queued, waiting, closed),
    are_finished(closed, finished, task.mentions.size)
  require precede(finished, waiting),
    finished.size <= limit,
    finished.size == limit or waiting.is_empty()
  require if task.needs_matches {
    has_values(task.mentions, limit) and every draft in finished { draft.match_count > 0 }
  }

  require 0 < rival.size <= Size.max_items(), is_rival(rival, task.mentions, task.schema)
  claim leaves_no_room(finished, limit, rival, task.mentions.size, task.index)

  if task.needs_matches and not task.index.has_match(values_of(rival)) {
    prove every values: List<ValueId> {
      if waiting.is_empty() and are_enough(values, task.mentions, limit) { finished.size >= limit }
    } by {
      single_values_fill_it(task, queued, closed, finished, values, limit)
    }
  } else if not waiting.any(draft => task.is_as_good(draft, rival, task.mentions.size)) {
    rival_is_matched(task, queued, waiting, closed, rival, task.mentions.size)
  }
}

// Once the queue is empty, each mentioned value alone has been finished.
proof fn single_values_fill_it(
  task: Task,
  queued: [Draft],
  closed: [Draft],
  finished: [Draft],
  values: [ValueId],
  limit: Int,
) {
  require task.is_thorough(queued, [], closed), are_finished(closed, finished, task.mentions.size)
  require are_enough(values, task.mentions, limit)
  claim finished.size >= limit

  filters = finished.map(draft => draft.selection.values.first() else 0)
  prove every starting in task.mentions {
    every mention in starting { filters.has(mention.value) }
  } by {
    prove task.index.has_match([mention.value])
    rival_is_matched(task, queued, [], closed, [mention], task.mentions.size)
  }

  pigeonhole(values, value => value, filters)
}
