// Why the search finishes the best drafts first.

part of search

spec fn is_valid(
  draft: Draft,
  schema: Schema,
  index: Index,
  mentions: [List<Mention>],
  least: [Int],
) -> Bool {
  draft.is_sound(schema, index) and draft.is_from(mentions) and draft.is_priced(index, least)
}

spec fn precede(earlier: [Draft], later: [Draft]) -> Bool {
  every a in earlier {
    every b in later { a.is_as_good(b) }
  }
}

// Whether no leftover or mention lowers the estimate for the rest by more than it costs.
spec fn are_least(least: [Int], mentions: [List<Mention>]) -> Bool {
  least.size == mentions.size + 1
    and least[mentions.size] == 0
    and every first, starting in mentions { is_least_at(least, first, starting) }
}

spec fn is_least_at(least: [Int], first: Int, starting: [Mention]) -> Bool {
  0 <= first < least.size - 1
    and least[first] <= 3000 + least[first + 1]
    and every mention in starting {
      first < mention.end < least.size and least[first] <= price_of(mention) + least[mention.end]
    }
}

proof fn drafts_are_ordered(drafts: [Draft]) { claim is_strict_weak_order(drafts, is_cheaper) }

proof fn never_improves(
  draft: Draft,
  extended: Draft,
  schema: Schema,
  index: Index,
  mentions: [List<Mention>],
  least: [Int],
) {
  require are_placed(mentions, index), are_least(least, mentions), rarity_never_falls(index)
  require is_valid(draft, schema, index, mentions, least),
    is_valid(extended, schema, index, mentions, least)
  require draft.position < mentions.size, extended.follows(draft, mentions[draft.position])
  claim draft.cost <= extended.cost

  if extended.mentions != draft.mentions {
    ranking.last_mention_adds_rarity(extended.mentions, index)
  }
}
