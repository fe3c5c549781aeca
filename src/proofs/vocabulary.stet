// Why `near` finds just the words that it should.

part of vocabulary

// Whether this many edits, or fewer, turn the letters that have been read into the node's path.
spec fn Vocabulary.is_within(self, typed: [Char], here: Alignment, edits: Int) -> Bool {
  @is_inside(typed, here) and distance(typed[..here.typed_count], @paths[here.node]) <= edits
}

spec fn Vocabulary.is_inside(self, typed: [Char], here: Alignment) -> Bool {
  here.node < @paths.size and here.typed_count <= typed.size
}

// Whether `next` comes from `here` by reading one letter as it was typed.
spec fn Vocabulary.is_step(self, typed: [Char], here: Alignment, next: Alignment) -> Bool {
  @is_inside(typed, here)
    and @is_inside(typed, next)
    and next.typed_count == here.typed_count + 1
    and @paths[next.node] == @paths[here.node] + [typed[here.typed_count]]
}

// Whether `next` comes from `here` by one edit.
spec fn Vocabulary.is_edit(self, typed: [Char], here: Alignment, next: Alignment) -> Bool {
  if not (@is_inside(typed, here) and @is_inside(typed, next)) { return false }
  at = here.typed_count
  from = @paths[here.node]
  to = @paths[next.node]
  (at <= next.typed_count <= at + 1 and is_child(from, to))
    or (next.typed_count == at + 1 and next.node == here.node)
    or (next.typed_count == at + 2 and to == from + [typed[at + 1]] + [typed[at]])
}

spec fn is_child(parent: [Char], path: [Char]) -> Bool {
  path.size > 0 and path[..path.size - 1] == parent
}

spec fn Vocabulary.are_within(self, typed: [Char], alignments: [Alignment], edits: Int) -> Bool {
  every each in alignments { @is_within(typed, each, edits) }
}

// Whether each alignment that's a step from one that was seen has been seen too, or is waiting.
spec fn Vocabulary.has_steps(
  self,
  typed: [Char],
  seen: Set<Alignment>,
  waiting: [Alignment],
) -> Bool {
  every each in seen {
    every next: Alignment {
      if @is_step(typed, each, next) { seen.has(next) or waiting.has(next) }
    }
  }
}

// The same, for each that's an edit from one of the `sources`.
spec fn Vocabulary.has_edits(
  self,
  typed: [Char],
  sources: Set<Alignment>,
  seen: Set<Alignment>,
  waiting: [Alignment],
) -> Bool {
  every each in sources {
    every next: Alignment {
      if @is_edit(typed, each, next) { seen.has(next) or waiting.has(next) }
    }
  }
}

// Whether `found` has each word at which one of these alignments ends.
spec fn Vocabulary.has_words(
  self,
  typed: [Char],
  seen: Set<Alignment>,
  found: Map<WordId, Edits>,
) -> Bool {
  every each in seen {
    if each.typed_count == typed.size
        and each.node < @nodes.size
        and @nodes[each.node].word is some(id) {
      found.has(id)
    }
  }
}

spec fn Vocabulary.has_distances(
  self,
  word: Str,
  found: Map<WordId, Edits>,
  max_edits: Int,
) -> Bool {
  (every id, edits in found {
    id < @words.size and is_near(word, @words[id]) and edits == slips(word, @words[id]) <= max_edits
  }) and every id, known in @words { known != word or found.has(id) }
}

proof fn no_distance_to_itself(word: [Char]) {
  claim distance(word, word) == 0

  if word.size > 0 { no_distance_to_itself(word[..word.size - 1]) }
}

// A step costs nothing, and an edit costs at most one.
proof fn moves_cost(vocabulary: Vocabulary, typed: [Char], edits: Int) {
  claim every here: Alignment {
    every next: Alignment {
      if vocabulary.is_within(typed, here, edits) and vocabulary.is_step(typed, here, next) {
        vocabulary.is_within(typed, next, edits)
      }
    }
  }

  claim every here: Alignment {
    every next: Alignment {
      if vocabulary.is_within(typed, here, edits) and vocabulary.is_edit(typed, here, next) {
        vocabulary.is_within(typed, next, edits + 1)
      }
    }
  }
}

spec fn Vocabulary.parent(self, node: Size) -> Size {
  claim if 0 < node < @paths.size {
    result < @paths.size and is_child(@paths[result], @paths[node])
  }

  @nodes.find_where(each => each.children.any(child => child.1 == node)) else 0
}

// An alignment comes from a shorter one, by a free step or by an edit.
proof fn has_source(vocabulary: Vocabulary, typed: [Char], edits: Int, here: Alignment) {
  require vocabulary.is_within(typed, here, edits), here != root
  claim any source: Alignment { vocabulary.is_source(typed, source, here, edits) }

  count = here.typed_count
  parent = vocabulary.parent(here.node)
  added = Alignment { node: here.node, typed_count: max(count - 1, 0) }
  dropped = Alignment { node: parent, typed_count: count }
  replaced = Alignment { node: parent, typed_count: max(count - 1, 0) }
  swapped = Alignment { node: vocabulary.parent(parent), typed_count: max(count - 2, 0) }
  prove vocabulary.is_source(typed, added, here, edits)
    or vocabulary.is_source(typed, dropped, here, edits)
    or vocabulary.is_source(typed, replaced, here, edits)
    or vocabulary.is_source(typed, swapped, here, edits)
}

spec fn Vocabulary.is_source(
  self,
  typed: [Char],
  source: Alignment,
  here: Alignment,
  edits: Int,
) -> Bool {
  (@is_step(typed, source, here) and @is_within(typed, source, edits))
    or (@is_edit(typed, source, here) and @is_within(typed, source, edits - 1))
}

// Once nothing is pending, each alignment within the round's edits has been seen.
proof fn round_is_complete(
  vocabulary: Vocabulary,
  typed: [Char],
  seen: Set<Alignment>,
  edits: Int,
  here: Alignment,
) {
  decreases here.typed_count
  require vocabulary.is_within(typed, here, edits), seen.has(root)
  require every each in seen {
    every next: Alignment {
      if vocabulary.is_step(typed, each, next) { seen.has(next) }
    }
  }

  require every each: Alignment {
    every next: Alignment {
      if vocabulary.is_within(typed, each, edits - 1) and vocabulary.is_edit(typed, each, next) {
        seen.has(next)
      }
    }
  }

  claim seen.has(here)

  if here != root {
    has_source(vocabulary, typed, edits, here)
    prove every source: Alignment {
      if vocabulary.is_step(typed, source, here) and vocabulary.is_within(typed, source, edits) {
        seen.has(source)
      }
    } by {
      round_is_complete(vocabulary, typed, seen, edits, source)
    }
  }
}

proof fn all_are_found(
  vocabulary: Vocabulary,
  word: Str,
  seen: Set<Alignment>,
  found: Map<WordId, Edits>,
  max_edits: Int,
) {
  require max_edits == min(letters(word).size / 4, 2)
  require every each: Alignment {
    seen.has(each) == vocabulary.is_within(letters(word), each, max_edits)
  }

  require vocabulary.has_words(letters(word), seen, found),
    vocabulary.has_distances(word, found, max_edits)
  claim lists_near(found, word, vocabulary.words)

  prove every at, node in vocabulary.nodes {
    if node.word is some(id) and slips(word, vocabulary.words[id]) <= max_edits { found.has(id) }
  } by {
    prove vocabulary.is_within(
      letters(word),
      Alignment { node: at, typed_count: letters(word).size },
      max_edits,
    )
  }
}

proof fn letters_differ(a: Str, b: Str) {
  require a != b, a.size <= Size.max_items(), b.size <= Size.max_items()
  claim letters(a) != letters(b)

  utf8_back(a, b)
  prove a.char_list() != b.char_list()
}
