// Why `near` finds just the words that it should.

part of vocabulary

// Whether this many edits, or fewer, turn the letters that have been read into the node's path.
spec fn Vocabulary.is_within(self, typed: [Char], here: Alignment, edits: Int) -> Bool {
  @is_inside(typed, here) and distance(typed[..here.typed_count], @paths[here.node]) <= edits
}

spec fn Vocabulary.is_inside(self, typed: [Char], here: Alignment) -> Bool {
  here.node < @paths.size and here.typed_count <= typed.size
}

// Whether `next` comes from `here` by reading one letter as it was typed.
spec fn Vocabulary.is_step(self, typed: [Char], here: Alignment, next: Alignment) -> Bool {
  @is_inside(typed, here)
    and @is_inside(typed, next)
    and next.typed_count == here.typed_count + 1
    and @paths[next.node] == @paths[here.node] + [typed[here.typed_count]]
}

// Whether `next` comes from `here` by one edit.
spec fn Vocabulary.is_edit(self, typed: [Char], here: Alignment, next: Alignment) -> Bool {
  if not (@is_inside(typed, here) and @is_inside(typed, next)) { return false }
  at = here.typed_count
  from = @paths[here.node]
  to = @paths[next.node]
  (at <= next.typed_count <= at + 1 and is_child(from, to))
    or (next.typed_count == at + 1 and next.node == here.node)
    or (next.typed_count == at + 2 and to == from + [typed[at + 1]] + [typed[at]])
}

spec fn is_child(parent: [Char], path: [Char]) -> Bool {
  path.size > 0 and path[..path.size - 1] == parent
}

proof fn step_is_free(
  vocabulary: Vocabulary,
  typed: [Char],
  here: Alignment,
  next: Alignment,
  edits: Int,
) {
  require vocabulary.is_within(typed, here, edits), vocabulary.is_step(typed, here, next)
  claim vocabulary.is_within(typed, next, edits)
}

proof fn edit_costs_one(
  vocabulary: Vocabulary,
  typed: [Char],
  here: Alignment,
  next: Alignment,
  edits: Int,
) {
  require vocabulary.is_within(typed, here, edits)
  claim if vocabulary.is_edit(typed, here, next) { vocabulary.is_within(typed, next, edits + 1) }
}

proof fn no_distance_to_itself(word: [Char]) {
  claim distance(word, word) == 0

  if word.size > 0 { no_distance_to_itself(word[..word.size - 1]) }
}
