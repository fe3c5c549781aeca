// Numbers the catalog's words, and finds those that a typed word could be a misspelling of.

part proofs/vocabulary

import unicode

import ./operators { means_not }
import ./roman_numerals { is_roman }
import ./spelling { distance, is_near, is_ordinary_word, letters, slips }

pub type WordId = Size

// An edit adds, drops or replaces a letter, or swaps two neighbors.
pub type Edits = Size where it <= 2

// A node of a trie, whose root is node 0.
type Node { children: List<(Char, Size)> = [], word: WordId? = none }

// The first `typed_count` letters of the typed word have been read as the path to `node`.
type Alignment { node: Size, typed_count: Size }

const root = Alignment { node: 0, typed_count: 0 }

pub type Vocabulary {
  ids: Map<Text, WordId> = Map(),
  nodes: List<Node> = [Node {}],

  // For proofs, the word that has each number, and the letters that lead to each node.
  pub readonly words: ProofOnly<List<Text>> = proof_only([]),
  paths: ProofOnly<List<List<Char>>> = proof_only([[]]),
}
  claim @words.size == @ids.size and @paths.size == @nodes.size
  claim every word, id in @ids { id < @words.size and @words[id] == word }
  claim @paths.size > 0 and @paths[0].is_empty()
  claim every parent, node in @nodes {
    every child in node.children {
      child.1 < @paths.size and @paths[child.1] == @paths[parent] + [child.0]
    }
  }
  claim every at, node in @nodes {
    if node.word is some(id) {
      id < @words.size and is_ordinary_word(@words[id]) and letters(@words[id]) == @paths[at]
    }
  }

  // No word is missing from the map or the trie, and each path has just one node.
  claim every id, word in @words { @ids.get(word) == id }
  claim every id, word in @words {
    if is_ordinary_word(word) {
      any node in @nodes { node.word == id }
    }
  }
  claim every a in 0..@paths.size {
    every b in 0..@paths.size { a == b or @paths[a] != @paths[b] }
  }
  claim every at in 1..@nodes.size {
    any parent in @nodes {
      any child in parent.children { child.1 == at }
    }
  }

pub fn Vocabulary.new() -> Vocabulary { Vocabulary {} }

// Returns a word's number. New words are numbered from 0.
pub fn Vocabulary.learn(edit self, word: Str) -> WordId {
  claim result < @words.size and @words[result] == word
  claim (old @words).is_prefix_of(@words)

  if @ids.get(word) is some(known) { return known }
  id = @ids.size
  if is_correctable(word) {
    node = @add_path(word)
    prove every known in @words { letters(known) != letters(word) } by {
      letters_differ(known, word)
    }

    @nodes[node].word = id
  }

  @ids[word] = id
  @words = proof_only(@words + [word])
  id
}

// Returns the words that could have been meant, with the fewest edits that lead to each.
pub fn Vocabulary.near(self, word: Str) -> Map<WordId, Edits> {
  claim lists_near(result, word, @words)

  proof no_distance_to_itself(letters(word))
  var found = Map<WordId, Edits>()
  if @ids.get(word) is some(exact) { found[exact] = 0 }
  if not is_correctable(word) or means_not(word) { return found }

  // Each round spends one more edit, so an alignment is first reached with the fewest.
  typed = word.char_list()
  max_edits = allowed_edits(typed.size)
  var seen = Set<Alignment>(), pending: List<Alignment> = [root]
  for edits in 0..max_edits + 1 {
    // The earlier rounds saw just the alignments that need fewer edits.
    invariant every each: Alignment { seen.has(each) == @is_within(typed, each, edits - 1) }
    invariant @are_within(typed, pending, edits)
    invariant seen.has(root) or pending.has(root)
    invariant edits > max_edits or @has_edits(typed, seen, seen, pending)
    invariant @has_words(typed, seen, found) and @has_distances(word, found, max_edits)

    var edited = List<Alignment>()
    proof moves_cost(self, typed, edits - 1)
    proof moves_cost(self, typed, edits)
    spec earlier = seen
    while pending.pop() is some(here) {
      invariant every each in earlier { seen.has(each) }
      invariant every each in seen { @is_within(typed, each, edits) }
      invariant @are_within(typed, pending, edits) and @are_within(typed, edited, edits + 1)
      invariant seen.has(root) or pending.has(root)
      invariant @has_steps(typed, seen, pending) and @has_edits(typed, earlier, seen, pending)
      invariant edits == max_edits or @has_edits(typed, seen, seen, pending + edited)
      invariant @has_words(typed, seen, found) and @has_distances(word, found, max_edits)

      if not seen.add(here) { continue }
      prove @is_within(typed, here, edits) and not @is_within(typed, here, edits - 1)
      if here.typed_count == typed.size and @nodes[here.node].word is some(id) { found[id] = edits }
      if typed.get(here.typed_count) is some(letter) and @follow(here, letter) is some(next) {
        prove @is_step(typed, here, next)
        pending.push(next)
      }

      if edits < max_edits { @push_edits(edit edited, here, typed) }
    }

    prove every each: Alignment {
      if @is_within(typed, each, edits) { seen.has(each) }
    } by {
      round_is_complete(self, typed, seen, edits, each)
    }

    pending = edited
  }

  proof all_are_found(self, word, seen, found, max_edits)
  found
}

// One edit turns a short word into too many others.
table allowed_edits(letter_count: Size) -> Edits {
  0..=3 => 0
  4..=7 => 1
  else  => 2
}

// A size or a model number that differs by a digit names another product, and so does Rocky VIII.
fn is_correctable(word: Str) -> Bool {
  claim result == is_ordinary_word(word)

  chars = word.char_list()
  not chars.any(unicode.is_digit) and not is_roman(chars)
}

// Adds every alignment that's one edit from `here`.
fn Vocabulary.push_edits(self, edit edited: List<Alignment>, here: Alignment, typed: [Char]) {
  proved require @is_inside(typed, here)
  claim every each in edited { (old edited).has(each) or @is_edit(typed, here, each) }
  claim every each in old edited { edited.has(each) }
  claim every next: Alignment {
    if @is_edit(typed, here, next) { edited.has(next) }
  }

  rest = typed[here.typed_count..]

  // A letter was left out, or another was typed in its place.
  children = @nodes[here.node].children
  prove every at, path in @paths {
    if is_child(@paths[here.node], path) {
      any child in children { child.1 == at }
    }
  }

  for done, (_, node) in children {
    invariant every child in children[..done] {
      every next: Alignment {
        if next.node == child.1
            and here.typed_count <= next.typed_count <= min(here.typed_count + 1, typed.size) {
          edited.has(next)
        }
      }
    }

    edited.push(Alignment { node, typed_count: here.typed_count })
    if not rest.is_empty() {
      edited.push(Alignment { node, typed_count: here.typed_count + 1 })
    }
  }

  // A letter was added.
  if not rest.is_empty() {
    edited.push(Alignment { ..here, typed_count: here.typed_count + 1 })
  }

  // Two letters were swapped.
  [first, second, ..] = rest else return
  prove every at, path in @paths {
    if path == @paths[here.node] + [second] + [first] {
      @paths[@parent(at)] == @paths[here.node] + [second]
    }
  }

  if @follow(here, second) is some(middle) and @follow(middle, first) is some(swapped) {
    edited.push(swapped)
  }
}

fn Vocabulary.follow(self, here: Alignment, letter: Char) -> Alignment? {
  proved require here.node < @paths.size
  claim every next: Alignment {
    (result == next)
      == (next.typed_count == here.typed_count + 1
        and next.node < @paths.size
        and @paths[next.node] == @paths[here.node] + [letter])
  }

  Alignment { node: try @child(here.node, letter), typed_count: here.typed_count + 1 }
}

fn Vocabulary.child(self, node: Size, letter: Char) -> Size? {
  proved require node < @paths.size
  claim if result is some(child) {
    child < @paths.size and @paths[child] == @paths[node] + [letter]
  }

  claim every at, path in @paths {
    if path == @paths[node] + [letter] { result == at }
  }

  @nodes[node].children.first_where(child => child.0 == letter).map(child => child.1)
}

// Returns the node that a word leads to, and adds any on the way that are missing.
fn Vocabulary.add_path(edit self, word: Str) -> Size {
  claim result < @paths.size and @paths[result] == letters(word)
  claim @words == old @words and identical(@ids, old @ids)

  var node: Size = 0
  for letter in word.chars {
    invariant node < @paths.size and @paths[node] + letters(_rest) == letters(word)

    node = @child(node, letter) else { @add_child(node, letter) }
  }

  node
}

fn Vocabulary.add_child(edit self, parent: Size, letter: Char) -> Size {
  proved require parent < @paths.size, not @paths.has(@paths[parent] + [letter])
  claim result == old @paths.size and @paths == old @paths + [(old @paths)[parent] + [letter]]
  claim @words == old @words and identical(@ids, old @ids)

  child = @nodes.size
  @nodes.push(Node {})
  @nodes[parent].children.push((letter, child))
  @paths = proof_only(@paths + [@paths[parent] + [letter]])
  child
}

// Whether `found` has the numbers of just those words that are near a typed one, with their edits.
pub spec fn lists_near(found: Map<WordId, Edits>, typed: Str, words: [Text]) -> Bool {
  (every id, edits in found {
    id < words.size and is_near(typed, words[id]) and edits == slips(typed, words[id])
  })
    and every id, word in words {
      if is_near(typed, word) { found.has(id) }
    }
}
