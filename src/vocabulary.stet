// Numbers the catalog's words, and finds those that a typed word could be a misspelling of.

part proofs/vocabulary

import unicode

import ./spelling { distance, has_no_digit, is_near, letters, slips }

pub type WordId = Size

// An edit adds, drops or replaces a letter, or swaps two neighbors.
pub type Edits = Size where it <= 2

// A node of a trie, whose root is node 0.
type Node { children: List<(Char, Size)> = [], word: WordId? = none }

// The first `typed_count` letters of the typed word have been read as the path to `node`.
type Alignment { node: Size, typed_count: Size }

pub type Vocabulary {
  ids: Map<Text, WordId> = Map(),
  nodes: List<Node> = [Node {}],

  // For proofs, the word that has each number, and the letters that lead to each node.
  pub readonly words: ProofOnly<List<Text>> = proof_only([]),
  paths: ProofOnly<List<List<Char>>> = proof_only([[]]),
}
  claim @words.size == @ids.size and @paths.size == @nodes.size
  claim every word, id in @ids { id < @words.size and @words[id] == word }
  claim @paths.size > 0 and @paths[0].is_empty()
  claim every parent, node in @nodes {
    every child in node.children {
      child.1 < @paths.size and @paths[child.1] == @paths[parent] + [child.0]
    }
  }
  claim every at, node in @nodes {
    if node.word is some(id) {
      id < @words.size and has_no_digit(@words[id]) and letters(@words[id]) == @paths[at]
    }
  }

pub fn Vocabulary.new() -> Vocabulary { Vocabulary {} }

// Returns a word's number. New words are numbered from 0.
pub fn Vocabulary.learn(edit self, word: Str) -> WordId {
  claim result < @words.size and @words[result] == word
  claim (old @words).is_prefix_of(@words)

  if @ids.get(word) is some(known) { return known }
  id = @ids.size
  if is_correctable(word) {
    node = @add_path(word)
    @nodes[node].word = id
  }

  @ids[word] = id
  @words = proof_only(@words + [word])
  id
}

// Returns the words that could have been meant, with the fewest edits that lead to each.
pub fn Vocabulary.near(self, word: Str) -> Map<WordId, Edits> {
  claim every id, edits in result {
    id < @words.size and is_near(word, @words[id]) and slips(word, @words[id]) <= edits
  }

  proof no_distance_to_itself(letters(word))
  var found = Map<WordId, Edits>()
  if @ids.get(word) is some(exact) { found[exact] = 0 }
  if not is_correctable(word) { return found }

  // Each round spends one more edit, so an alignment is first reached with the fewest.
  typed = word.char_list()
  max_edits = allowed_edits(typed.size)
  var seen = Set<Alignment>(), pending: List<Alignment> = [Alignment { node: 0, typed_count: 0 }]
  for edits in 0..=max_edits {
    invariant every each in pending { @is_within(typed, each, edits) }
    invariant every id, needed in found {
      id < @words.size and is_near(word, @words[id]) and slips(word, @words[id]) <= needed
    }

    var edited = List<Alignment>()
    while pending.pop() is some(here) {
      invariant every each in pending { @is_within(typed, each, edits) }
      invariant every id, needed in found {
        id < @words.size and is_near(word, @words[id]) and slips(word, @words[id]) <= needed
      }

      invariant every each in edited { @is_within(typed, each, edits + 1) }

      if not seen.add(here) { continue }
      if here.typed_count == typed.size and @nodes[here.node].word is some(id) { found[id] = edits }
      if typed.get(here.typed_count) is some(letter) and @follow(here, letter) is some(next) {
        proof step_is_free(self, typed, here, next, edits)
        pending.push(next)
      }

      prove every next: Alignment {
        if @is_edit(typed, here, next) { @is_within(typed, next, edits + 1) }
      } by {
        edit_costs_one(self, typed, here, next, edits)
      }

      if edits < max_edits { @push_edits(edit edited, here, typed) }
    }

    pending = edited
  }

  found
}

// One edit turns a short word into too many others.
table allowed_edits(letter_count: Size) -> Edits {
  0..=3 => 0
  4..=7 => 1
  else  => 2
}

// A size or a model number that differs by a digit names another product.
fn is_correctable(word: Str) -> Bool {
  claim result == has_no_digit(word)

  not word.char_list().any(unicode.is_digit)
}

// Adds every alignment that's one edit from `here`.
fn Vocabulary.push_edits(self, edit edited: List<Alignment>, here: Alignment, typed: [Char]) {
  proved require @is_inside(typed, here)
  claim every each in edited { (old edited).has(each) or @is_edit(typed, here, each) }

  rest = typed[here.typed_count..]

  // A letter was left out, or another was typed in its place.
  for (_, node) in @nodes[here.node].children {
    edited.push(Alignment { node, typed_count: here.typed_count })
    if not rest.is_empty() {
      edited.push(Alignment { node, typed_count: here.typed_count + 1 })
    }
  }

  // A letter was added.
  if not rest.is_empty() {
    edited.push(Alignment { ..here, typed_count: here.typed_count + 1 })
  }

  // Two letters were swapped.
  [first, second, ..] = rest else return
  if @follow(here, second) is some(middle) and @follow(middle, first) is some(swapped) {
    edited.push(swapped)
  }
}

fn Vocabulary.follow(self, here: Alignment, letter: Char) -> Alignment? {
  Alignment { node: try @child(here.node, letter), typed_count: here.typed_count + 1 }
}

fn Vocabulary.child(self, node: Size, letter: Char) -> Size? {
  claim if result is some(child) {
    child < @paths.size and @paths[child] == @paths[node] + [letter]
  }

  @nodes[node].children.first_where(child => child.0 == letter).map(child => child.1)
}

// Returns the node that a word leads to, and adds any on the way that are missing.
fn Vocabulary.add_path(edit self, word: Str) -> Size {
  claim result < @paths.size and @paths[result] == letters(word)
  claim @words == old @words and identical(@ids, old @ids)

  var node: Size = 0
  for letter in word.chars {
    invariant node < @paths.size and @paths[node] + letters(_rest) == letters(word)

    node = @child(node, letter) else { @add_child(node, letter) }
  }

  node
}

fn Vocabulary.add_child(edit self, parent: Size, letter: Char) -> Size {
  proved require parent < @paths.size
  claim result == old @paths.size and @paths == old @paths + [(old @paths)[parent] + [letter]]
  claim @words == old @words and identical(@ids, old @ids)

  child = @nodes.size
  @nodes.push(Node {})
  @nodes[parent].children.push((letter, child))
  @paths = proof_only(@paths + [@paths[parent] + [letter]])
  child
}
