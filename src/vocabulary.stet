// Numbers the catalog's words, and finds those that a typed word could be a misspelling of.

import unicode

pub type WordId = Size

// An edit adds, drops or replaces a letter, or swaps two neighbors.
pub type Edits = Size where it <= 2

// A node of a trie, whose root is node 0.
type Node { children: List<(Char, Size)> = [], word: WordId? = none }

// The first `typed_count` letters of the typed word have been read as the path to `node`.
type Alignment { node: Size, typed_count: Size }

pub type Vocabulary { ids: Map<Text, WordId> = Map(), nodes: List<Node> = [Node {}] }

pub fn Vocabulary.new() -> Vocabulary { Vocabulary {} }

// Returns a word's number. New words are numbered from 0.
pub fn Vocabulary.learn(edit self, word: Str) -> WordId {
  if @ids.get(word) is some(known) { return known }
  id = @ids.size
  @ids[word] = id
  if is_correctable(word) { @add_to_trie(word, id) }
  id
}

// Returns the words that could have been meant, with the fewest edits that lead to each.
pub fn Vocabulary.near(self, word: Str) -> Map<WordId, Edits> {
  var found = Map<WordId, Edits>()
  if @ids.get(word) is some(exact) { found[exact] = 0 }
  if not is_correctable(word) { return found }

  // Each round spends one more edit, so an alignment is first reached with the fewest.
  typed = word.char_list()
  max_edits = allowed_edits(typed.size)
  var seen = Set<Alignment>(), pending: List<Alignment> = [Alignment { node: 0, typed_count: 0 }]
  for edits in 0..=max_edits {
    var edited = List<Alignment>()
    while pending.pop() is some(here) {
      if not seen.add(here) { continue }
      if here.typed_count == typed.size and @nodes[here.node].word is some(id) { found[id] = edits }
      if typed.get(here.typed_count) is some(letter) and @follow(here, letter) is some(next) {
        pending.push(next)
      }

      if edits < max_edits { @push_edits(edit edited, here, typed[here.typed_count..]) }
    }

    pending = edited
  }

  found
}

// One edit turns a short word into too many others.
table allowed_edits(letter_count: Size) -> Edits {
  0..=3 => 0
  4..=7 => 1
  else  => 2
}

// A size or a model number that differs by a digit names another product.
fn is_correctable(word: Str) -> Bool { not word.char_list().any(unicode.is_digit) }

// Adds every alignment that's one edit from `here`.
fn Vocabulary.push_edits(self, edit edited: List<Alignment>, here: Alignment, rest: [Char]) {
  // A letter was left out, or another was typed in its place.
  for (_, node) in @nodes[here.node].children {
    edited.push(Alignment { node, typed_count: here.typed_count })
    if not rest.is_empty() {
      edited.push(Alignment { node, typed_count: here.typed_count + 1 })
    }
  }

  // A letter was added.
  if not rest.is_empty() {
    edited.push(Alignment { ..here, typed_count: here.typed_count + 1 })
  }

  // Two letters were swapped.
  [first, second, ..] = rest else return
  if @follow(here, second) is some(middle) and @follow(middle, first) is some(swapped) {
    edited.push(swapped)
  }
}

fn Vocabulary.follow(self, here: Alignment, letter: Char) -> Alignment? {
  Alignment { node: try @child(here.node, letter), typed_count: here.typed_count + 1 }
}

fn Vocabulary.child(self, node: Size, letter: Char) -> Size? {
  @nodes[node].children.first_where(child => child.0 == letter).map(child => child.1)
}

fn Vocabulary.add_to_trie(edit self, word: Str, id: WordId) {
  var node: Size = 0
  for letter in word.chars {
    node = @child(node, letter) else { @add_child(node, letter) }
  }

  @nodes[node].word = id
}

fn Vocabulary.add_child(edit self, parent: Size, letter: Char) -> Size {
  child = @nodes.size
  @nodes.push(Node {})
  @nodes[parent].children.push((letter, child))
  child
}
