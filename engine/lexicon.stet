// Recognizes terms one character at a time, so that a search can drop a reading as soon as no term
// begins that way. A term is a listed word, or text that fits a pattern.

import unicode
import ./dates
import ./shapes { Shapes }
import ./trie { Trie }

// How far into a term the characters so far have led. A gap is a node of a shape that was reached
// by a space.
pub type Spot = start | word(Size) | shape(Size) | gap(Size)

// A date's format, such as DD/MM/YYYY, or a code's shape, such as INV-#####.
pub type Pattern = date(Text) | code(Text)

pub type Lexicon { words: Trie, ends_word: List<Bool>, shapes: Shapes }

pub fn Lexicon.new(words: [Str], patterns: [Pattern]) -> Lexicon {
  var lexicon = Lexicon { words: Trie.new(), ends_word: [false], shapes: Shapes.new() }
  for pattern in patterns {
    match pattern {
      :date(format) => lexicon.shapes.add(dates.shape_of(format))
      :code(shape) => lexicon.shapes.add(shape)
    }
  }

  for line in words {
    word = unicode.trim(line)
    if word.is_empty() { continue }
    for spelling in spellings(word) {
      lexicon.add_word(spelling)
      lexicon.add_word(capitalized(spelling))
      lexicon.add_word(unicode.upper(spelling))
    }
  }

  lexicon
}

// Returns the ways to encode a word that look alike on a page.
fn spellings(word: Str) -> List<Text> {
  if word.is_ascii() and not word.has('\'') { return [word] }

  var found: List<Text> = [word]
  for form in [word, unicode.nfc(word), unicode.nfd(word)] {
    found.push_unique(form.replace("'", "’"))
    found.push_unique(form.replace("’", "'"))
  }

  found
}

fn capitalized(word: Str) -> Text {
  var rest = word
  first = rest.next_char() else return ""
  "{unicode.title_char(first)}{rest}"
}

fn Lexicon.add_word(edit self, word: Str) {
  node = @words.extend(trie.root, word)
  @ends_word.grow_to(@words.node_count(), false)
  @ends_word[node] = true
}

// Adds each spot that `c` leads to from `spot`, unless `next` already has it.
pub fn Lexicon.step(self, spot: Spot, c: Char, edit next: List<Spot>) {
  (word, shape): (Size?, Size?) = match spot {
    :start => (trie.root, shapes.start)
    :word(node) => (node, none)
    :shape(node) | :gap(node) => (none, node)
  }

  if word is some(node) and @words.child(node, c) is some(child) { next.push_unique(:word(child)) }

  // A match never begins or ends with a space, or `$? ?#+` would pass off " 10" as a code.
  node = shape else return
  if not c.is_space() {
    @shapes.each_next(node, c, found => next.push_unique(:shape(found)))
  } else if node != shapes.start {
    @shapes.each_next(node, c, found => next.push_unique(:gap(found)))
  }
}

pub fn Lexicon.ends_term(self, spot: Spot) -> Bool {
  match spot {
    :start | :gap(_) => false
    :word(node) => @ends_word[node]
    :shape(node) => @shapes.is_end(node)
  }
}

pub fn Lexicon.fits_pattern(self, text: Str) -> Bool {
  var spots: List<Spot> = [:shape(shapes.start)], next = List<Spot>()
  for c in text.chars {
    next.clear()
    for spot in spots { @step(spot, c, edit next) }
    swap(edit spots, edit next)
  }

  spots.any(spot => @ends_term(spot))
}

// Returns the size in bytes of the longest term that `text` begins with and whose size `may_end`
// accepts.
pub fn Lexicon.longest_term(self, text: Str, may_end: fn(Int) -> Bool) -> Int? {
  var spots: List<Spot> = [:start], next = List<Spot>(), longest: Int? = none
  for (at, c) in unicode.char_indices(text) {
    next.clear()
    for spot in spots { @step(spot, c, edit next) }
    if next.is_empty() { break }
    swap(edit spots, edit next)

    size = at + c.utf8_size()
    if spots.any(spot => @ends_term(spot)) and may_end(size) { longest = size }
  }

  longest
}
