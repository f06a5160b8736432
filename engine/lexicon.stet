// Recognizes terms one character at a time, so that a search can drop a reading as soon as no term
// begins that way. A term is a listed word, or text that fits a pattern.

import unicode
import ./dates
import ./lemmas { chars_join, first_char }
import ./shapes { Shapes }
import ./trie { Trie }

// How far into a term the characters so far have led. `after_space` has a node of a shape that was
// reached by a space.
pub type Spot = start | word(Size) | shape(Size) | after_space(Size)

// A date's format, such as DD/MM/YYYY, or a code's shape, such as INV-#####.
pub type Pattern = date(Text) | code(Text)

pub type Lexicon { words: Trie, ends_word: List<Bool>, shapes: Shapes }

pub spec fn Lexicon.has_word(self, word: Str) -> Bool { @spells(trie.root, word.chars.remaining()) }

// Whether these characters lead from `node` to the end of a word.
spec fn Lexicon.spells(self, node: Size, chars: [Char]) -> Bool {
  @words.walk(node, chars) is some(end) and @ends_word.get(end) == true
}

pub fn Lexicon.new(words: [Str], patterns: [Pattern]) -> Lexicon {
  claim if patterns.is_empty() { succeeds }
  claim if succeeds {
    every line in words {
      unicode.trim(line).is_empty() or result.has_word(unicode.trim(line))
    }
  }

  var lexicon = Lexicon { words: Trie.new(), ends_word: [false], shapes: Shapes.new() }
  for pattern in patterns {
    match pattern {
      :date(format) => lexicon.shapes.add(dates.shape_of(format))
      :code(shape) => lexicon.shapes.add(shape)
    }
  }

  for at, line in words {
    invariant every done in words[..at] {
      unicode.trim(done).is_empty() or lexicon.has_word(unicode.trim(done))
    }

    word = unicode.trim(line)
    if word.is_empty() { continue }
    spec before = lexicon
    for count, spelling in spellings(word) {
      invariant every other: Str {
        if before.has_word(other) { lexicon.has_word(other) }
      }

      invariant count == 0 or lexicon.has_word(word)

      lexicon.add_word(spelling)
      lexicon.add_word(capitalized(spelling))
      lexicon.add_word(unicode.upper(spelling))
    }
  }

  lexicon
}

// Returns the ways to encode a word that look alike on a page.
fn spellings(word: Str) -> List<Text> {
  claim result.first() == word

  if word.is_ascii() and not word.has('\'') { return [word] }

  var found: List<Text> = [word]
  for form in [word, unicode.nfc(word), unicode.nfd(word)] {
    found.push_unique(form.replace("'", "’"))
    found.push_unique(form.replace("’", "'"))
  }

  found
}

fn capitalized(word: Str) -> Text {
  var rest = word
  first = rest.next_char() else return ""
  "{unicode.title_char(first)}{rest}"
}

fn Lexicon.add_word(edit self, word: Str) {
  claim @has_word(word)
  claim every other: Str {
    if (old self).has_word(other) { @has_word(other) }
  } by {
    trie.walks_stay(@words, old @words, trie.root, other.chars.remaining())
  }

  node = @words.extend(trie.root, word)
  @ends_word.grow_to(@words.node_count(), false)
  @ends_word[node] = true
}

// Adds each spot that `c` leads to from `spot`, unless `next` already has it.
pub fn Lexicon.step(self, spot: Spot, c: Char, edit next: List<Spot>) {
  claim every earlier in old next { next.has(earlier) }
  claim if word_node(spot) is some(node) and @words.child(node, c) is some(child) {
    next.has(:word(child))
  }

  (word, shape): (Size?, Size?) = match spot {
    :start => (trie.root, shapes.start)
    :word(node) => (node, none)
    :shape(node) | :after_space(node) => (none, node)
  }

  if word is some(node) and @words.child(node, c) is some(child) { next.push_unique(:word(child)) }

  // A match never begins or ends with a space, or `$? ?#+` would pass off " 10" as a code.
  node = shape else return
  if not c.is_space() {
    @shapes.each_next(node, c, found => next.push_unique(:shape(found)))
  } else if node != shapes.start {
    @shapes.each_next(node, c, found => next.push_unique(:after_space(found)))
  }
}

pub fn Lexicon.ends_term(self, spot: Spot) -> Bool {
  match spot {
    :start | :after_space(_) => false
    :word(node) => @ends_word[node]
    :shape(node) => @shapes.is_end(node)
  }
}

pub fn Lexicon.is_term(self, text: Str) -> Bool { @longest_term(text, _ => true) == text.size }

pub fn Lexicon.fits_pattern(self, text: Str) -> Bool {
  var spots: List<Spot> = [:shape(shapes.start)], next = List<Spot>()
  for c in text.chars {
    next.clear()
    for spot in spots { @step(spot, c, edit next) }
    swap(edit spots, edit next)
  }

  spots.any(spot => @ends_term(spot))
}

spec fn word_node(spot: Spot) -> Size? {
  match spot {
    :start => trie.root
    :word(node) => node
    :shape(_) | :after_space(_) => none
  }
}

// Returns the size in bytes of the longest term that `text` begins with and whose size `may_end`
// accepts.
pub fn Lexicon.longest_term(self, text: Str, may_end: fn(Int) -> Bool) -> Int? {
  claim if result is some(size) { size > 0 and text.is_boundary(size) and may_end(size) }
  claim every end in 1..=text.size {
    if text.slice(0, end) is some(word) and @has_word(word) and may_end(end) {
      result is some(size) and end <= size
    }
  }

  var spots: List<Spot> = [:start], next = List<Spot>(), longest: Int? = none, size = 0
  for c in text.chars {
    invariant 0 <= size <= text.size and _rest.bytes == text.bytes[size..]
    invariant if longest is some(found) {
      0 < found <= size and text.is_boundary(found) and may_end(found)
    }

    invariant text.is_boundary(size)
    invariant if @words.walk(trie.root, text[..size].chars.remaining()) is some(node) {
      any spot in spots { word_node(spot) == node }
    }

    invariant every end in 1..=size {
      if text.slice(0, end) is some(word) and @has_word(word) and may_end(end) {
        longest is some(found) and end <= found
      }
    }

    spec after = size + c.utf8_size()
    proof first_char(text, size, c)
    proof trie.walks_begin(@words, trie.root, text[..size].chars.remaining(), [c])
    proof trie.walks_on(@words, trie.root, text[..size].chars.remaining(), c)

    next.clear()
    for at, spot in spots {
      invariant every done in spots[..at] {
        if word_node(done) is some(node) and @words.child(node, c) is some(child) {
          next.has(:word(child))
        }
      }

      @step(spot, c, edit next)
    }

    prove if @words.walk(trie.root, text[..after].chars.remaining()) is some(node) {
      next.has(:word(node))
    }

    if next.is_empty() {
      proof no_word_past(self, text, after)
      break
    }

    swap(edit spots, edit next)

    size += c.utf8_size()
    if spots.any(spot => @ends_term(spot)) and may_end(size) { longest = size }
  }

  longest
}

// No word begins with text that leads nowhere in the trie.
proof fn no_word_past(lexicon: Lexicon, text: Str, size: Int) {
  require text.is_boundary(size),
    lexicon.words.walk(trie.root, text[..size].chars.remaining()) is none
  claim every end in size..=text.size {
    if text.slice(0, end) is some(word) { not lexicon.has_word(word) }
  } by {
    if text.is_boundary(end) {
      word = text[..end]
      chars_join(word, size)
      trie.walks_begin(
        lexicon.words,
        trie.root,
        word[..size].chars.remaining(),
        word[size..].chars.remaining(),
      )
    }
  }
}
