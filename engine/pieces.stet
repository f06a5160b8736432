// Divides a scan into pieces, each of which is known, a number or broken. Only spaces and
// punctuation lie between pieces, and at least one character always does.

import unicode
import ./characters { is_digits, is_word_char }
import ./lemmas { chars_join, first_char, last_char }
import ./lexicon { Lexicon }

// A number is protected as a known word is, except that the gap between two numbers is doubtful.
pub type Status = known | number | broken

// A letter run is a word with no digit in it. A known piece can hold several, as "New York" does.
// A number's `loose_comma` is the offset of one that may only set two figures apart, as in 7,31.
pub data Piece {
  start: Size,
  end: Size,
  status: Status,
  has_letter_run: Bool = false,
  loose_comma: Size? = none,
}

pub fn Piece.is_broken(self) -> Bool { @status == :broken }

// Whether a piece has bytes on both sides of this offset.
pub fn is_inside_piece(pieces: [Piece], at: Int) -> Bool {
  pieces.get(pieces.partition_point(piece => piece.end <= at)) is some(next) and next.start < at
}

// Whether the pieces are in order, and none is empty or touches another.
pub spec fn are_apart(pieces: [Piece]) -> Bool {
  every later in 0..pieces.size {
    pieces[later].start < pieces[later].end
      and every earlier in 0..later { pieces[earlier].end < pieces[later].start }
  }
}

// Whether bytes `start..end` of the scan are a listed word, with no letter, digit or accent just
// before or after it. One that's all digits counts as a number instead.
pub spec fn has_word_at(scan: Str, lexicon: Lexicon, start: Int, end: Int) -> Bool {
  scan.slice(start, end) is some(word)
    and lexicon.has_word(word)
    and word.chars.remaining().first() is some(first)
    and not first.is_space()
    and word.chars.remaining().any(c => not unicode.is_digit(c))
    and not ends_in_word(scan[..start])
    and not starts_in_word(scan[end..])
}

pub spec fn ends_in_word(text: Str) -> Bool {
  text.chars.remaining().last() is some(c) and is_word_char(c)
}

pub spec fn starts_in_word(text: Str) -> Bool {
  text.chars.remaining().first() is some(c) and is_word_char(c)
}

pub spec fn is_in_known(pieces: [Piece], start: Int, end: Int) -> Bool {
  any piece in pieces {
    piece.status == :known and piece.start <= start and end <= piece.end
  }
}

// Whether each listed word that starts before `limit` lies inside a known piece.
pub spec fn knows_words_before(limit: Int, scan: Str, lexicon: Lexicon, pieces: [Piece]) -> Bool {
  every start in 0..limit {
    every end in start..=scan.size {
      if has_word_at(scan, lexicon, start, end) { is_in_known(pieces, start, end) }
    }
  }
}

pub fn find_pieces(scan: Str, lexicon: Lexicon) -> List<Piece> {
  claim are_apart(result)
  claim knows_words_before(scan.size, scan, lexicon, result)
  claim every piece in result {
    not piece.is_broken() or is_one_run(scan, piece.start, piece.end)
  }

  var pieces = join_amounts(scan, words_and_terms(scan, lexicon))
  for edit piece in pieces {
    piece.has_letter_run = has_letter_run(scan[piece.start..piece.end])
    if piece.status == :number { piece.loose_comma = find_loose_comma(scan, piece) }
  }

  pieces
}

// A comma is loose unless just three digits follow it, so only an amount's last one can be.
fn find_loose_comma(scan: Str, number: Piece) -> Size? {
  (before, after) = scan[number.start..number.end].cut_last(',')
  group = try after
  if is_digits(group) and group.char_count() != 3 { number.start + before.size } else { none }
}

// Whether each character that begins in bytes `start..end` of the scan belongs in a word.
pub spec fn is_one_run(scan: Str, start: Int, end: Int) -> Bool {
  every at in start..end {
    if scan.is_boundary(at) { starts_in_word(scan[at..]) }
  }
}

// Returns where the run of letters and digits at `start` ends.
fn word_end(scan: Str, start: Size) -> Size {
  claim start <= result <= scan.size and scan.is_boundary(result)
  claim is_one_run(scan, start, result) and not starts_in_word(scan[result..])

  var end = start
  for c in scan[start..].chars {
    invariant start <= end <= scan.size
      and scan.is_boundary(end)
      and _rest.bytes == scan.bytes[end..]

    if not is_word_char(c) { break }
    end += c.utf8_size()
  }

  end
}

pub fn is_word_edge(scan: Str, at: Int) -> Bool {
  claim if scan.is_boundary(at) { result == not starts_in_word(scan[at..]) }

  var rest = scan.slice(at, scan.size) else return true
  not (rest.next_char() is some(c) and is_word_char(c))
}

// Whether a letter, a digit or an accent stands right before or after bytes `start..end`.
pub fn is_touched(scan: Str, start: Size, end: Size) -> Bool {
  require scan.is_boundary(start), scan.is_boundary(end)
  claim result == (ends_in_word(scan[..start]) or starts_in_word(scan[end..]))

  var before = scan[..start]
  if before.next_back() is some(c) {
    proof last_char(scan[..start], before.size, c)
    if is_word_char(c) { return true }
  }

  not is_word_edge(scan, end)
}

// Returns a known piece for each term, with those that overlap or touch joined into one, and a
// piece for each run of letters and digits that's left.
fn words_and_terms(scan: Str, lexicon: Lexicon) -> List<Piece> {
  claim are_apart(result)
  claim knows_words_before(scan.size, scan, lexicon, result)
  claim every piece in result {
    not piece.is_broken() or is_one_run(scan, piece.start, piece.end)
  }

  var pieces = List<Piece>(), is_after_word = false, next = 0
  for c in scan.chars {
    invariant 0 <= next <= scan.size
      and scan.is_boundary(next)
      and _rest.bytes == scan.bytes[next..]
    invariant is_after_word == ends_in_word(scan[..next])
    invariant are_apart(pieces)
    invariant every piece in pieces {
      piece.status == :known or is_one_run(scan, piece.start, piece.end)
    }

    invariant if pieces.last() is some(last) {
      last.start < next and (last.status == :known or last.end < next or is_after_word)
    }

    invariant knows_words_before(next, scan, lexicon, pieces)

    at = next
    proof first_char(scan, at, c)
    next += c.utf8_size()
    was_after_word = replace(edit is_after_word, is_word_char(c))
    if was_after_word or c.is_space() { continue }

    term = lexicon.longest_term(scan[at..], size => is_word_edge(scan, at + size))
    end = if term is some(size) { at + size } else { word_end(scan, at) }

    // A listed word here makes a term at least as long, which isn't a number.
    prove every stop in at..=scan.size {
      if has_word_at(scan, lexicon, at, stop) {
        term is not none and at < stop <= end and not is_digits(scan[at..end])
      }
    } by {
      if has_word_at(scan, lexicon, at, stop) {
        prove scan[at..].slice(0, stop - at) == scan[at..stop]
        chars_join(scan[at..end], stop - at)
      }
    }

    if end == at { continue }

    if edit pieces.last() is some(last) and at <= last.end {
      if end > last.end { last = Piece { start: last.start, end, status: :known } }
    } else if is_digits(scan[at..end]) {
      proof digits_are_a_run(scan, at, end)
      pieces.push(Piece { start: at, end, status: :number })
    } else {
      is_known = term is not none or is_possessive(scan, at, end)
      pieces.push(Piece { start: at, end, status: if is_known { :known } else { :broken } })
    }

    prove knows_words_before(at, scan, lexicon, pieces)
    prove every stop in at..=scan.size {
      if has_word_at(scan, lexicon, at, stop) { is_in_known(pieces, at, stop) }
    }
  }

  prove next == scan.size
  pieces
}

proof fn digits_are_a_run(scan: Str, start: Int, end: Int) {
  require scan.slice(start, end) is some(text) and is_digits(text)
  claim every at in start..end {
    if scan.is_boundary(at) { starts_in_word(scan[at..]) }
  } by {
    if scan.is_boundary(at) { chars_join(scan[start..end], at - start) }
  }
}

// Few word lists have every word's possessive, and its s isn't a misread word of its own.
fn is_possessive(scan: Str, start: Size, end: Size) -> Bool {
  before = scan[..start]
  var owner = before.strip_suffix("'") else before.strip_suffix("’") else return false
  scan[start..end] is "s" | "S" and owner.next_back() is some(c) and is_word_char(c)
}

// Dates count as codes here, and plain numbers don't.
pub fn is_code(text: Str, lexicon: Lexicon) -> Bool {
  lexicon.fits_pattern(text) and not is_digits(text)
}

fn has_letter_run(text: Str) -> Bool {
  var rest = text
  while not rest.is_empty() {
    (run, after) = unicode.split_prefix_where(rest, is_word_char)
    if not run.is_empty() and not run.chars.any(c => unicode.is_digit(c)) { return true }
    rest = unicode.split_prefix_where(after, c => not is_word_char(c)).1
  }

  false
}

// Makes one number of an amount such as 3.14 or 1,000.50. The groups in the middle of an amount
// have three digits, so 12.05,2024 stays as three numbers.
fn join_amounts(scan: Str, pieces: [Piece]) -> List<Piece> {
  claim if are_apart(pieces) { are_apart(result) }
  claim every piece in pieces { piece.status != :known or result.has(piece) }
  claim every piece in result { piece.status == :number or pieces.has(piece) }

  var joined = List<Piece>(), first = 0
  for last, piece in pieces {
    invariant 0 <= first <= last and (first == last or last < pieces.size)
    invariant first == last or every at in first..=last { pieces[at].status == :number }
    invariant if are_apart(pieces) {
      are_apart(joined) and every done in joined { first > 0 and done.end <= pieces[first - 1].end }
    }

    if pieces.get(last + 1) is some(next) and is_linked(scan, piece, next) { continue }

    middle = pieces[min(first + 1, last)..last]
    if middle.all(group => scan[group.start..group.end].char_count() == 3) {
      joined.push(Piece { ..pieces[first], end: piece.end })
    } else {
      joined.extend(pieces[first..last + 1])
    }

    first = last + 1
  }

  joined
}

fn is_linked(scan: Str, left: Piece, right: Piece) -> Bool {
  left.status == :number and right.status == :number and scan[left.end..right.start] is "." | ","
}
