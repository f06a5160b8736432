// Divides a scan into pieces, each of which is known, a number or broken. Only spaces and
// punctuation lie between pieces, and at least one character always does.

import unicode
import ./lexicon { Lexicon }

// A number is protected as a known word is, except that the gap between two numbers is doubtful.
pub type Status = known | number | broken

// A letter run is a word with no digit in it. A known piece can hold several, as "New York" does.
pub data Piece { start: Size, end: Size, status: Status, has_letter_run: Bool = false }

pub fn Piece.is_broken(self) -> Bool { @status == :broken }

pub fn find_pieces(scan: Str, lexicon: Lexicon) -> List<Piece> {
  var pieces = join_amounts(scan, words_and_terms(scan, lexicon))
  for edit piece in pieces {
    piece.has_letter_run = has_letter_run(scan[piece.start..piece.end])
  }

  pieces
}

// Letters, digits and accents make up words.
pub fn is_word_char(c: Char) -> Bool {
  unicode.is_letter(c)
    or unicode.is_digit(c)
    or unicode.category(c) is :nonspacing_mark | :spacing_mark | :enclosing_mark
}

fn word_at(scan: Str, at: Size) -> Str { unicode.split_prefix_where(scan[at..], is_word_char).0 }

fn is_word_edge(scan: Str, at: Int) -> Bool {
  not (scan.bytes.decode_char(at) is some((c, _)) and is_word_char(c))
}

// Returns a known piece for each term, with those that overlap or touch joined into one, and a
// piece for each run of letters and digits that's left.
fn words_and_terms(scan: Str, lexicon: Lexicon) -> List<Piece> {
  var pieces = List<Piece>(), is_after_word = false
  for (at, c) in unicode.char_indices(scan) {
    was_after_word = replace(edit is_after_word, is_word_char(c))
    if was_after_word or c.is_space() { continue }

    term = lexicon.longest_term(scan[at..], size => is_word_edge(scan, at + size))
    end = at + (term else word_at(scan, at).size)
    if end == at { continue }

    if edit pieces.last() is some(last) and at <= last.end {
      if end > last.end { last = Piece { start: last.start, end, status: :known } }
    } else if is_digits(scan[at..end]) {
      pieces.push(Piece { start: at, end, status: :number })
    } else {
      is_known = term is not none or is_possessive(scan, at, end)
      pieces.push(Piece { start: at, end, status: if is_known { :known } else { :broken } })
    }
  }

  pieces
}

// Few word lists have every word's possessive, and its s isn't a misread word of its own.
fn is_possessive(scan: Str, start: Size, end: Size) -> Bool {
  before = scan[..start]
  var owner = before.strip_suffix("'") else before.strip_suffix("’") else return false
  scan[start..end] is "s" | "S" and owner.next_back() is some(c) and is_word_char(c)
}

pub fn is_digits(text: Str) -> Bool { text.chars.all(c => unicode.is_digit(c)) }

fn has_letter_run(text: Str) -> Bool {
  var rest = text
  while not rest.is_empty() {
    (run, after) = unicode.split_prefix_where(rest, is_word_char)
    if not run.is_empty() and not run.chars.any(c => unicode.is_digit(c)) { return true }
    rest = unicode.split_prefix_where(after, c => not is_word_char(c)).1
  }

  false
}

// Makes one number of an amount such as 3.14 or 1,000.50. The groups in the middle of an amount
// have three digits, so 12.05,2024 stays as three numbers.
fn join_amounts(scan: Str, pieces: [Piece]) -> List<Piece> {
  var joined = List<Piece>(), first = 0
  for last, piece in pieces {
    if pieces.get(last + 1) is some(next) and is_linked(scan, piece, next) { continue }

    middle = pieces[min(first + 1, last)..last]
    if middle.all(group => scan[group.start..group.end].char_count() == 3) {
      joined.push(Piece { ..pieces[first], end: piece.end })
    } else {
      joined.extend(pieces[first..last + 1])
    }

    first = last + 1
  }

  joined
}

fn is_linked(scan: Str, left: Piece, right: Piece) -> Bool {
  left.status == :number and right.status == :number and scan[left.end..right.start] is "." | ","
}
