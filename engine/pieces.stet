// Divides a scan into the pieces that are known and those that are broken. Only spaces and
// punctuation lie between pieces, and at least one character always does.

import unicode
import ./lexicon { Lexicon }

pub data Piece { start: Size, end: Size, is_broken: Bool }

pub fn find_pieces(scan: Str, lexicon: Lexicon) -> List<Piece> {
  join_numbers(scan, words_and_terms(scan, lexicon))
}

// Letters, digits and accents make up words.
fn is_word_char(c: Char) -> Bool {
  unicode.is_letter(c)
    or unicode.is_digit(c)
    or unicode.category(c) is :nonspacing_mark | :spacing_mark | :enclosing_mark
}

fn word_at(scan: Str, at: Size) -> Str { unicode.split_prefix_where(scan[at..], is_word_char).0 }

fn is_word_edge(scan: Str, at: Int) -> Bool {
  not (scan.bytes.decode_char(at) is some((c, _)) and is_word_char(c))
}

// Returns a known piece for each term, with those that overlap or touch joined into one, and a
// broken piece for each word that's left.
fn words_and_terms(scan: Str, lexicon: Lexicon) -> List<Piece> {
  var pieces = List<Piece>(), is_after_word = false
  for (at, c) in unicode.char_indices(scan) {
    was_after_word = replace(edit is_after_word, is_word_char(c))
    if was_after_word or c.is_space() { continue }

    term = lexicon.longest_term(scan[at..], size => is_word_edge(scan, at + size))
    end = at + (term else word_at(scan, at).size)
    if end == at { continue }

    if edit pieces.last() is some(last) and at <= last.end {
      last.end = max(last.end, end)
    } else {
      is_broken = term is none and not is_possessive(scan, at, end)
      pieces.push(Piece { start: at, end, is_broken })
    }
  }

  pieces
}

// Few word lists have every word's possessive, and its s isn't a misread word of its own.
fn is_possessive(scan: Str, start: Size, end: Size) -> Bool {
  before = scan[..start]
  var owner = before.strip_suffix("'") else before.strip_suffix("’") else return false
  scan[start..end] is "s" | "S" and owner.next_back() is some(c) and is_word_char(c)
}

// Joins numbers that have one punctuation mark between them, and marks the amounts as known.
fn join_numbers(scan: Str, pieces: [Piece]) -> List<Piece> {
  var joined = List<Piece>(), first = 0
  while first < pieces.size {
    if not is_loose_number(scan, pieces[first]) {
      joined.push(pieces[first])
      first += 1
      continue
    }

    var last = first
    while pieces.get(last + 1) is some(next)
        and is_loose_number(scan, next)
        and is_one_mark(scan[pieces[last].end..next.start]) {
      last += 1
    }

    (start, end) = (pieces[first].start, pieces[last].end)
    joined.push(Piece { start, end, is_broken: not is_amount(scan[start..end]) })
    first = last + 1
  }

  joined
}

// Whether a piece is a run of digits that isn't part of any term.
fn is_loose_number(scan: Str, piece: Piece) -> Bool {
  piece.is_broken and scan[piece.start..piece.end].chars.all(c => unicode.is_digit(c))
}

fn is_one_mark(gap: Str) -> Bool {
  gap.char_count() == 1 and not gap.chars.any(c => c.is_space())
}

// Whether linked numbers are one amount, as 50, 3.14 and 1,000.50 are, and 12.05,2024 isn't.
fn is_amount(numbers: Str) -> Bool {
  groups = numbers.split_in(ascii_set(".,"))
  for at, group in groups {
    if not group.chars.all(c => unicode.is_digit(c)) { return false }
    if 0 < at < groups.size - 1 and group.char_count() != 3 { return false }
  }

  true
}
