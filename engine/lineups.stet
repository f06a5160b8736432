// Lines up the two sides of a confusion, which doesn't itself say what became of each character.
//
// There are three ways, since the rules ask three questions. They agree on most confusions, but
// none can stand in for another without changing answers.
// - `pairs_in_order` says where a stray space stood. It never looks at which characters are alike,
//   so in ". 1" for "1" the point is read as the 1, and the space comes after it.
// - `pairs_by_likeness` says what became of a sign. There, the point is dropped and the 1 is kept.
// - `lost_digits` says which digits may have no mark. The other two each choose one lineup, so in
//   "|" for "1 1" each gives the mark to one digit. This tries every good one, and suspects both.

import unicode
import ./characters { count_where, is_sign }

// A character of the scan, and what it's read as. One side is none if it's dropped or put in.
pub data Pair { seen: Char?, meant: Char? }

// Pairs each character of `seen` with the next of `meant`, unless just one of the two is a space.
pub fn pairs_in_order(seen: Str, meant: Str) -> List<Pair> { line_up(seen, meant, next_in_order) }

// Pairs a space only with a space, and where one side is longer, like characters with like.
pub fn pairs_by_likeness(seen: Str, meant: Str) -> List<Pair> {
  line_up(seen, meant, next_by_likeness)
}

fn line_up(seen: Str, meant: Str, next_pair: fn(Str, Str) -> Pair) -> List<Pair> {
  var pairs = List<Pair>(), from = seen, to = meant
  while not from.is_empty() or not to.is_empty() {
    pair = next_pair(from, to)
    if pair.seen is not none { _ = from.next_char() }
    if pair.meant is not none { _ = to.next_char() }
    pairs.push(pair)
  }

  pairs
}

fn next_in_order(from: Str, to: Str) -> Pair {
  (seen, meant) = (from.chars.first(), to.chars.first())
  is_dropped = seen is some(c) and meant is some(other) and c.is_space() != other.is_space()
  Pair { seen, meant: if is_dropped { none } else { meant } }
}

// Two characters that aren't alike are paired only if neither side has one to spare.
fn next_by_likeness(from: Str, to: Str) -> Pair {
  dropped = Pair { seen: from.chars.first(), meant: none }
  added = Pair { seen: none, meant: to.chars.first() }
  seen = dropped.seen else return added
  meant = added.meant else return dropped
  if seen.is_space() != meant.is_space() {
    return if seen.is_space() { dropped } else { added }
  }

  if seen == meant { return Pair { seen, meant } }

  spare = count_marks(from) - count_marks(to)
  is_unlike = is_sign(seen) != is_sign(meant)
  if spare > 0 and (is_unlike or from.chars.has(meant)) { return dropped }
  if spare < 0 and (is_unlike or to.chars.has(seen)) { return added }
  Pair { seen, meant }
}

// A mark is any character but a space, and stands for one character.
fn count_marks(text: Str) -> Int { count_where(text, c => not c.is_space()) }

// The digit at byte `offset` of a confusion's `meant`, and the bytes of its `seen` where that digit
// goes, which are a space or nothing.
pub data LostDigit { offset: Int, start: Int, end: Int }

// What it takes to add, drop or misread a character, in lining up a confusion's two sides.
const slip = 2

// Returns the digits that a confusion puts in with no mark in the scan to show for them. Where the
// sides line up in several ways that are as good, the digit may be lost in any of them. So the 1 of
// "/1" has no mark in "|", which may be the slash.
pub fn lost_digits(seen: Str, meant: Str) -> List<LostDigit> {
  if not meant.chars.any(c => unicode.is_digit(c)) { return [] }

  marks = seen.char_list()
  chars = meant.char_list()
  before = distances(marks, chars)
  after = distances(marks.reversed(), chars.reversed())
  best = before[marks.size][chars.size]

  starts = List.filled_by(marks.size + 1, row => seen.first_chars(row).size)
  var lost = List<LostDigit>()
  for column, c in chars {
    if not unicode.is_digit(c) { continue }
    offset = meant.first_chars(column).size
    for row, start in starts {
      (marks_left, chars_left) = (marks.size - row, chars.size - column - 1)
      if before[row][column] + slip + after[marks_left][chars_left] == best {
        lost.push(LostDigit { offset, start, end: start })
      }

      if marks.get(row) is some(space)
          and space.is_space()
          and before[row][column] + distance(space, c) + after[marks_left - 1][chars_left] == best {
        lost.push(LostDigit { offset, start, end: starts[row + 1] })
      }
    }
  }

  lost
}

// A mark is a likelier source for a digit than a space beside it is.
fn distance(seen: Char, meant: Char) -> Int {
  if seen == meant { 0 } else if seen.is_space() == meant.is_space() { slip } else { slip + 1 }
}

// Returns the distance between each prefix of `seen` and each prefix of `meant`.
fn distances(seen: [Char], meant: [Char]) -> List<List<Int>> {
  var rows: List<List<Int>> = [List.filled_by(meant.size + 1, column => column * slip)]
  for above, seen_char in seen {
    var row: List<Int> = [rows[above][0] + slip]
    for left, meant_char in meant {
      diagonal = rows[above][left] + distance(seen_char, meant_char)
      row.push(min(diagonal, min(row[left], rows[above][left + 1]) + slip))
    }

    rows.push(row)
  }

  rows
}
