// Finds the digits that a confusion puts in with no mark in the scan to show for them. A mark is
// any character but a space, and stands for one character.

import unicode

// The digit at byte `offset` of a confusion's `meant`, and the bytes of its `seen` where that digit
// goes, which are a space or nothing.
pub data LostDigit { offset: Int, start: Int, end: Int }

// What it takes to add, drop or misread a character, in lining up a confusion's two sides.
const slip = 2

// Where the sides line up in several ways that are as good, the digit may be lost in any of them.
// So the 1 of "/1" has no mark in "|", which may be the slash.
pub fn lost_digits(seen: Str, meant: Str) -> List<LostDigit> {
  if not meant.chars.any(c => unicode.is_digit(c)) { return [] }

  marks = seen.char_list()
  chars = meant.char_list()
  before = distances(marks, chars)
  after = distances(marks.reversed(), chars.reversed())
  best = before[marks.size][chars.size]

  starts = List.filled_by(marks.size + 1, row => seen.first_chars(row).size)
  var lost = List<LostDigit>()
  for column, c in chars {
    if not unicode.is_digit(c) { continue }
    offset = meant.first_chars(column).size
    for row, start in starts {
      (marks_left, chars_left) = (marks.size - row, chars.size - column - 1)
      if before[row][column] + slip + after[marks_left][chars_left] == best {
        lost.push(LostDigit { offset, start, end: start })
      }

      if marks.get(row) is some(space)
          and space.is_space()
          and before[row][column] + distance(space, c) + after[marks_left - 1][chars_left] == best {
        lost.push(LostDigit { offset, start, end: starts[row + 1] })
      }
    }
  }

  lost
}

// A mark is a likelier source for a digit than a space beside it is.
fn distance(seen: Char, meant: Char) -> Int {
  if seen == meant { 0 } else if seen.is_space() == meant.is_space() { slip } else { slip + 1 }
}

// Returns the distance between each prefix of `seen` and each prefix of `meant`.
fn distances(seen: [Char], meant: [Char]) -> List<List<Int>> {
  var rows: List<List<Int>> = [List.filled_by(meant.size + 1, column => column * slip)]
  for above, seen_char in seen {
    var row: List<Int> = [rows[above][0] + slip]
    for left, meant_char in meant {
      diagonal = rows[above][left] + distance(seen_char, meant_char)
      row.push(min(diagonal, min(row[left], rows[above][left + 1]) + slip))
    }

    rows.push(row)
  }

  rows
}
