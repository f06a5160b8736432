// Finds where a scan differs from its corrected text.

import diff

// The scan has `seen` where the corrected text has `meant`.
pub data Difference { seen: Text, meant: Text }

// This many equal characters in a row show that the two texts are in step.
const anchor_size = 8

// A passage this long with no anchor was rewritten or left out, and not misread. Aligning it would
// take quadratic memory, and teach only coincidences.
const max_passage_size = 1000

// A long diff keeps in step by the items that each text has just once, and few characters are that
// rare. So the texts are first cut at their landmarks, or one missing paragraph would throw it off.
pub fn differences(scanned: Str, corrected: Str) -> List<Difference> {
  seen = scanned.char_list()
  meant = corrected.char_list()
  seen_marks = landmarks(seen)
  meant_marks = landmarks(meant)

  var found = List<Difference>(), seen_from = 0, meant_from = 0
  for item in diff.items(seen_marks.map(mark => mark.run), meant_marks.map(mark => mark.run)) {
    :same(seen_mark, meant_mark) = item else continue
    (seen_to, meant_to) = (seen_marks[seen_mark].middle, meant_marks[meant_mark].middle)
    found.append(compare(seen[seen_from..seen_to], meant[meant_from..meant_to]))
    (seen_from, meant_from) = (seen_to, meant_to)
  }

  found + compare(seen[seen_from..], meant[meant_from..])
}

// A run as long as an anchor, which its text has nowhere else.
data Landmark { run: [Char], middle: Int }

fn landmarks(chars: [Char]) -> List<Landmark> {
  all = List.filled_by(max(0, chars.size - anchor_size + 1), at => Landmark {
    run: chars[at..at + anchor_size],
    middle: at + anchor_size / 2,
  })

  var counts = Map<[Char], Int>()
  for mark in all { counts.increment(mark.run) }
  all.filter(mark => counts.get(mark.run) == 1)
}

// A diff finds the anchors quickly, but knows no substitutions: it may take he1lo for hello with
// one character dropped and a later one inserted. So edit distance aligns what lies between them.
fn compare(seen: [Char], meant: [Char]) -> List<Difference> {
  if seen == meant { return [] }

  var found = List<Difference>(), seen_from = 0, meant_from = 0, run = 0
  for item in diff.items(seen, meant) {
    :same(seen_at, meant_at) = item else {
      run = 0
      continue
    }

    run += 1
    if run == anchor_size {
      found.append(align(seen[seen_from..seen_at + 1], meant[meant_from..meant_at + 1]))
    }

    if run >= anchor_size { (seen_from, meant_from) = (seen_at + 1, meant_at + 1) }
  }

  found + align(seen[seen_from..], meant[meant_from..])
}

// Returns the runs of differing characters, in an alignment with the fewest edits.
fn align(seen: [Char], meant: [Char]) -> List<Difference> {
  (shorter, longer) = (min(seen.size, meant.size), max(seen.size, meant.size))
  if longer > max_passage_size { return [] }

  // Most of this is in just one of the texts, and the little that's in both could match any of it.
  if longer > 2 * shorter + anchor_size {
    return [Difference { seen: text_of(seen), meant: text_of(meant) }]
  }

  distance = distances(seen, meant)
  var found = List<Difference>(), row = seen.size, column = meant.size
  while row > 0 or column > 0 {
    (seen_end, meant_end) = (row, column)

    // Once in a run of edits, stay in it where that costs no more, so that rn for m isn't split.
    loop {
      is_equal = row > 0 and column > 0 and seen[row - 1] == meant[column - 1]
      if is_equal and (row, column) == (seen_end, meant_end) { break }

      before = distance[row][column] - 1
      if row > 0 and column > 0 and not is_equal and distance[row - 1][column - 1] == before {
        (row, column) = (row - 1, column - 1)
      } else if row > 0 and distance[row - 1][column] == before {
        row -= 1
      } else if column > 0 and distance[row][column - 1] == before {
        column -= 1
      } else {
        break
      }
    }

    if (row, column) == (seen_end, meant_end) {
      (row, column) = (row - 1, column - 1)
    } else {
      found.push(Difference {
        seen: text_of(seen[row..seen_end]),
        meant: text_of(meant[column..meant_end]),
      })
    }
  }

  found.reverse()
  found
}

// Returns the edit distance between each prefix of `seen` and each prefix of `meant`.
fn distances(seen: [Char], meant: [Char]) -> List<List<Int>> {
  var rows: List<List<Int>> = [List.filled_by(meant.size + 1, column => column)]
  for above, seen_char in seen {
    var row: List<Int> = [above + 1]
    for left, meant_char in meant {
      diagonal = rows[above][left] + Int(seen_char != meant_char)
      row.push(min(diagonal, min(row[left], rows[above][left + 1]) + 1))
    }

    rows.push(row)
  }

  rows
}

fn text_of(chars: [Char]) -> Text {
  var text = ""
  for c in chars { text.push_char(c) }
  text
}
