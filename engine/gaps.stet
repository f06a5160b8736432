// Finds the gaps that a change closes. A gap is a stray space, or a stray sign inside a figure.

import ./changes { Change, Part }
import ./characters { count_spaces, count_where, has_space, is_digits, is_sign, is_word_char }
import ./lineups { Pair, pairs_by_likeness, pairs_in_order }

// The rules on the two kinds differ only in this table and in `gaps_of`.
//
// A term that closes a gap may stop at a number's loose comma. But the 34,50 of REF-12 34,50 may be
// an amount, so where the gap is a space, only a date may.
pub table GapKind | lets_any_code_part_number: Bool {
  space           | false
  sign            | true
}

// The scan has `seen` where the reading has bytes `start..end`. Those are empty, unless the gap is
// a whole confusion that puts something in its place, as when a space is read as a point.
pub data Gap { kind: GapKind, start: Int, end: Int, seen: Text }

// Returns the gaps that are to be put back, to see whether those of this kind may be closed. Spaces
// always are. Where they're the kind in question, a stray sign counts as a misread character.
pub fn gaps_in(change: Change, kind: GapKind) -> List<Gap> {
  var gaps = List<Gap>()
  change.each_part(part => {
    if not part.is_kept() { gaps.append(gaps_of(part, kind, change.reading)) }
  })

  gaps
}

// A confusion that drops a sign from a figure is lined up by likeness, and that places its spaces
// too. Any other is lined up in order. lineups.stet says why one way can't do for both.
fn gaps_of(part: Part, kind: GapKind, reading: Str) -> List<Gap> {
  match kind {
    :space => dropped_spaces(part)
    :sign => {
      dropped = dropped_signs(part)
      if dropped.any(gap => gap.kind == :sign and gap.is_in_figure(reading)) {
        dropped
      } else {
        dropped_spaces(part)
      }
    }
  }
}

pub fn dropped_spaces(part: Part) -> List<Gap> {
  Part { seen, meant, .. } = part
  if not has_space(seen) { return [] }
  if not has_space(meant) and (seen.chars.all(c => c.is_space()) or not part.has_word_char()) {
    return [Gap.all_of(part, :space)]
  }

  // Characters are paired in order, which can't place a space that's kept if their number differs.
  if count_spaces(seen) == count_spaces(meant) and seen.char_count() != meant.char_count() {
    return []
  }

  gaps_among(pairs_in_order(seen, meant), part.offset, c => c.is_space())
}

// Returns the signs that the part drops, in order with the spaces that it drops beside them.
fn dropped_signs(part: Part) -> List<Gap> {
  Part { seen, meant, .. } = part
  if count_where(seen, is_sign) <= count_where(meant, is_sign) { return [] }
  if not part.has_word_char() { return [Gap.all_of(part, :sign)] }

  // Signs can be the strokes of one character, as in () for 0. A point or a comma never is.
  are_strokes = count_where(meant, is_word_char) > count_where(seen, is_word_char)
  gaps_among(pairs_by_likeness(seen, meant), part.offset, c => {
    c.is_space() or c is '.' | ',' or (is_sign(c) and not are_strokes)
  })
}

fn Gap.all_of(part: Part, kind: GapKind) -> Gap {
  Gap { kind, start: part.offset, end: part.offset + part.meant.size, seen: part.seen }
}

// Returns the dropped characters that `is_gap` accepts. The pairs begin at `offset` in the reading.
fn gaps_among(pairs: [Pair], offset: Int, is_gap: fn(Char) -> Bool) -> List<Gap> {
  var gaps = List<Gap>(), at = offset
  for pair in pairs {
    if pair.meant is some(c) {
      at += c.utf8_size()
    } else if pair.seen is some(c) and is_gap(c) {
      kind: GapKind = if is_sign(c) { :sign } else { :space }
      gaps.push(Gap { kind, start: at, end: at, seen: "{c}" })
    }
  }

  gaps
}

// The signs that a figure may have between its digits.
pub const points = ascii_set(".,")

// Whether it stood between two digits that now have nothing but digits, points or commas between.
pub fn Gap.is_in_figure(self, reading: Str) -> Bool {
  var before = reading[..@start].trim_end_chars(points)
  var after = reading[@end..].trim_start_chars(points)
  before.next_back() is some(last)
    and after.next_char() is some(next)
    and is_digits("{last}{reading[@start..@end].trim_chars(points)}{next}")
}

// Returns what the change saw, with its characters read right and its gaps still in.
pub fn reopened(change: Change, kind: GapKind) -> Text {
  reading = change.reading
  var text = "", at = 0
  for gap in gaps_in(change, kind) {
    text.add(reading[at..gap.start])
    text.add(gap.seen)
    at = gap.end
  }

  text + reading[at..]
}

// How many bytes longer a reading is with these gaps put back.
pub fn size_added(gaps: [Gap]) -> Int { gaps.sum(gap => gap.seen.size - (gap.end - gap.start)) }
