// Separates a change's two kinds of mistake: those in the gaps, and misread characters.

import unicode
import ./changes { Change }
import ./confusions { Confusion }
import ./pieces { is_word_char }

// Which mistakes count as being in the gaps: every stray space, or the spaces and misread signs
// that stand between two digits, as in 31|O1/20 24. The rest go with the misread characters.
pub type Gaps = spaces | between_digits

// A change that edits only letters and digits has no halves but itself.
pub fn edits_a_gap(change: Change) -> Bool {
  change.edits.any(step => step.confusion.seen.chars.any(c => not is_word_char(c)))
}

// Returns the change's text with only its gaps wrong, and with only its characters wrong.
pub fn halves_of(change: Change, gaps: Gaps) -> [Text; 2] {
  var gaps_wrong = "", characters_wrong = "", at = change.start, offset = 0
  for step in change.edits {
    Confusion { seen, meant, .. } = step.confusion
    kept = change.seen[at - change.start..step.at - change.start]
    offset += kept.size

    is_in_gap = match gaps {
      :spaces => has_space(seen)
      :between_digits => not seen.is_empty() and is_between_digits(change.reading, offset)
    }

    (first, second) = if is_in_gap { divide(seen, meant) } else { (copy meant, copy seen) }
    gaps_wrong.add("{kept}{first}")
    characters_wrong.add("{kept}{second}")
    at = step.at + seen.size
    offset += meant.size
  }

  rest = change.seen[at - change.start..]
  [gaps_wrong + rest, characters_wrong + rest]
}

// Returns what each half has for a confusion at a gap. One confusion can hold both kinds of
// mistake, so the halves of "O " for "0" are "0 " and "O".
fn divide(seen: Str, meant: Str) -> (Text, Text) {
  if not "{seen}{meant}".chars.any(c => is_word_char(c)) { return (seen, meant) }
  if has_space(meant) { return (meant, seen) }

  var spaced = "", misread = "", rest = meant
  for c in seen.chars {
    if c.is_space() {
      spaced.push_char(c)
    } else {
      misread.push_char(c)
      if rest.next_char() is some(mended) { spaced.push_char(mended) }
    }
  }

  (spaced + rest, misread)
}

pub fn has_space(text: Str) -> Bool { text.chars.any(c => c.is_space()) }

// Whether the nearest letter or digit on each side of `offset` is a digit.
fn is_between_digits(text: Str, offset: Int) -> Bool {
  var before = text[..offset]
  var after = unicode.split_prefix_where(text[offset..], c => not is_word_char(c)).1
  while before.next_back() is some(c) {
    if is_word_char(c) {
      return unicode.is_digit(c) and after.next_char() is some(next) and unicode.is_digit(next)
    }
  }

  false
}
