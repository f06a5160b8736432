// Separates a change's two kinds of mistake: those in the gaps, and misread characters.

import unicode
import ./changes { Change, Part }
import ./characters { has_space, is_word_char }
import ./lineups { pairs_in_order }

// Which mistakes go in the first half, with the gaps: every stray space, or the spaces and misread
// signs that stand between two digits, as in 31|O1/20 24. The rest go with the misread characters.
pub type Halving = spaces | between_digits

// Returns the change's text with only its gaps wrong, and with only its characters wrong.
pub fn halves_of(change: Change, halving: Halving) -> [Text; 2] {
  var gaps_wrong = "", characters_wrong = ""
  change.each_part(part => {
    Part { seen, meant, offset } = part
    is_in_gap = not part.is_kept() and match halving {
      :spaces => has_space(seen)
      :between_digits => not seen.is_empty() and is_between_digits(change.reading, offset)
    }

    if is_in_gap {
      (first, second) = divide(part)
      gaps_wrong.add(first)
      characters_wrong.add(second)
    } else {
      gaps_wrong.add(meant)
      characters_wrong.add(seen)
    }
  })

  [gaps_wrong, characters_wrong]
}

// Returns what each half has for a confusion at a gap. One confusion can hold both kinds of
// mistake, so the halves of "O " for "0" are "0 " and "O".
fn divide(part: Part) -> (Text, Text) {
  Part { seen, meant, .. } = part
  if not part.has_word_char() { return (seen, meant) }
  if has_space(meant) { return (meant, seen) }

  var spaced = "", misread = ""
  for pair in pairs_in_order(seen, meant) {
    if pair.seen is some(c) {
      if c.is_space() { spaced.push_char(c) } else { misread.push_char(c) }
    }

    if pair.meant is some(c) { spaced.push_char(c) }
  }

  (spaced, misread)
}

// Whether the nearest letter or digit on each side of `offset` is a digit.
fn is_between_digits(text: Str, offset: Int) -> Bool {
  var before = text[..offset]
  var after = unicode.split_prefix_where(text[offset..], c => not is_word_char(c)).1
  while before.next_back() is some(c) {
    if is_word_char(c) {
      return unicode.is_digit(c) and after.next_char() is some(next) and unicode.is_digit(next)
    }
  }

  false
}
