// What it means to change one digit into another.

import unicode
import ./rules

fn digits_of(text: Str) -> List<Char> { text.char_list().filter(c => unicode.is_digit(c)) }

fn without_spaces(text: Str) -> List<Char> { text.char_list().filter(c => not c.is_space()) }

// Whether the two texts match character for character, leaving out spaces, with no digit opposite
// a different digit.
pub fn lines_up(seen: Str, meant: Str) -> Bool {
  claim result == rules.keeps_places(seen, meant)

  before = without_spaces(seen)
  after = without_spaces(meant)
  if before.size != after.size { return false }
  for at, c in before {
    if c != after[at] and unicode.is_digit(c) and unicode.is_digit(after[at]) { return false }
  }

  true
}

// Whether a confusion has to be refused. Only a whole change may shift a digit to another's place,
// as when a lost 7 and a stray l make 71 of 1l.
pub fn is_digit_swap(seen: Str, meant: Str) -> Bool {
  claim result == rules.is_digit_swap(seen, meant)

  is_same_size = without_spaces(seen).size == without_spaces(meant).size
  swaps_digits(seen, meant) or (is_same_size and not lines_up(seen, meant))
}

// Whether each text has a digit that the other lacks, or the same digits in another order.
pub fn swaps_digits(seen: Str, meant: Str) -> Bool {
  claim result == not rules.only_adds_or_drops_digits(seen, meant)

  // With as many digits on each side, any difference at all is a swap.
  claim if rules.digits_in(seen).size == rules.digits_in(meant).size {
    result == (rules.digits_in(seen) != rules.digits_in(meant))
  }

  before = digits_of(seen)
  after = digits_of(meant)
  not is_subsequence(before, after) and not is_subsequence(after, before)
}

fn is_subsequence(part: [Char], whole: [Char]) -> Bool {
  claim result == rules.is_left_of(part, whole)

  var matched = 0
  for at, c in whole {
    invariant every size in 0..=part.size {
      rules.is_left_of(part[..size], whole[..at]) == (size <= matched)
    }

    if matched < part.size and part[matched] == c { matched += 1 }
  }

  matched == part.size
}

// What some confusions do to digits when they're used together in one change.
pub data DigitEffect { removes: Bool = false, adds: Bool = false, shifts: Bool = false }

pub fn DigitEffect.of(seen: Str, meant: Str) -> DigitEffect {
  before = digits_of(seen).size
  after = digits_of(meant).size
  DigitEffect { removes: before > after, adds: after > before, shifts: not lines_up(seen, meant) }
}

pub fn DigitEffect.plus(self, other: DigitEffect) -> DigitEffect {
  DigitEffect {
    removes: @removes or other.removes,
    adds: @adds or other.adds,
    shifts: @shifts or other.shifts,
  }
}

// Dropping a 1 and inserting a 7 changes a digit as surely as one confusion would. So a change may
// both remove and add digits only if every character keeps its place, as in 0RD-1O5 to ORD-105.
pub fn DigitEffect.is_safe(self) -> Bool { not (@removes and @adds and @shifts) }
