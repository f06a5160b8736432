// The rules of NOTES.md as definitions for claims. None of this runs, and no code may call it, so a
// slip in the code can't change what a rule means.

import unicode

pub spec fn digits_in(text: Str) -> [Char] {
  text.chars.remaining().filter(c => unicode.is_digit(c))
}

// Whether `part` is `whole` with some of its characters left out, or none of them.
pub spec fn is_left_of(part: [Char], whole: [Char]) -> Bool {
  claim if result { part.size <= whole.size }
  claim if part.size == whole.size { result == (part == whole) }

  if part.size == 0 { return true }
  if whole.size == 0 { return false }
  before = whole[..whole.size - 1]
  is_left_of(part, before)
    or (part[part.size - 1] == whole[whole.size - 1] and is_left_of(part[..part.size - 1], before))
}

// Whether digits only appear or only disappear, and the rest keep their order.
pub spec fn only_adds_or_drops_digits(seen: Str, reading: Str) -> Bool {
  is_left_of(digits_in(seen), digits_in(reading)) or is_left_of(digits_in(reading), digits_in(seen))
}

// Whether every character keeps its place, apart from spaces, and no digit's place has another.
pub spec fn keeps_places(seen: Str, reading: Str) -> Bool {
  before = seen.chars.remaining().filter(c => not c.is_space())
  after = reading.chars.remaining().filter(c => not c.is_space())
  before.size == after.size and every at in 0..before.size {
    if unicode.is_digit(before[at]) and unicode.is_digit(after[at]) { before[at] == after[at] }
  }
}

// Rule 3.
pub spec fn changes_no_digit(seen: Str, reading: Str) -> Bool {
  only_adds_or_drops_digits(seen, reading) or keeps_places(seen, reading)
}
