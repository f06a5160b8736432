// Follows one term of a reading, which is a word or a pattern's match, as the search spells it out.

import unicode
import ./lexicon { Lexicon, Spot }

// What a term has in it so far. An empty one counts as digits.
type Makeup = digits | digits_from_letters | other

pub data Term { spot: Spot = :start, makeup: Makeup = :digits }

// The term after it has taken in more of the scan, which may be in a run of letters alone.
pub fn Term.drawing_on(self, is_letter_run: fn() -> Bool) -> Term {
  if @makeup == :digits and is_letter_run() {
    Term { ..self, makeup: :digits_from_letters }
  } else {
    self
  }
}

// The term after `c` has led it to `spot`.
pub fn Term.plus(self, c: Char, spot: Spot) -> Term {
  Term { spot, makeup: if unicode.is_digit(c) { @makeup } else { :other } }
}

// A scan can't settle whether a run of letters is a word or a number, so it's never a plain number
// or a part of one.
pub fn Term.may_end(self, lexicon: Lexicon) -> Bool {
  lexicon.ends_term(@spot) and @makeup != :digits_from_letters
}
