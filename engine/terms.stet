// Follows one term of a reading, which is a word or a pattern's match, as the search spells it out.

import unicode
import ./lexicon { Lexicon, Spot }
import ./pieces { is_word_char }

// What a term has in it so far. An empty one counts as digits.
type Makeup = digits | digits_from_letters | other

// A printed sign is one such as $ or / that the scan has too. `follows_unsigned` says that an
// earlier term of the reading isn't a pattern's match with such a sign.
pub data Term {
  spot: Spot = :start,
  makeup: Makeup = :digits,
  has_printed_sign: Bool = false,
  follows_unsigned: Bool = false,
}

// The term after it has taken in more of the scan, which may be in a run of letters alone.
pub fn Term.drawing_on(self, is_letter_run: fn() -> Bool) -> Term {
  if @makeup == :digits and is_letter_run() {
    Term { ..self, makeup: :digits_from_letters }
  } else {
    self
  }
}

// The term after `c`, which was read from `seen`, has led it to `spot`.
pub fn Term.plus(self, c: Char, seen: Str, spot: Spot) -> Term {
  is_printed_sign = spot is :shape(_) and is_sign(c) and seen.chars.any(printed => printed == c)
  Term {
    ..self,
    spot,
    makeup: if unicode.is_digit(c) { @makeup } else { :other },
    has_printed_sign: @has_printed_sign or is_printed_sign,
  }
}

fn is_sign(c: Char) -> Bool { not is_word_char(c) and not c.is_space() }

// The empty term that comes after this one and a space.
pub fn Term.next(self) -> Term { Term { follows_unsigned: not @is_signed() } }

// Whether this term and each one before it is a pattern's match with a printed sign.
pub fn Term.is_signed(self) -> Bool { @has_printed_sign and not @follows_unsigned }

// A scan can't settle whether a run of letters is a word or a number, so it's never a plain number
// or a part of one.
pub fn Term.may_end(self, lexicon: Lexicon) -> Bool {
  lexicon.ends_term(@spot) and @makeup != :digits_from_letters
}
