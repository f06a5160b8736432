// Follows one term of a reading, which is a word or a pattern's match, as the search spells it out.

import unicode
import ./characters { is_sign }
import ./lexicon { Lexicon, Spot }

// What a term has in it so far. An empty one counts as digits.
type Makeup = digits | digits_from_letters | other

// Whether a pattern's match has a sign such as $ or / that the scan has too. That's moot once a
// digit is seen, a letter is read, or an earlier term has gone without one.
type Sign = missing | printed | moot

pub data Term {
  spot: Spot = :start,
  makeup: Makeup = :digits,
  sign: Sign = :missing,
  follows_code: Bool = false,
}

// The term after it has taken in more of the scan, which may be in a run of letters alone.
pub inline fn Term.drawing_on(self, is_letter_run: fn() -> Bool) -> Term {
  if @makeup == :digits and is_letter_run() {
    Term { ..self, makeup: :digits_from_letters }
  } else {
    self
  }
}

// The term after `c`, which was read from `seen`, has led it to `spot`.
pub fn Term.plus(self, c: Char, seen: Str, spot: Spot) -> Term {
  makeup: Makeup = if unicode.is_digit(c) { @makeup } else { :other }
  Term { ..self, spot, makeup, sign: @sign.plus(c, seen, spot) }
}

fn Sign.plus(self, c: Char, seen: Str, spot: Spot) -> Sign {
  if self == :moot or spot is :word(_) or unicode.is_letter(c) { return :moot }
  if seen.chars.any(printed => unicode.is_digit(printed)) { return :moot }

  if is_sign(c) and seen.chars.any(printed => printed == c) { :printed } else { self }
}

// The empty term that comes after this one and a space.
pub fn Term.next(self) -> Term {
  Term { sign: if @is_signed() { :missing } else { :moot }, follows_code: @has_code() }
}

// Whether this term is a date or a code, which a plain number isn't.
pub fn Term.is_code(self) -> Bool { @spot is :shape(_) and @makeup == :other }

// Whether this term or one before it is.
pub fn Term.has_code(self) -> Bool { @follows_code or @is_code() }

// Whether this term and each one before it is a code with no letters, and with a printed sign.
pub fn Term.is_signed(self) -> Bool { @sign == :printed }

// A scan can't settle whether a run of letters is a word or a number, so it's never a plain number
// or a part of one.
pub fn Term.may_end(self, lexicon: Lexicon) -> Bool {
  lexicon.ends_term(@spot) and @makeup != :digits_from_letters
}
