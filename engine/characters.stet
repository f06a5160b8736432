// The kinds of character. Each is a space, a part of a word, or else a sign.

import unicode

// Letters, digits and accents make up words.
pub fn is_word_char(c: Char) -> Bool {
  unicode.is_letter(c)
    or unicode.is_digit(c)
    or unicode.category(c) is :nonspacing_mark | :spacing_mark | :enclosing_mark
}

pub fn is_sign(c: Char) -> Bool { not c.is_space() and not is_word_char(c) }

pub fn is_digits(text: Str) -> Bool { text.chars.all(c => unicode.is_digit(c)) }

pub fn has_word_char(text: Str) -> Bool { text.chars.any(is_word_char) }

pub fn has_space(text: Str) -> Bool { text.chars.any(c => c.is_space()) }

pub fn count_spaces(text: Str) -> Int { count_where(text, c => c.is_space()) }

pub fn count_where(text: Str, is_wanted: fn(Char) -> Bool) -> Int {
  var count = 0
  for c in text.chars { count += Int(is_wanted(c)) }
  count
}
