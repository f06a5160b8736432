// Facts about the characters of a text, for proofs that count its bytes.

// Text that's cut between two characters has the characters of both parts.
pub proof fn chars_join(text: Str, at: Int) {
  require text.is_boundary(at)
  claim text.chars.remaining() == text[..at].chars.remaining() + text[at..].chars.remaining()

  decreases text.size

  if at > 0 {
    width = utf8_width(text[0])
    chars_join(text[width..], at - width)
  }
}

// Reading one character leads to the next boundary, and passes no other.
pub proof fn first_char(text: Str, at: Int, c: Char) {
  require text.is_boundary(at), text[at..].chars.remaining().first() == c

  spec after = at + c.utf8_size()
  claim text.is_boundary(after) and every inside in at + 1..after { not text.is_boundary(inside) }
  claim text[..after].chars.remaining() == text[..at].chars.remaining() + [c]
  utf8_rest(text[at..].bytes)
  chars_join(text[..after], at)
}

// Reading one character from the end finds the text's last.
pub proof fn last_char(text: Str, at: Int, c: Char) {
  require 0 <= at < text.size, text.is_boundary(at), at + utf8_width(text[at]) == text.size
  require Int(c) == utf8_point(text, at)

  claim text.chars.remaining().last() == c

  chars_join(text, at)
}
