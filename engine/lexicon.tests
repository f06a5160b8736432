fn is_known(text: Str) -> Bool {
  lexicon = Lexicon.new(["modern", "London", " don't\r", "", "café", "New York"], [:code("m#")])
  lexicon.longest_term(text, _ => true) == text.size
}

test is_known {
  "modern"      => true
  "Modern"      => true
  "MODERN"      => true
  "mOdern"      => false
  "mode"        => false
  "LONDON"      => true
  "london"      => false
  "don't"       => true
  "Don’t"       => true
  "CAFÉ"        => true
  "cafe\u{301}" => true
  "New York"    => true
  "m4"          => true
  ""            => false
}

test "the longest term that may end is found" {
  lexicon = Lexicon.new(["a", "an", "ant"], [])
  expect lexicon.longest_term("ants", _ => true) == 3
  expect lexicon.longest_term("ants", size => size < 3) == 2
  expect lexicon.longest_term("bants", _ => true) is none
}

fn fits_spaced(text: Str) -> Bool { Lexicon.new([], [:code("$? ?#+ ?(KG)?")]).fits_pattern(text) }

test fits_spaced {
  "$ 10 KG" => true
  "10"      => true
  " 10"     => false
  "10 "     => false
}
