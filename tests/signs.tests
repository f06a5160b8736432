// Figures that have points, commas, hyphens and other signs in them.

import ./helpers/setups { Setup, reports }

test "a lone letter that a sign joins to a digit isn't read as a word" {
  expect reports.reviewed(each("$l.00", "$ l,00")) == "$1.00"
  scan = each("$l,250.00", "3.l", "15/l/2024")
  expect reports.reviewed(scan) == "{scan} [l: broken near_miss; 1 at 2]"
}

test "it's still mended as a part of a code or of a longer word" {
  setup = Setup { ..reports, patterns: [:code("$#,###.##")] }
  expect setup.reviewed("$l,250.00") == "$1,250.00"
  expect setup.reviewed("$l,6 54.03") == "$1,654.03"
  expect reports.reviewed("tota l,12") == "total,12"
}

test "longer words, and other lone letters, are mended as ever" {
  expect reports.reviewed("rnodern,12") == "modern,12"
  scan = each("so l eat", "3. l", "3..l", "3-l", "l,cat")
  expect reports.text(scan) == scan.replace("l", "I")
}

test "a lone letter may become a word if the digit beyond its comma was misread too" {
  expect reports.reviewed("$l,S50.00") == "$I,550.00 [l: near_miss; 1 at 2]"
}
