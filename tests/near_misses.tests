// The dates, codes and numbers that a review suggests, though the correction passed over them.

import ./helpers/setups { Setup, reports }

test "an amount that protection keeps from being mended is a near miss" {
  expect reports.reviewed("$880,00") == "$880,00 [$880,00: near_miss; $880.00 at 3]"
  expect reports.reviewed("$880,O0") == "$880,00 [$880,O0: near_miss; $880.00 at 5]"
  expect reports.reviewed("$15.SO") == "$15.SO [$15.SO: near_miss; $15.50 at 4]"
  expect reports.reviewed("$ 483.00") == "$ 483.00 [$ 483.00: near_miss; $483.00 at 5]"
}

test "a near miss has to be within the limit" {
  expect reports.reviewed("$ 15,S0") == "$ 15,50 [$ 15,S0: near_miss; $15.50 at 10]"
  expect reports.reviewed("$ 15,SO") == "$ 15,SO"
}

test "a near miss never closes a space between digits, or puts in a digit with no mark" {
  setup = Setup { ..reports, more_patterns: [:code("$#+")], more_costs: [("", "1", 6)] }
  scan = each("$15 20", "15/1/2024", "$15 SO")
  expect setup.reviewed(scan) == scan
}

test "text that's a match once corrected, or lies within one, is no near miss" {
  expect Setup { ..reports, more_patterns: [:date("MM/YYYY")] }.reviewed("31/O1/2024")
    == "31/01/2024"
  expect Setup { ..reports, more_costs: [("", "/", 1)] }.reviewed("31012024") == "31012024"
  expect Setup { ..reports, more_patterns: [:code("$#+,##")] }.reviewed("$8,0O") == "$8,00"
}

test "a match is no near miss even if it's only a part of a change" {
  setup = Setup { ..reports, more_patterns: [:date("MM/YYYY")] }
  expect setup.reviewed("the31/O1/2024") == "the 31/01/2024 [the31/O1/2024: split]"
}

test "text that only overlaps a match can be a near miss" {
  expect Setup { ..reports, more_patterns: [:code("$#+")] }.reviewed("$880,00")
    == "$880,00 [$880,00: near_miss; $880.00 at 3]"
}

test "text with no letter or digit is no near miss" {
  expect Setup { ..reports, more_costs: [("|", "1", 1)] }.reviewed("$||.||") == "$||.||"
}

test "a broken run of letters, left alone or corrected by itself, may suggest a plain number" {
  expect reports.reviewed("qty l") == "qty I [l: near_miss; 1 at 2]"
  expect reports.reviewed("qty lO") == "qty lO [lO: broken near_miss; 10 at 4]"
  expect reports.reviewed("3 O rnodern") == "3 O modern [O: broken near_miss; 0 at 2]"
  expect Setup { ..reports, more_costs: [("|", "1", 1)] }.reviewed("|O")
    == "|O [|O: broken near_miss; |0 at 2; 10 at 3]"
}

test "no plain number is suggested for a known word, or a run that's corrected with another piece" {
  expect reports.reviewed("qty SO") == "qty SO"
  expect reports.reviewed("tota l") == "total"
  expect Setup { ..reports, more_words: ["lot"] }.reviewed("l ot") == "lot"
}

test "no plain number is suggested for numbers, or for a run that's in a match once corrected" {
  expect Setup { ..reports, more_costs: [("|", "1", 1)] }.reviewed("1|0 |5") == "1|0 |5"
  expect Setup { ..reports, more_patterns: [:code("$#+")] }.reviewed("$lO") == "$10"
}

test "a plain number is suggested only if it fits a pattern" {
  expect Setup { ..reports, patterns: [:code("###")] }.reviewed("qty l lO lOO")
    == "qty I lO lOO [lO: broken] [lOO: broken near_miss; 100 at 6]"
}
