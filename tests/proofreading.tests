// The list of doubts, as a proofreader of invoices sees it.

import ./helpers/setups { Setup, reports }

test "a scan that's mended with no rival has no doubts" {
  expect reports.reviewed("the rnodern cat, 31/O1/2024, $lO.OO, 10 20")
    == "the modern cat, 31/01/2024, $10.00, 10 20"
  expect reports.reviewed("") == ""
}

test "a doubt says where it is in the scan and in the corrected text" {
  [name, tie] = reports.review("the rnodern Zaphod\nthe oat").doubts else panic("expected two")
  expect name.reasons == [:broken] and name.seen == "Zaphod" and name.corrected == "Zaphod"
  expect (name.line, name.start, name.end, name.corrected_start, name.corrected_end)
    == (1, 12, 18, 11, 17)
  expect tie.reasons == [:close_call, :broken] and tie.seen == "oat" and tie.corrected == "oat"
  expect (tie.line, tie.start, tie.end, tie.corrected_start, tie.corrected_end)
    == (2, 23, 26, 22, 25)
}

test "a close call is a doubt even if it was corrected" {
  setup = Setup { ..reports, more_words: ["modem"], more_costs: [("rn", "m", 1)] }
  [doubt] = setup.review("é→ rnodern").doubts[1..] else panic("expected one after the é")
  expect doubt.reasons == [:close_call] and doubt.seen == "rnodern" and doubt.corrected == "modern"
  expect (doubt.start, doubt.end, doubt.corrected_start, doubt.corrected_end) == (6, 13, 6, 12)
}

test "lines are counted in the scan, even where a change joins them" {
  review = Setup { ..reports, more_costs: [("-\n", "", 1)] }.review("x\r\n\nmod-\nern y\no-\nat z")
  expect review.correction.text == "x\r\n\nmodern y\no-\nat z"
  expect review.doubts.map(doubt => doubt.line) == [1, 4, 5, 6]
}

test "doubts that overlap are one, with all their reasons" {
  setup = Setup { ..reports, more_words: ["on", "moon", "only"] }
  expect setup.reviewed("x mo on ly")
    == "x mo on ly [x: broken] [mo on ly: close_call broken; mo only at 5; moon ly at 5]"
}

test "a close call suggests its readings, cheapest first and then in byte order" {
  expect reports.reviewed("the rnodern Zaphod\nthe oat")
    == "the modern Zaphod\nthe oat [Zaphod: broken] [oat: close_call broken; cat at 4; eat at 4]"
  expect Setup { ..reports, more_words: ["bat"], more_costs: [("o", "b", 5)] }.reviewed("oat")
    == "oat [oat: close_call broken; cat at 4; eat at 4; bat at 5]"
}

test "what the corrected text already has isn't suggested" {
  setup = Setup { ..reports, more_words: ["modem"], more_costs: [("rn", "m", 1)] }
  expect setup.reviewed("rnodern") == "modern [rnodern: close_call; modem at 2]"
}

test "a change that makes several words or codes of one piece is a split" {
  expect reports.reviewed("outside") == "out side [outside: split]"
  expect reports.reviewed("qty1O") == "qty 10 [qty1O: split]"
  expect Setup { ..reports, max_cost: 11, margin: 2 }.reviewed("th ecat")
    == "the cat [th ecat: split]"
}

test "one that makes a listed phrase or a date isn't" {
  setup = Setup { ..reports, more_words: ["New York"], more_patterns: [:date("D MMM YYYY")] }
  expect setup.reviewed("NewYork, 1Jan 2024") == "New York, 1 Jan 2024"
}

test "a date with no such day is impossible, whether or not it was corrected" {
  expect reports.reviewed("31/O2/2024") == "31/02/2024 [31/O2/2024: impossible_date]"
  scan = each("29/02/2023", "00/01/2024", "99/99/9999")
  expect reports.reviewed(scan) == "{scan} [{scan}: impossible_date]"
}

test "a real date isn't, and nor is text of another form" {
  scan = each("29/02/2024", "31/2/2024", "131/02/2024", "31/02/20245", "31-02-2024")
  expect reports.reviewed(scan) == scan
}

test "a date's form may have short fields, or a month's name" {
  setup = Setup {
    ..reports,
    more_words: ["feb"],
    more_patterns: [:date("D MMM YY"), :date("YYYY.M.D")],
  }

  scan = each("30 Feb 24", "0 FEB 24", "2023.2.29", "2023.13.1")
  expect setup.reviewed("({scan})") == "({scan}) [{scan}: impossible_date]"
}

test "a real date in another format excuses an impossible one, but a code doesn't" {
  setup = Setup {
    ..reports,
    more_patterns: [:date("MM/DD/YYYY"), :date("MM/YY"), :code("##/##/####")],
  }

  scan = each("12/31/2024", "31/12/2024")
  expect setup.reviewed(scan) == scan
  expect setup.reviewed("31/31/2024") == "31/31/2024 [31/31/2024: impossible_date]"
}

test "a doubt takes in the whole of a change that it overlaps" {
  expect reports.reviewed("the31/02/2024")
    == "the 31/02/2024 [the31/02/2024: split impossible_date]"
  expect Setup { ..reports, more_patterns: [:code("REF-##")] }.reviewed("REF-3l/02/2024")
    == "REF-31/02/2024 [REF-3l/02/2024: impossible_date]"
}

test "doubts that only touch stay apart" {
  expect Setup { ..reports, patterns: [:date("(DD)")] }.reviewed("(32)(33)")
    == "(32)(33) [(32): impossible_date] [(33): impossible_date]"
}

test "a doubt says whether a letter or a digit touches it in the scan" {
  mark = each("C", "7", "é", "\u{301}")
  setup = Setup {
    ..reports,
    patterns: [:date("(DD)")],
    more_costs: [("{mark}x", "(", 1), ("x{mark}", ")", 1)],
  }

  review = setup.review("(32) (32){mark}x12) (12x{mark}(32) (32)")
  expect review.correction.text == "(32) (32)(12) (12)(32) (32)"
  expect review.doubts.map(doubt => doubt.is_touched) == [false, true, true, false]
}

test "an amount that protection keeps from being mended is a near miss" {
  expect reports.reviewed("$880,00") == "$880,00 [$880,00: near_miss; $880.00 at 3]"
  expect reports.reviewed("$880,O0") == "$880,00 [$880,O0: near_miss; $880.00 at 5]"
  expect reports.reviewed("$15.SO") == "$15.SO [$15.SO: near_miss; $15.50 at 4]"
  expect reports.reviewed("$ 483.00") == "$ 483.00 [$ 483.00: near_miss; $483.00 at 5]"
}

test "a near miss has to be within the limit" {
  expect reports.reviewed("$ 15,S0") == "$ 15,50 [$ 15,S0: near_miss; $15.50 at 10]"
  expect reports.reviewed("$ 15,SO") == "$ 15,SO"
}

test "it never closes a space between digits, or puts in a digit with no mark" {
  setup = Setup { ..reports, more_patterns: [:code("$#+")], more_costs: [("", "1", 6)] }
  scan = each("$15 20", "15/1/2024", "$15 SO")
  expect setup.reviewed(scan) == scan
}

test "text that's a match once corrected, or lies within one, is no near miss" {
  expect Setup { ..reports, more_patterns: [:date("MM/YYYY")] }.reviewed("31/O1/2024")
    == "31/01/2024"
  expect Setup { ..reports, more_costs: [("", "/", 1)] }.reviewed("31012024") == "31012024"
  expect Setup { ..reports, more_patterns: [:code("$#+,##")] }.reviewed("$8,0O") == "$8,00"
}

test "that goes for a match that's only a part of a change" {
  setup = Setup { ..reports, more_patterns: [:date("MM/YYYY")] }
  expect setup.reviewed("the31/O1/2024") == "the 31/01/2024 [the31/O1/2024: split]"
}

test "text that only overlaps a match can be one" {
  expect Setup { ..reports, more_patterns: [:code("$#+")] }.reviewed("$880,00")
    == "$880,00 [$880,00: near_miss; $880.00 at 3]"
}

test "text with no letter or digit can't" {
  expect Setup { ..reports, more_costs: [("|", "1", 1)] }.reviewed("$||.||") == "$||.||"
}

test "a suggestion keeps the doubt's other changes, and counts their cost" {
  setup = Setup {
    ..reports,
    more_patterns: [:code("#+KG")],
    more_words: ["kg"],
    max_cost: 7,
    margin: 0,
  }

  expect setup.reviewed("$ 1O.50 KG")
    == "$ 10.50 KG [$ 1O.50 KG: near_miss; $ 10.50KG at 7; $10.50 KG at 7]"
}

test "so its cost may be over the limit" {
  [doubt] = reports.review("$ 1O,31/02/2O24").doubts else panic("expected one")
  expect doubt.suggestions.map(each => "{each.text} at {each.cost}") == ["$10.31/02/2024 at 12"]
}

test "one that overlaps a part of a change puts the rest of that back" {
  setup = Setup { ..reports, more_patterns: [:code("$#+-@")], more_costs: [("o", "Q", 1)] }
  expect setup.reviewed("$5-o ut") == "$5-out [$5-o ut: near_miss; $5-Q ut at 1]"
}

test "a suggestion that's both a close call's and a near miss's is given once" {
  setup = Setup { ..reports, more_costs: [("B", "8", 2), ("B", "3", 2)] }
  expect setup.reviewed("$1B.00")
    == "$1B.00 [$1B.00: close_call broken near_miss; $13.00 at 2; $18.00 at 2]"
}

test "of more suggestions than may be listed, the first in byte order are" {
  setup = Setup {
    ..reports,
    more_words: ["xxx"],
    patterns: [:code("$#+[.:]#")],
    more_costs: [("x", "7", 1), ("x", "1", 1), ("x", "", 1)],
    max_cost: 3,
    margin: 0,
    max_readings: 2,
  }

  expect setup.reviewed("$xxx.5") == "$xxx.5 [$xxx.5: near_miss; $1.5 at 3; $11.5 at 3]"
  expect setup.reviewed("$xxx:5") == "$xxx:5 [$xxx:5: near_miss; $111:5 at 3; $117:5 at 3]"
}

test "no limit is too large for the list" {
  setup = Setup {
    ..reports,
    more_patterns: [:code("#-[a-z]+")],
    more_costs: [("", "a", 1)],
    max_cost: Int.max_value(),
    margin: Int.max_value(),
    max_readings: 2,
  }

  expect setup.reviewed("1 -") == "1 - [1 -: near_miss; 1-a at 6; 1-aa at 7]"
}

test "a broken run of letters that's left alone, or corrected by itself, may be a plain number" {
  expect reports.reviewed("qty l") == "qty I [l: near_miss; 1 at 2]"
  expect reports.reviewed("qty lO") == "qty lO [lO: broken near_miss; 10 at 4]"
  expect reports.reviewed("3 O rnodern") == "3 O modern [O: broken near_miss; 0 at 2]"
  expect Setup { ..reports, more_costs: [("|", "1", 1)] }.reviewed("|O")
    == "|O [|O: broken near_miss; |0 at 2; 10 at 3]"
}

test "a known word may not, nor a run that's corrected with another piece" {
  expect reports.reviewed("qty SO") == "qty SO"
  expect reports.reviewed("tota l") == "total"
  expect Setup { ..reports, more_words: ["lot"] }.reviewed("l ot") == "lot"
}

test "nor may numbers, or a run that's part of a match once corrected" {
  expect Setup { ..reports, more_costs: [("|", "1", 1)] }.reviewed("1|0 |5") == "1|0 |5"
  expect Setup { ..reports, more_patterns: [:code("$#+")] }.reviewed("$lO") == "$10"
}

test "a plain number has to fit a pattern" {
  expect Setup { ..reports, patterns: [:code("###")] }.reviewed("qty l lO lOO")
    == "qty I lO lOO [lO: broken] [lOO: broken near_miss; 100 at 6]"
}

test "no doubt shows a number that became part of a word, or a word that was misread as one" {
  setup = Setup {
    ..reports,
    more_words: ["soft", "we", "we'll"],
    more_costs: [("5", "s", 2), ("0", "o", 2), ("1", "l", 2)],
  }

  expect setup.reviewed("total 50 ft") == "total soft"
  expect setup.reviewed("we'11") == "we'11"
  expect Setup { ..setup, more_words: setup.more_words + ["ft"] }.text("total 50 ft")
    == "total 50 ft"
}
