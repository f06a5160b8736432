// Where a review's doubts are, and the reasons for them. Near misses have their own file.

import ./helpers/setups { Setup, reports }

test "a scan that's mended with no rival has no doubts" {
  expect reports.reviewed("the rnodern cat, 31/O1/2024, $lO.OO, 10 20")
    == "the modern cat, 31/01/2024, $10.00, 10 20"
  expect reports.reviewed("") == ""
}

test "a doubt says where it is in the scan and in the corrected text" {
  [name, tie] = reports.review("the rnodern Zaphod\nthe oat").doubts else panic("expected two")
  expect name.reasons == [:broken] and name.seen == "Zaphod" and name.corrected == "Zaphod"
  expect (name.line, name.start, name.end, name.corrected_start, name.corrected_end)
    == (1, 12, 18, 11, 17)
  expect tie.reasons == [:close_call, :broken] and tie.seen == "oat" and tie.corrected == "oat"
  expect (tie.line, tie.start, tie.end, tie.corrected_start, tie.corrected_end)
    == (2, 23, 26, 22, 25)
}

test "a close call is a doubt even if it was corrected" {
  setup = Setup { ..reports, more_words: ["modem"], more_costs: [("rn", "m", 1)] }
  [doubt] = setup.review("é→ rnodern").doubts[1..] else panic("expected one after the é")
  expect doubt.reasons == [:close_call] and doubt.seen == "rnodern" and doubt.corrected == "modern"
  expect (doubt.start, doubt.end, doubt.corrected_start, doubt.corrected_end) == (6, 13, 6, 12)
}

test "lines are counted in the scan, even where a change joins them" {
  review = Setup { ..reports, more_costs: [("-\n", "", 1)] }.review("x\r\n\nmod-\nern y\no-\nat z")
  expect review.correction.text == "x\r\n\nmodern y\no-\nat z"
  expect review.doubts.map(doubt => doubt.line) == [1, 4, 5, 6]
}

test "doubts that overlap are one, with all their reasons" {
  setup = Setup { ..reports, more_words: ["on", "moon", "only"] }
  expect setup.reviewed("x mo on ly")
    == "x mo on ly [x: broken] [mo on ly: close_call broken; mo only at 5; moon ly at 5]"
}

test "a change that makes several words or codes of one piece is a split" {
  expect reports.reviewed("outside") == "out side [outside: split]"
  expect reports.reviewed("qty1O") == "qty 10 [qty1O: split]"
  expect Setup { ..reports, max_cost: 11, margin: 2 }.reviewed("th ecat")
    == "the cat [th ecat: split]"
}

test "a change that makes a listed phrase or a date is no split" {
  setup = Setup { ..reports, more_words: ["New York"], more_patterns: [:date("D MMM YYYY")] }
  expect setup.reviewed("NewYork, 1Jan 2024") == "New York, 1 Jan 2024"
}

test "a date with no such day is impossible, whether or not it was corrected" {
  expect reports.reviewed("31/O2/2024") == "31/02/2024 [31/O2/2024: impossible_date]"
  scan = each("29/02/2023", "00/01/2024", "99/99/9999")
  expect reports.reviewed(scan) == "{scan} [{scan}: impossible_date]"
}

test "a real date is no impossible date, and nor is text that lacks a date's form" {
  scan = each("29/02/2024", "31/2/2024", "131/02/2024", "31/02/20245", "31-02-2024")
  expect reports.reviewed(scan) == scan
}

test "a date's form may have short fields, or a month's name" {
  setup = Setup {
    ..reports,
    more_words: ["feb"],
    more_patterns: [:date("D MMM YY"), :date("YYYY.M.D")],
  }

  scan = each("30 Feb 24", "0 FEB 24", "2023.2.29", "2023.13.1")
  expect setup.reviewed("({scan})") == "({scan}) [{scan}: impossible_date]"
}

test "a real date in another format excuses an impossible one, but a code doesn't" {
  setup = Setup {
    ..reports,
    more_patterns: [:date("MM/DD/YYYY"), :date("MM/YY"), :code("##/##/####")],
  }

  scan = each("12/31/2024", "31/12/2024")
  expect setup.reviewed(scan) == scan
  expect setup.reviewed("31/31/2024") == "31/31/2024 [31/31/2024: impossible_date]"
}

test "a doubt takes in the whole of a change that it overlaps" {
  expect reports.reviewed("the31/02/2024")
    == "the 31/02/2024 [the31/02/2024: split impossible_date]"
  expect Setup { ..reports, more_patterns: [:code("REF-##")] }.reviewed("REF-3l/02/2024")
    == "REF-31/02/2024 [REF-3l/02/2024: impossible_date]"
}

test "doubts that only touch stay apart" {
  expect Setup { ..reports, patterns: [:date("(DD)")] }.reviewed("(32)(33)")
    == "(32)(33) [(32): impossible_date] [(33): impossible_date]"
}

test "a doubt says whether a letter or a digit touches it in the scan" {
  mark = each("C", "7", "é", "\u{301}")
  setup = Setup {
    ..reports,
    patterns: [:date("(DD)")],
    more_costs: [("{mark}x", "(", 1), ("x{mark}", ")", 1)],
  }

  review = setup.review("(32) (32){mark}x12) (12x{mark}(32) (32)")
  expect review.correction.text == "(32) (32)(12) (12)(32) (32)"
  expect review.doubts.map(doubt => doubt.is_touched) == [false, true, true, false]
}

test "no doubt shows a number that became part of a word, or a word that was misread as one" {
  setup = Setup {
    ..reports,
    more_words: ["soft", "we", "we'll"],
    more_costs: [("5", "s", 2), ("0", "o", 2), ("1", "l", 2)],
  }

  expect setup.reviewed("total 50 ft") == "total soft"
  expect setup.reviewed("we'11") == "we'11"
  expect Setup { ..setup, more_words: setup.more_words + ["ft"] }.text("total 50 ft")
    == "total 50 ft"
}
