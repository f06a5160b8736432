// When letters may be read as digits, and digits as letters. By rule 7, a run of letters never
// becomes a plain number.

import random
import scanfix { Confusion, Corrector, Limits }
import ./helpers/confusion_lists { at_random_costs }
import ./helpers/damage { misread, round_values }
import ./helpers/messy
import ./helpers/setups { Setup, invoice_patterns, invoices, reports }

test "a run of letters isn't read as a number, or joined to one" {
  scan = each("qty lO 20", "3 O", "lO", "SOS")
  expect invoices.corrected(scan) == scan
}

test "a space at the edge of a pattern doesn't make a code of a plain number" {
  setup = Setup {
    ..invoices,
    patterns: invoice_patterns(plain: [:code(each("$? ?#+", "#+ ?(KG|LB)?"))]),
    more_costs: [("", " ", 3), ("x", "", 1)],
  }

  scan = each("qty lO 20", "3 O", "x 7", "7 x")
  expect setup.corrected(scan) == scan
  expect setup.corrected("qty 1O") == "qty 10 [2]"
}

test "a run of letters isn't split into a number, but may be a word" {
  setup = Setup { ..invoices, more_words: ["I"], more_costs: [("l", "I", 2), ("", " ", 5)] }
  expect setup.corrected("qty lO") == "qty lO"
  expect setup.corrected("qtylO") == "qtylO"
  expect setup.corrected("l paid") == "I paid [2]"
}

// Only a run of letters has an O, an l or an S here, and only those give a 0, a 1 or a 5. So a
// number with one of those digits was made from such a run.
test "no run of letters ends up in a plain number" (seed: u64) {
  runs = ["O", "l", "lO", "SOS", "SO", "qty", "qtyl", "Oqty", "lOqty", "2", "34", "7B", "qty7B"]
  gaps = [" ", " ", "-", ", "]
  pairs = [
    ("O", "0"),
    ("l", "1"),
    ("S", "5"),
    ("B", "8"),
    ("l", "I"),
    ("lO", "I 0"),
    ("O ", "0"),
    (" ", ""),
    ("-", ""),
    ("", " "),
  ]

  var rng = random.new(seed)
  corrector = Corrector.new(
    ["I", "so", "qty"],
    [:code(each("#+", "###?", "$? ?#+", "#+ ?(KG)?"))],
    at_random_costs(pairs, edit rng),
    Limits { max_cost: 9, margin: 9 },
  )

  for _ in 0..20 {
    scan = List.filled_by(4, _ => runs[rng.below(runs.size)] + gaps[rng.below(gaps.size)]).join("")
    correction = corrector.correct(scan)
    offered = correction.close_calls.flat_map(call => call.readings.map(reading => reading.text))
    for text in offered + [correction.text] {
      numbers = text.split_in(ascii_set(" ,-")).filter(run => run.bytes.all(c => c.is_digit()))
      expect (scan, numbers.filter(run => run.bytes.any(c => c is '0' | '1' | '5'))) == (scan, [])
    }
  }
}

test "letters beside a digit, or inside a date or a code, are read as digits" {
  expect invoices.corrected("1O O") == "10 O [2]"
  expect Setup { ..invoices, more_costs: [("", " ", 5)] }.corrected("qty1O") == "qty 10 [7]"
  expect invoices.corrected("lO/01/2024") == "10/01/2024 [4]"
  expect invoices.corrected("REF-12 lO") == "REF-1210 [9]"
}

test "an amount is repaired though all of its digits were misread" {
  expect invoices.corrected("total $1O.OO") == "total $10.00 [6]"
  expect invoices.corrected("total $lO.OO") == "total $10.00 [8]"
  expect invoices.corrected("$lO.OO 20") == "$10.00 20 [8]"
  expect invoices.corrected("$lOO.SO") == "$100.50 [10]"
}

test "a date is repaired though all of its digits were misread, within the limit" {
  short_years = Setup { ..invoices, more_patterns: [:date("DD/MM/YY")] }
  expect Setup { ..short_years, max_cost: 12 }.corrected("lO/lO/lO") == "10/10/10 [12]"
  expect Setup { ..short_years, max_cost: 11 }.corrected("lO/lO/lO") == "lO/lO/lO"
}

test "text with no digit needs a sign of a date or a code, as it was printed" {
  setup = Setup {
    ..invoices,
    more_words: ["1/5"],
    more_patterns: [:code("## ##"), :code("#-#"), :code("#:#")],
    more_costs: [("S", "$", 1), (",", ".", 1), ("l:", "1:", 1), ("", " ", 1)],
  }

  expect setup.corrected("Sl.OO") == "$1.00 [7]"
  expect setup.corrected("l:O") == "1:0 [3]"
  expect setup.corrected("l-Ol-O") == "1-0 1-0 [9]"
  unsigned = each("Sl,OO", "lO lO", "l/S", "lOlOl-O")
  expect Setup { ..setup, max_cost: 20 }.corrected(unsigned) == unsigned
}

test "a date or an amount is repaired however many of its digits were misread" (seed: u64) {
  var rng = random.new(seed), scan = "", cost = 0
  value = round_values[rng.below(round_values.size)]
  percent_misread = each(50, 100)
  for c in value.chars {
    seen = if rng.below(100) < percent_misread { misread(c) } else { c }
    scan.push_char(seen)
    if seen != c { cost += 2 }
  }

  correction = Setup { ..invoices, max_cost: cost }.corrector().correct("paid {scan} 20")
  expect correction.text == "paid {value} 20" and correction.close_calls.is_empty()
  expect correction.changes.sum(change => change.cost) == cost
}

test "digits with no letter among them are never read as a word" (seed: u64) {
  var rng = random.new(seed)
  listed = List.filled_by(200, _ => messy.some_text(edit rng, 4))
  corrector = Corrector.new(
    listed.map(word => word[..]),
    [],
    messy.some_confusions(edit rng),
    Limits { max_cost: 6, margin: 6 },
  )

  figures = ["1", "7", "٣", "17"]
  gaps = [" ", "-", "/", "\n", "&"]
  for _ in 0..20 {
    scan = List.filled_by(4, _ => figures[rng.below(4)] + gaps[rng.below(5)]).join("")
    correction = corrector.correct(scan)
    expect correction.text == scan and correction.close_calls.is_empty()
  }
}

test "a lone letter that a sign joins to a digit isn't read as a word" {
  expect reports.reviewed(each("$l.00", "$ l,00")) == "$1.00"
  scan = each("$l,250.00", "3.l", "15/l/2024")
  expect reports.reviewed(scan) == "{scan} [l: broken near_miss; 1 at 2]"
}

test "a lone letter that a sign joins to a digit is mended as part of a code or a longer word" {
  setup = Setup { ..reports, patterns: [:code("$#,###.##")] }
  expect setup.reviewed("$l,250.00") == "$1,250.00"
  expect setup.reviewed("$l,6 54.03") == "$1,654.03"
  expect reports.reviewed("tota l,12") == "total,12"
}

test "a longer word beside a digit, or a lone letter that isn't joined to one, becomes a word" {
  expect reports.reviewed("rnodern,12") == "modern,12"
  scan = each("so l eat", "3. l", "3..l", "3-l", "l,cat")
  expect reports.text(scan) == scan.replace("l", "I")
}

test "a lone letter may become a word if the digit beyond its comma was misread too" {
  expect reports.reviewed("$l,S50.00") == "$I,550.00 [l: near_miss; 1 at 2]"
}

test "a lone letter becomes a word unless a point, a comma or a slash joins it to a digit" {
  letter = each("l", "é", "e\u{301}")
  word = each("I", "in", "I in")
  confusions = [Confusion { seen: letter, meant: word, cost: 1 }]
  corrector = Corrector.new(["I", "in"], [], confusions, Limits { max_cost: 1, margin: 0 })

  // Each has the text before the letter, the like of that after it, and whether it joins them.
  var sides: List<(Text, Text, Bool)> = [("", "", false)]
  for gap in [".", ",", "/", "-", ":", " ", "..", ", "] {
    for beyond in ["7", "٣", "in", ""] {
      sides.push((beyond + gap, gap + beyond, gap is "." | "," | "/" and beyond is "7" | "٣"))
    }
  }

  for (before, _, is_joined_before) in sides {
    for (_, after, is_joined_after) in sides {
      review = corrector.review("{before}{letter}{after}")
      is_joined = is_joined_before or is_joined_after
      expect review.correction.text == "{before}{if is_joined { letter } else { word }}{after}"
      expect review.doubts.count(doubt => doubt.seen == letter and doubt.reasons == [:broken])
        == Int(is_joined)
    }
  }
}
