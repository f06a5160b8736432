// Rule 12: a sign within a figure is never changed to make a date or a code of only part of it.

import random
import scanfix { Corrector, Limits, Pattern }
import ./helpers/confusion_lists { at_random_costs }
import ./helpers/damage { read_right }
import ./helpers/setups { Setup, reports }

test "a comma isn't changed to make an amount of part of a figure" {
  scan = each("total $12,34,567.00", "$1,00,000.00", "$12,34.50")
  expect reports.reviewed(scan) == scan
  expect reports.reviewed("$12,3O,567.00") == "$12,30,567.00"
  expect reports.reviewed("$880,00") == "$880,00 [$880,00: near_miss; $880.00 at 3]"
}

test "a point isn't changed to make an amount of part of a date, even an impossible one" {
  setup = Setup {
    ..reports,
    patterns: [:date("DD.MM.YYYY"), :code("#+,##"), :code("#+")],
    more_costs: [(".", ",", 3)],
  }

  scan = each("31.02.2024", "12.13.2024", "31.O2.2024")
  expect setup.reviewed(scan) == "{scan.replace("O", "0")} [{scan}: impossible_date]"
  expect setup.reviewed("1.10.2024") == "1.10.2024"
}

fn with_hyphens(take more_patterns: List<Pattern> = []) -> Setup {
  Setup {
    ..reports,
    patterns: [:date("DD-MM-YYYY"), :code("#+.##")],
    more_patterns,
    more_costs: [("-", ".", 3)],
  }
}

test "a hyphen isn't changed to make an amount of part of a date" {
  expect with_hyphens().reviewed("31-02-2024") == "31-02-2024 [31-02-2024: impossible_date]"
  expect with_hyphens().reviewed("10-20") == "10.20"
}

test "a figure isn't cut where the digit beyond the joining sign was misread" {
  expect with_hyphens([:code("#+")]).text("31-02-l999") == "31-02-1999"
  expect with_hyphens([:code("#+KG")]).text("10-20-lOKG") == "10-20-10KG"
  expect with_hyphens([:code("A##")]).text("A1O-20-30") == "A10-20-30"
  expect with_hyphens().text("31-02-l999") == "31-02-l999"
  expect reports.text("$1,OO,OOO.OO") == "$1,OO,OOO.OO"
}

test "a comma isn't read as a point if another one joins the amount to a digit before it" {
  expect reports.reviewed("$1O,OO") == "$10.00"
  expect reports.reviewed("7,$1O,OO") == "7,$10,OO [OO: broken near_miss; 00 at 4]"
}

test "a sign is changed if a word comes next, or a different sign joins the next digit" {
  rest = each("-SO", "-Sam", ",5", "/5", "- 5")
  expect with_hyphens().text("10-2O{rest}") == "10.20{rest}"
}

// Each figure has six digits or more, and no pattern has more than four.
test "no sign of a figure is changed to make a code of only a part of it" (seed: u64) {
  set_time_limit(120s)
  var rng = random.new(seed), pairs: List<(Text, Text)> = [("O", "0"), ("S", "5")]
  sign = each(".", ",", "-")
  var shapes: List<Text> = ["#+", "$####", "A##", "##KG"]
  for other in [".", ",", "-", "/", "–", ""] {
    shapes.extend(["##{other}##", "$##{other}##"])
    spellings: List<(Text, Text)> = [
      (sign, other),
      ("O{sign}", "0{other}"),
      ("{sign}5", "{other}5"),
      ("", other),
    ]
    pairs.append(spellings.filter(_ => rng.below(3) == 0))
  }

  corrector = Corrector.new(
    [],
    shapes.filter(_ => rng.below(3) == 0).map(shape => Pattern.code(shape)),
    at_random_costs(pairs.map(((seen, meant)) => (seen[..], meant[..])), edit rng),
    Limits { max_cost: 12, margin: 12 },
  )

  for _ in 0..10 {
    groups = List.filled_by(3 + rng.below(2), _ => ["10", "55", "1O", "S0", "SO"][rng.below(5)])
    scan = "{["", "$", "A"][rng.below(3)]}{groups.join(sign)}{["", "KG"][rng.below(2)]}"

    // An end that has letters of its own is part of the figure only if it can be mended.
    ends = [scan.cut_text(sign).0, scan.last_bytes(4)]
    if ends.any(end => corrector.correct(end).text is "A1O" | "ASO" | "S0KG" | "SOKG") { continue }

    review = corrector.review(scan)
    expect (scan, read_right(review.correction.text)) == (scan, read_right(scan))
    for doubt in review.doubts {
      wrong = doubt.suggestions.filter(each => read_right(each.text) != read_right(doubt.seen))
      expect (scan, wrong) == (scan, [])
    }
  }
}
