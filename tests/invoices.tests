// Dates, amounts and quantities as they come on invoices.

import random
import scanfix { Corrector, Cost, Limits, Pattern }
import ../engine/lexicon { Lexicon }
import ../engine/pieces { find_pieces }
import ./helpers/confusion_lists { Costs, at_cost, with_costs }
import ./helpers/damage { Damaged, damage, misread, round_values }
import ./helpers/setups { Setup, invoice_patterns, invoices }

test "a run of letters isn't read as a number, or joined to one" {
  scan = each("qty lO 20", "3 O", "lO", "SOS")
  expect invoices.corrected(scan) == scan
}

test "a space at the edge of a pattern doesn't make a code of a plain number" {
  setup = Setup {
    ..invoices,
    patterns: invoice_patterns(plain: [:code(each("$? ?#+", "#+ ?(KG|LB)?"))]),
    more_costs: [("", " ", 3), ("x", "", 1)],
  }

  scan = each("qty lO 20", "3 O", "x 7", "7 x")
  expect setup.corrected(scan) == scan
  expect setup.corrected("qty 1O") == "qty 10 [2]"
}

test "a run of letters isn't split into a number, but may be a word" {
  setup = Setup { ..invoices, more_words: ["I"], more_costs: [("l", "I", 2), ("", " ", 5)] }
  expect setup.corrected("qty lO") == "qty lO"
  expect setup.corrected("qtylO") == "qtylO"
  expect setup.corrected("l paid") == "I paid [2]"
}

test "letters beside a digit, or inside a date or a code, are still read as digits" {
  expect invoices.corrected("1O O") == "10 O [2]"
  expect Setup { ..invoices, more_costs: [("", " ", 5)] }.corrected("qty1O") == "qty 10 [7]"
  expect invoices.corrected("lO/01/2024") == "10/01/2024 [4]"
  expect invoices.corrected("REF-12 lO") == "REF-1210 [9]"
}

test "an amount is repaired though all of its digits were misread" {
  expect invoices.corrected("total $1O.OO") == "total $10.00 [6]"
  expect invoices.corrected("total $lO.OO") == "total $10.00 [8]"
  expect invoices.corrected("$lO.OO 20") == "$10.00 20 [8]"
  expect invoices.corrected("$lOO.SO") == "$100.50 [10]"
}

test "so is a date, within the limit" {
  short_years = Setup { ..invoices, more_patterns: [:date("DD/MM/YY")] }
  expect Setup { ..short_years, max_cost: 12 }.corrected("lO/lO/lO") == "10/10/10 [12]"
  expect Setup { ..short_years, max_cost: 11 }.corrected("lO/lO/lO") == "lO/lO/lO"
}

test "text with no digit needs a sign of a date or a code, as it was printed" {
  setup = Setup {
    ..invoices,
    more_words: ["1/5"],
    more_patterns: [:code("## ##"), :code("#-#"), :code("#:#")],
    more_costs: [("S", "$", 1), (",", ".", 1), ("l:", "1:", 1), ("", " ", 1)],
  }

  expect setup.corrected("Sl.OO") == "$1.00 [7]"
  expect setup.corrected("l:O") == "1:0 [3]"
  expect setup.corrected("l-Ol-O") == "1-0 1-0 [9]"
  unsigned = each("Sl,OO", "lO lO", "l/S", "lOlOl-O")
  expect Setup { ..setup, max_cost: 20 }.corrected(unsigned) == unsigned
}

test "a date or an amount is repaired however many of its digits were misread" (seed: u64) {
  var rng = random.new(seed), scan = "", cost = 0
  value = round_values[rng.below(round_values.size)]
  percent_misread = each(50, 100)
  for c in value.chars {
    seen = if rng.below(100) < percent_misread { misread(c) } else { c }
    scan.push_char(seen)
    if seen != c { cost += 2 }
  }

  correction = Setup { ..invoices, max_cost: cost }.corrector().correct("paid {scan} 20")
  expect correction.text == "paid {value} 20" and correction.close_calls.is_empty()
  expect correction.changes.sum(change => change.cost) == cost
}

test "a date or a code with stray spaces and misread characters is mended whole" {
  setup = Setup { ..invoices, margin: each(2, 5) }
  expect setup.corrected("paid on 31/O1/20 24") == "paid on 31/01/2024 [7]"
  expect setup.corrected("31/01/2O 24") == "31/01/2024 [7]"
  expect setup.corrected("27/0 7/20l7") == "27/07/2017 [7]"
  expect setup.corrected("REF-l2 34") == "REF-1234 [7]"
  expect setup.corrected("$4 83.O0") == "$483.00 [7]"
}

test "it's mended whole whatever else its pieces could be, and however the confusions are listed" {
  words = Setup { ..invoices, more_words: ["I"], more_costs: [("l", "I", 1)] }
  expect words.corrected("REF-123 l") == "REF-1231 [7]"
  expect Setup { ..invoices, more_costs: [("S", "$", 1)] }.corrected("S4 83.00") == "$483.00 [6]"
  expect Setup { ..invoices, more_costs: [("O ", "0", 3)] }.corrected("31/01/2O 24")
    == "31/01/2024 [3]"
  expect Setup { ..invoices, more_costs: [(" ", ".", 4)] }.corrected("$4 83.O0") == "$483.00 [7]"
  expect Setup { ..invoices, more_costs: [("", "0", 3)], margin: 0 }.corrected("$483.O 0")
    == "$483.00 [7]"
  expect Setup { ..invoices, more_costs: [("", "0", 3)], max_cost: 20, margin: 0 }.corrected(
    "10/ll/ 1 SOS"
  ) == "10/11/1505 [20]"
  expect invoices.corrected("R EF-12 05") == "REF-1205 [10]"
  expect Setup { ..invoices, more_costs: [("|", "/", 1)] }.corrected("31|O1|2024")
    == "31/01/2024 [4]"
  expect Setup { ..invoices, more_costs: [("", " ", 1)] }.corrected("on31/O1/20 24")
    == "on 31/01/2024 [8]"
}

test "it's mended whole though a part of it fits a shorter pattern" {
  setup = Setup {
    ..invoices,
    patterns: invoice_patterns("$#+,###.##"),
    more_patterns: [:date("D/M"), :code("#+.##")],
    more_costs: [("|", "/", 2)],
    max_cost: 15,
  }

  expect setup.corrected("31|O1/202 4") == "31/01/2024 [9]"
  expect setup.corrected("$l,l5O. 05") == "$1,150.05 [11]"
  expect Setup { ..setup, patterns: invoice_patterns("$#+,###.##", plain: []) }.corrected(
    "31/0 1|2O24"
  ) == "31/01/2024 [9]"
}

test "two whole repairs are still each other's rivals" {
  expect Setup { ..invoices, more_costs: [("l", "7", 2)] }.corrected("REF-l2 34")
    == "REF-l2 34 tied: REF-1234 or REF-7234"
  expect Setup { ..invoices, more_costs: [("l", "7", 3)] }.corrected("REF-l2 34")
    == "REF-1234 [7] corrected: REF-1234 or REF-7234"
  expect Setup {
    ..invoices,
    more_patterns: [:date("D MMM YYYY")],
    max_cost: 12,
    margin: 5,
  }.corrected("1 5 Jan 2O 21") == "1 5 Jan 2021 [7] corrected: 1 5 Jan 2021 or 15 Jan 2021"
}

test "up to five codes may tie as whole repairs" {
  signs = ["/", "-", ":", ";", "+", "="]
  count = each(5, 6)
  setup = Setup {
    ..invoices,
    more_patterns: [:code("##[/:;+=-]##")],
    more_costs: signs[..count].map(sign => ("|", sign, 1)),
    margin: 0,
  }

  // With more, the parts are mended by themselves.
  expect setup.corrector().correct("12|3O").text == if count == 5 { "12|3O" } else { "12|30" }
}

test "a cheaper word doesn't hide a tie between whole repairs, however few readings are listed" {
  confusions = at_cost(1, [("|", "O"), ("|", "1"), ("|", "7"), (" ", "")])

  limits = Limits { max_cost: 2, margin: 0, max_readings: each(2, 5) }
  correction = Corrector.new(["to do"], [:code("@@@#")], confusions, limits).correct("TO D|")
  expect correction.text == "TO D|"
  expect correction.close_calls
      .flat_map(call => call.readings.map(reading => reading.text))
      .sorted()
    == ["TOD1", "TOD7"]
}

test "a known word is left alone, even where that leaves an amount half mended" {
  expect Setup { ..invoices, more_words: ["so"] }.corrected("$11 SO.0S") == "$11 SO.05 [2]"
}

test "a cheaper code that overlaps may beat a whole repair" {
  setup = Setup { ..invoices, more_patterns: [:code("@@#+")] }
  expect setup.corrector().correct("REF-12 OS 20").text == "REF-12 OS20"
}

test "cost decides between dates that have only stray spaces" {
  expect Setup { ..invoices, more_patterns: [:date("D/M")] }.corrected("31/0 1/202 4")
    == "31/01/202 4 [5]"
}

test "a space after a code's sign stays if nothing there is broken" {
  scan = each("REF- 1234", "$ 483.00")
  expect invoices.corrected(scan) == scan
}

test "a part is mended if the whole is over the limit, or isn't a real date" {
  expect invoices.corrected("31/O2/20 24") == "31/02/20 24 [2]"
  expect Setup { ..invoices, max_cost: 6 }.corrected("31/O1/20 24") == "31/01/20 24 [2]"
}

test "an amount is read the same at the very start of a text" {
  setup = Setup { ..invoices, patterns: invoice_patterns("$#+"), more_patterns: [:code("#+.##")] }
  before = each("paid ", "")
  expect setup.corrected("{before}$48O .00") == "{before}$480 .00 [2]"
}

test "a date or a code that's complete doesn't take in the numbers after it" {
  expect invoices.corrected("REF-l234 56") == "REF-1234 56 [2]"
  expect Setup { ..invoices, patterns: invoice_patterns("$#+") }.corrected("$l5 20 30")
    == "$15 20 30 [2]"
  expect Setup { ..invoices, more_patterns: [:date("DD/MM/YY")] }.corrected("31/O1/20 24")
    == "31/01/20 24 [2]"

  // Dropping the l would make room for the 5.
  expect Setup {
    ..invoices,
    more_costs: [("l", "", 3)],
    patterns: invoice_patterns(plain: []),
  }.corrected("REF-l234 5") == "REF-1234 5 [2]"
}

test "a misread sign at the end is mended, whatever comes after it" {
  setup = Setup {
    ..invoices,
    patterns: invoice_patterns("$#+,###.##", plain: []),
    more_costs: [("|", "1", 2)],
  }

  after = each("", " paid", " 20")
  expect setup.corrected("$1O,000.||{after}") == "$10,000.11{after} [6]"
  expect setup.corrected("31/O1/202|{after}") == "31/01/2021{after} [4]"
}

test "a number further on doesn't settle a tie over where a character was lost" {
  setup = Setup {
    ..invoices,
    patterns: invoice_patterns(plain: []),
    more_costs: [("", "0", 3), ("", "X", 3)],
    margin: 0,
  }

  after = each("", " paid", " 20", "\n20")
  expect setup.corrected("$1O.5{after}") == "$1O.5{after}"
  expect Setup { ..setup, patterns: invoice_patterns("$#+.[#X][#X]", plain: []) }.corrected(
    "$1O.5{after}"
  ) == "$1O.5{after} tied: $10.5X or $10.X5"
}

test "a date or a code that can be mended whole is never left half mended" (seed: u64) {
  set_time_limit(120s)
  values = round_values + ["31/01/2024", "REF-1205", "REF-7341", "$483.00", "15 Jan 2021"]
  rivals: Costs = [("l", "I", 1), ("l", "", 3), ("O ", "0", 4), ("l O", "10", 4)]
  var rng = random.new(seed)
  setup = Setup {
    ..invoices,
    more_words: if rng.below(2) == 0 { ["I"] } else { [] },
    more_patterns: [:date("DD MMM YYYY")],
    more_costs: rivals.filter(_ => rng.below(3) == 0) + [("|", "/", 2)],
    margin: 20,
  }

  for _ in 0..20 {
    Damaged { value, spaced, misread: only_misread, both, cost } =
      damage(values[rng.below(values.size)], edit rng)
    corrector = Setup { ..setup, max_cost: cost }.corrector()
    correction = corrector.correct(both)
    if [spaced, only_misread].all(scan => corrector.correct(scan).text == value) {
      expect (both, correction.text) == (both, value)
      expect correction.close_calls.all(
        call => call.readings.all(each => each.text.size <= value.size)
      )
    }

    // A second pass mustn't be what finishes the job.
    again = corrector.correct(correction.text).text
    if again == value { expect (both, correction.text) == (both, value) }
  }
}

test "nor is one whose parts fit shorter patterns" (seed: u64) {
  set_time_limit(120s)
  values = ["31/01/2024", "15/10/2015", "$1,150.05", "$15,010.50"]
  shorter: List<Pattern> = [:date("D/M"), :date("MM/YYYY"), :code("#+.##"), :code("#+,###")]
  var rng = random.new(seed)
  setup = Setup {
    ..invoices,
    patterns: invoice_patterns("$#+,###.##"),
    more_patterns: shorter.filter(_ => rng.below(3) > 0),
    more_costs: [("|", "/", 2)],
  }

  parts = Lexicon.new([], setup.more_patterns)
  for _ in 0..20 {
    Damaged { value, spaced, misread: only_misread, both, cost } =
      damage(values[rng.below(values.size)], edit rng)

    // A part that fits its pattern as it stands is protected by rule 4, which comes first.
    if find_pieces(both, parts).any(piece => piece.status == :known) { continue }

    corrector = Setup { ..setup, max_cost: cost }.corrector()
    if [spaced, only_misread].all(scan => corrector.correct(scan).text == value) {
      expect (both, corrector.correct(both).text) == (both, value)
    }
  }
}

fn with_lost(lost: Str, lost_cost: Cost, pattern: Pattern, limits: Limits) -> Corrector {
  costs: Costs = [("O", "0", 2), (" ", "", 1), ("", lost, lost_cost)]
  confusions = with_costs(costs)
  Corrector.new([], [pattern], confusions, limits)
}

// A number can gain a lost letter, though not a lost digit, so the code's readings have more
// rivals.
fn some_loss() -> (Str, Pattern) {
  each(("0", Pattern.date("MM/YYYY")), ("X", Pattern.code("##/[#X][#X][#X][#X]")))
}

test "a wider margin doesn't put the cheapest reading out of the running" {
  (lost, pattern) = some_loss()
  corrector = with_lost(lost, 2, pattern, Limits { max_cost: 9, margin: each(0, 3) })
  expect corrector.correct("10/20 1 8").text == "10/2018"
}

test "a tie is left alone, however many readings a close call may list" {
  limits = Limits { max_cost: 8, margin: 2, max_readings: each(30, 5, 2) }
  expect with_lost("0", 1, :code("#+.##"), limits).correct("1O .0   5").text == "10.05"

  correction = with_lost("X", 1, :code("#[#X]+.[#X][#X]"), limits).correct("1O .0   5")
  expect correction.text == "1O .0   5"
  expect correction.close_calls.map(call => call.outcome) == [:tied]
}

test "the next line doesn't choose between two equal ways to mend a date" {
  (lost, pattern) = some_loss()
  confusions = with_costs([(" ", "", 3), ("", lost, 2)])
  corrector = Corrector.new([], [pattern], confusions, Limits { max_cost: 8, margin: 2 })
  expect corrector.correct("10/ 21 8\n20").text == corrector.correct("10/ 21 8").text + "\n20"
}
