// Rule 8: a date or a code that can be mended whole is never left half mended.

import random
import scanfix { Corrector, Limits, Pattern }
import ../engine/lexicon { Lexicon }
import ../engine/pieces { find_pieces }
import ./helpers/confusion_lists { Costs, at_cost }
import ./helpers/damage { Damaged, damage, round_values }
import ./helpers/setups { Setup, invoice_patterns, invoices }

test "a date or a code with stray spaces and misread characters is mended whole" {
  setup = Setup { ..invoices, margin: each(2, 5) }
  expect setup.corrected("paid on 31/O1/20 24") == "paid on 31/01/2024 [7]"
  expect setup.corrected("31/01/2O 24") == "31/01/2024 [7]"
  expect setup.corrected("27/0 7/20l7") == "27/07/2017 [7]"
  expect setup.corrected("REF-l2 34") == "REF-1234 [7]"
  expect setup.corrected("$4 83.O0") == "$483.00 [7]"
}

test "a code is mended whole whatever else its pieces could be, however confusions are written" {
  words = Setup { ..invoices, more_words: ["I"], more_costs: [("l", "I", 1)] }
  expect words.corrected("REF-123 l") == "REF-1231 [7]"
  expect Setup { ..invoices, more_costs: [("S", "$", 1)] }.corrected("S4 83.00") == "$483.00 [6]"
  expect Setup { ..invoices, more_costs: [("O ", "0", 3)] }.corrected("31/01/2O 24")
    == "31/01/2024 [3]"
  expect Setup { ..invoices, more_costs: [(" ", ".", 4)] }.corrected("$4 83.O0") == "$483.00 [7]"
  expect Setup { ..invoices, more_costs: [("", "0", 3)], margin: 0 }.corrected("$483.O 0")
    == "$483.00 [7]"
  expect Setup { ..invoices, more_costs: [("", "0", 3)], max_cost: 20, margin: 0 }.corrected(
    "10/ll/ 1 SOS"
  ) == "10/11/1505 [20]"
  expect invoices.corrected("R EF-12 05") == "REF-1205 [10]"
  expect Setup { ..invoices, more_costs: [("|", "/", 1)] }.corrected("31|O1|2024")
    == "31/01/2024 [4]"
  expect Setup { ..invoices, more_costs: [("", " ", 1)] }.corrected("on31/O1/20 24")
    == "on 31/01/2024 [8]"
}

test "a date or an amount is mended whole though a part of it fits a shorter pattern" {
  setup = Setup {
    ..invoices,
    patterns: invoice_patterns("$#+,###.##"),
    more_patterns: [:date("D/M"), :code("#+.##")],
    more_costs: [("|", "/", 2)],
    max_cost: 15,
  }

  expect setup.corrected("31|O1/202 4") == "31/01/2024 [9]"
  expect setup.corrected("$l,l5O. 05") == "$1,150.05 [11]"
  expect Setup { ..setup, patterns: invoice_patterns("$#+,###.##", plain: []) }.corrected(
    "31/0 1|2O24"
  ) == "31/01/2024 [9]"
}

test "two whole repairs are each other's rivals" {
  expect Setup { ..invoices, more_costs: [("l", "7", 2)] }.corrected("REF-l2 34")
    == "REF-l2 34 tied: REF-1234 or REF-7234"
  expect Setup { ..invoices, more_costs: [("l", "7", 3)] }.corrected("REF-l2 34")
    == "REF-1234 [7] corrected: REF-1234 or REF-7234"
  expect Setup {
    ..invoices,
    more_patterns: [:date("D MMM YYYY")],
    max_cost: 12,
    margin: 5,
  }.corrected("1 5 Jan 2O 21") == "1 5 Jan 2021 [7] corrected: 1 5 Jan 2021 or 15 Jan 2021"
}

test "up to five codes may tie as whole repairs" {
  signs = ["/", "-", ":", ";", "+", "="]
  count = each(5, 6)
  setup = Setup {
    ..invoices,
    more_patterns: [:code("##[/:;+=-]##")],
    more_costs: signs[..count].map(sign => ("|", sign, 1)),
    margin: 0,
  }

  // With more, the parts are mended by themselves.
  expect setup.corrector().correct("12|3O").text == if count == 5 { "12|3O" } else { "12|30" }
}

test "a cheaper word doesn't hide a tie between whole repairs, however few readings are listed" {
  confusions = at_cost(1, [("|", "O"), ("|", "1"), ("|", "7"), (" ", "")])

  limits = Limits { max_cost: 2, margin: 0, max_readings: each(2, 5) }
  correction = Corrector.new(["to do"], [:code("@@@#")], confusions, limits).correct("TO D|")
  expect correction.text == "TO D|"
  expect correction.close_calls
      .flat_map(call => call.readings.map(reading => reading.text))
      .sorted()
    == ["TOD1", "TOD7"]
}

test "a known word is left alone, even where that leaves an amount half mended" {
  expect Setup { ..invoices, more_words: ["so"] }.corrected("$11 SO.0S") == "$11 SO.05 [2]"
}

test "a cheaper code that overlaps may beat a whole repair" {
  setup = Setup { ..invoices, more_patterns: [:code("@@#+")] }
  expect setup.corrector().correct("REF-12 OS 20").text == "REF-12 OS20"
}

test "cost decides between dates that have only stray spaces" {
  expect Setup { ..invoices, more_patterns: [:date("D/M")] }.corrected("31/0 1/202 4")
    == "31/01/202 4 [5]"
}

test "a space after a code's sign stays if nothing there is broken" {
  scan = each("REF- 1234", "$ 483.00")
  expect invoices.corrected(scan) == scan
}

test "a part is mended if the whole is over the limit, or isn't a real date" {
  expect invoices.corrected("31/O2/20 24") == "31/02/20 24 [2]"
  expect Setup { ..invoices, max_cost: 6 }.corrected("31/O1/20 24") == "31/01/20 24 [2]"
}

test "a date or a code that's complete doesn't take in the numbers after it" {
  expect invoices.corrected("REF-l234 56") == "REF-1234 56 [2]"
  expect Setup { ..invoices, patterns: invoice_patterns("$#+") }.corrected("$l5 20 30")
    == "$15 20 30 [2]"
  expect Setup { ..invoices, more_patterns: [:date("DD/MM/YY")] }.corrected("31/O1/20 24")
    == "31/01/20 24 [2]"

  // Dropping the l would make room for the 5.
  expect Setup {
    ..invoices,
    more_costs: [("l", "", 3)],
    patterns: invoice_patterns(plain: []),
  }.corrected("REF-l234 5") == "REF-1234 5 [2]"
}

test "a date or a code that can be mended whole is never left half mended" (seed: u64) {
  set_time_limit(120s)
  values = round_values + ["31/01/2024", "REF-1205", "REF-7341", "$483.00", "15 Jan 2021"]
  rivals: Costs = [("l", "I", 1), ("l", "", 3), ("O ", "0", 4), ("l O", "10", 4)]
  var rng = random.new(seed)
  setup = Setup {
    ..invoices,
    more_words: if rng.below(2) == 0 { ["I"] } else { [] },
    more_patterns: [:date("DD MMM YYYY")],
    more_costs: rivals.filter(_ => rng.below(3) == 0) + [("|", "/", 2)],
    margin: 20,
  }

  for _ in 0..20 {
    Damaged { value, spaced, misread: only_misread, both, cost } =
      damage(values[rng.below(values.size)], edit rng)
    corrector = Setup { ..setup, max_cost: cost }.corrector()
    correction = corrector.correct(both)
    if [spaced, only_misread].all(scan => corrector.correct(scan).text == value) {
      expect (both, correction.text) == (both, value)
      expect correction.close_calls.all(
        call => call.readings.all(each => each.text.size <= value.size)
      )
    }

    // A second pass mustn't be what finishes the job.
    again = corrector.correct(correction.text).text
    if again == value { expect (both, correction.text) == (both, value) }
  }
}

test "a date or an amount whose parts fit shorter patterns is never left half mended" (seed: u64) {
  set_time_limit(120s)
  values = ["31/01/2024", "15/10/2015", "$1,150.05", "$15,010.50"]
  shorter: List<Pattern> = [:date("D/M"), :date("MM/YYYY"), :code("#+.##"), :code("#+,###")]
  var rng = random.new(seed)
  setup = Setup {
    ..invoices,
    patterns: invoice_patterns("$#+,###.##"),
    more_patterns: shorter.filter(_ => rng.below(3) > 0),
    more_costs: [("|", "/", 2)],
  }

  parts = Lexicon.new([], setup.more_patterns)
  for _ in 0..20 {
    Damaged { value, spaced, misread: only_misread, both, cost } =
      damage(values[rng.below(values.size)], edit rng)

    // A part that fits its pattern as it stands is protected by rule 4, which comes first.
    if find_pieces(both, parts).any(piece => piece.status == :known) { continue }

    corrector = Setup { ..setup, max_cost: cost }.corrector()
    if [spaced, only_misread].all(scan => corrector.correct(scan).text == value) {
      expect (both, corrector.correct(both).text) == (both, value)
    }
  }
}

test "a date is mended whole if any of the cheapest ways to it makes it so, in any order" {
  var left = at_cost(1, [("x", "/"), ("x", ""), ("|", "/"), ("|", "")])

  listed = [left.remove(each(0..4)), left.remove(each(0..3)), left.remove(each(0..2)), left[0]]
  dates = Corrector.new([], [:date("D/M"), :code("#+")], listed, Limits { max_cost: 4, margin: 0 })
  correction = dates.correct("29|x02")
  expect correction.text == "29/02" and correction.close_calls.is_empty()
}
