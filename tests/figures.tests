// A figure must never change its value without a word.

import scanfix { Confusion, Correction, Corrector, Cost, Limits, Pattern }

const usual: List<(Str, Str, Cost)> = [("O", "0", 2), ("l", "1", 2), ("S", "5", 2), (" ", "", 5)]

data Setup {
  patterns: List<Pattern>,
  more_costs: List<(Str, Str, Cost)> = [],
  max_cost: Int = 10,
  margin: Int = 2,
}

fn Setup.corrector(self) -> Corrector {
  confusions = (usual + @more_costs).map(((seen, meant, cost)) => Confusion { seen, meant, cost })
  Corrector.new([], @patterns, confusions, Limits { max_cost: @max_cost, margin: @margin })
}

// The corrected text, then the cost of each change, and then each close call.
fn Setup.answer(self, scan: Str) -> Text {
  Correction { text, changes, close_calls } = @corrector().correct(scan)
  costs = changes.map(change => " [{change.cost}]")
  calls = close_calls.map(call => {
    " {call.outcome}: {call.readings.map(reading => reading.text).sorted().join(" or ")}"
  })

  text + costs.join("") + calls.join("")
}

fn dates_with(take more_costs: List<(Str, Str, Cost)>) -> Setup {
  Setup { patterns: [:date("DD/MM/YYYY")], more_costs }
}

test "a lost digit isn't put into a number, whatever else in the date is broken" {
  scan = each("15/1/2024", "1/12/2024", "15/11/224", "15/1/2O24", "1O/1/2024")
  expect dates_with([("", "1", 6)]).answer(scan) == scan
}

test "nor into an amount or a code" {
  setup = Setup { patterns: [:code("$#+.##"), :code("INV-####")], more_costs: [("", "0", 6)] }
  scan = each("$1O.5", "$1O.5-20", "INV-123")
  expect setup.answer(scan) == scan
}

test "nor by a confusion that's written another way" {
  scan = each("15/1/2024", "15/ 1/2024", "1O/1/2024")
  expect dates_with([("/", "/1", 6), (" ", "1", 6)]).answer(scan) == scan
  expect dates_with([("1", "11", 6)]).answer("15/1/2O24") == "15/1/2O24"
  expect dates_with([("O/", "0/1", 6)]).answer("1O/1/2024") == "1O/1/2024"
  expect dates_with([("x/", "/1", 6)]).answer("15x/1/2024") == "15x/1/2024"
  expect dates_with([("|", "/1", 6)]).answer("15|1/2024") == "15|1/2024"
  expect dates_with([("|", "11", 6)]).answer("15/|/2024") == "15/|/2024"
}

test "nor by way of a broken piece that the number is joined to" {
  setup = Setup {
    patterns: [:code("INV-####")],
    more_costs: [("", "-", 1), ("", "0", 6), (" ", "1", 6)],
    max_cost: 13,
  }

  scan = each("INV 123", "INV-l 23", "INV-23 l")
  expect setup.answer(scan) == scan
}

test "a lost digit is still put into a broken piece, or beside one" {
  lost = each(("", "1"), ("/", "/1"), ("/", "1/"), ("l", "11"), ("/l", "/11"))
  expect dates_with([(lost.0, lost.1, 6)]).corrector().correct("15/l/2024").text == "15/11/2024"
  expect dates_with([("", "1", 6)]).answer("15/l/2024") == "15/11/2024 [8]"
  expect dates_with([(" ", "1", 6)]).answer(each("15/ l/2024", "15/l /2024")) == "15/11/2024 [8]"
}

test "a mark is still read as a digit" {
  expect dates_with([("", "1", 6), ("|", "1", 2)]).answer("15/|2/2024") == "15/12/2024 [2]"
  expect dates_with([("/|", "/1", 2)]).answer("15/|2/2024") == "15/12/2024 [2]"
  expect dates_with([(" |", "1", 2)]).answer("15/ |2/2024") == "15/12/2024 [2]"
}
