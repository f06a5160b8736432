// A figure must never change its value without a word.

import scanfix { Corrector, DigitSwap }
import ./helpers/confusion_lists { Costs }
import ./helpers/setups { Setup }

fn dates_with(take more_costs: Costs) -> Setup {
  Setup { patterns: [:date("DD/MM/YYYY")], more_costs }
}

test "a lost digit isn't put into a number, whatever else in the date is broken" {
  scan = each("15/1/2024", "1/12/2024", "15/11/224", "15/1/2O24", "1O/1/2024")
  expect dates_with([("", "1", 6)]).corrected(scan) == scan
}

test "nor into an amount or a code" {
  setup = Setup { patterns: [:code("$#+.##"), :code("INV-####")], more_costs: [("", "0", 6)] }
  scan = each("$1O.5", "$1O.5-20", "INV-123")
  expect setup.corrected(scan) == scan
}

test "nor by a confusion that's written another way" {
  scan = each("15/1/2024", "15/ 1/2024", "1O/1/2024")
  expect dates_with([("/", "/1", 6), (" ", "1", 6)]).corrected(scan) == scan
  expect dates_with([("1", "11", 6)]).corrected("15/1/2O24") == "15/1/2O24"
  expect dates_with([("O/", "0/1", 6)]).corrected("1O/1/2024") == "1O/1/2024"
  expect dates_with([("x/", "/1", 6)]).corrected("15x/1/2024") == "15x/1/2024"
  expect dates_with([("|", "/1", 6)]).corrected("15|1/2024") == "15|1/2024"
  expect dates_with([("|", "11", 6)]).corrected("15/|/2024") == "15/|/2024"
}

test "nor by way of a broken piece that the number is joined to" {
  setup = Setup {
    patterns: [:code("INV-####")],
    more_costs: [("", "-", 1), ("", "0", 6), (" ", "1", 6)],
    max_cost: 13,
  }

  scan = each("INV 123", "INV-l 23", "INV-23 l")
  expect setup.corrected(scan) == scan
}

test "a lost digit is still put into a broken piece, or beside one" {
  lost = each(("", "1"), ("/", "/1"), ("/", "1/"), ("l", "11"), ("/l", "/11"))
  expect dates_with([(lost.0, lost.1, 6)]).corrector().correct("15/l/2024").text == "15/11/2024"
  expect dates_with([("", "1", 6)]).corrected("15/l/2024") == "15/11/2024 [8]"
  expect dates_with([(" ", "1", 6)]).corrected(each("15/ l/2024", "15/l /2024")) == "15/11/2024 [8]"
}

test "a mark is still read as a digit" {
  expect dates_with([("", "1", 6), ("|", "1", 2)]).corrected("15/|2/2024") == "15/12/2024 [2]"
  expect dates_with([("/|", "/1", 2)]).corrected("15/|2/2024") == "15/12/2024 [2]"
  expect dates_with([(" |", "1", 2)]).corrected("15/ |2/2024") == "15/12/2024 [2]"
}

test "a lost digit that touches a broken piece doesn't lengthen a number that's joined to it" {
  setup = Setup { patterns: [:code("REF-####")], more_costs: [("", "1", 3)] }
  expect setup.corrected("REF-l 11") == "REF-l 11"
  expect setup.corrected("REF-l11") == "REF-1111 [5]"
}

fn corrector_with(seen: Str, meant: Str) -> Corrector {
  Setup { patterns: [:code("A-##")], more_costs: [(seen, meant, 1)] }.corrector()
}

test "a confusion that puts a different digit in a digit's place is refused" {
  (seen, meant) = each(("1l", "71"), ("1 l", "71"), ("O1", "10"))
  expect corrector_with(seen, meant) fails DigitSwap { .. }
}

test "one that doesn't is accepted" {
  (seen, meant) = each(("1l", "11"), ("l1", "1"), ("l", "71"))
  expect corrector_with(seen, meant) succeeds
}

test "a lost digit and a stray letter may still be used together" {
  setup = Setup { patterns: [:code("A-7#")], more_costs: [("", "7", 1), ("x", "", 1)] }
  expect setup.corrected("A-1x") == "A-71 [2]"
}
