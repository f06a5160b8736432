// A figure must never change its value without a word.

import scanfix { Corrector, DigitSwap, Pattern }
import ./helpers/confusion_lists { Costs }
import ./helpers/setups { Setup }

fn dates_with(take more_costs: Costs) -> Setup {
  Setup { patterns: [:date("DD/MM/YYYY")], more_costs }
}

test "a lost digit isn't put into a number, whatever else in the date is broken" {
  scan = each("15/1/2024", "1/12/2024", "15/11/224", "15/1/2O24", "1O/1/2024")
  expect dates_with([("", "1", 6)]).corrected(scan) == scan
}

test "nor into an amount or a code" {
  setup = Setup { patterns: [:code("$#+.##"), :code("INV-####")], more_costs: [("", "0", 6)] }
  scan = each("$1O.5", "$1O.5-20", "INV-123")
  expect setup.corrected(scan) == scan
}

test "nor by a confusion that's written another way" {
  scan = each("15/1/2024", "15/ 1/2024", "1O/1/2024")
  expect dates_with([("/", "/1", 6), (" ", "1", 6)]).corrected(scan) == scan
  expect dates_with([("1", "11", 6)]).corrected("15/1/2O24") == "15/1/2O24"
  expect dates_with([("O/", "0/1", 6)]).corrected("1O/1/2024") == "1O/1/2024"
  expect dates_with([("x/", "/1", 6)]).corrected("15x/1/2024") == "15x/1/2024"
  expect dates_with([("|", "/1", 6)]).corrected("15|1/2024") == "15|1/2024"
  expect dates_with([("|", "11", 6)]).corrected("15/|/2024") == "15/|/2024"
}

test "nor by way of a broken piece that the number is joined to" {
  setup = Setup {
    patterns: [:code("INV-####")],
    more_costs: [("", "-", 1), ("", "0", 6), (" ", "1", 6)],
    max_cost: 13,
  }

  scan = each("INV 123", "INV-l 23", "INV-23 l")
  expect setup.corrected(scan) == scan
}

test "a lost digit is still put into a broken piece, or beside one" {
  lost = each(("", "1"), ("/", "/1"), ("/", "1/"), ("l", "11"), ("/l", "/11"))
  expect dates_with([(lost.0, lost.1, 6)]).corrector().correct("15/l/2024").text == "15/11/2024"
  expect dates_with([("", "1", 6)]).corrected("15/l/2024") == "15/11/2024 [8]"
  expect dates_with([(" ", "1", 6)]).corrected(each("15/ l/2024", "15/l /2024")) == "15/11/2024 [8]"
}

test "a mark is still read as a digit" {
  expect dates_with([("", "1", 6), ("|", "1", 2)]).corrected("15/|2/2024") == "15/12/2024 [2]"
  expect dates_with([("/|", "/1", 2)]).corrected("15/|2/2024") == "15/12/2024 [2]"
  expect dates_with([(" |", "1", 2)]).corrected("15/ |2/2024") == "15/12/2024 [2]"
}

const prices_and_weights: List<Pattern> = [:code("$#+"), :code("#+KG")]

test "a misread character doesn't run a price and a quantity together" {
  with_plain = Setup { patterns: prices_and_weights + [:code("#+")] }
  expect with_plain.corrected("$15 lO") == "$15 lO"
  expect with_plain.corrected("lO 15KG") == "lO 15KG"
  expect with_plain.corrected("$1S 2O") == "$15 20 [2] [2]"

  without = Setup { patterns: prices_and_weights }
  expect without.corrected("$15 2O") == "$15 2O"
  expect without.corrected("2O 15KG") == "2O 15KG"
  expect without.corrected("$1S 2O") == "$15 2O [2]"
}

test "a space is closed only if it could be with nothing misread" {
  setup = Setup { patterns: [:code("$#+(.##)?")] }
  expect setup.corrected("$15 20.00") == "$15 20.00"
  expect setup.corrected("$15 2O.00") == "$15 2O.00"
  expect setup.corrected("$15.0 0") == "$15.00 [5]"
  expect setup.corrected("$15.0 O") == "$15.00 [7]"
}

test "a stray space in a date or a code is still closed" {
  setup = Setup { patterns: [:date("DD/MM/YYYY"), :code("REF-####"), :code("$#+.##"), :code("#+")] }

  expect setup.corrected("31/01/202 O") == "31/01/2020 [7]"
  expect setup.corrected("REF-12 O5") == "REF-1205 [7]"
  expect setup.corrected("$11 5O.O5") == "$1150.05 [9]"
  expect Setup { ..setup, more_costs: [("-\n", "", 1)] }.corrected("REF-1O-\n24") == "REF-1024 [3]"
  expect Setup { ..setup, more_costs: [("", "1", 1)] }.corrected("15/l/20 24") == "15/11/2024 [8]"
}

test "figures aren't run together by a confusion that's written another way" {
  (seen, meant) = each((" 2O", "20"), ("5 ", "5"), (" ", "."), (" 2", "2 "))
  setup = Setup { patterns: [:code("$#+(.##)?")], more_costs: [(seen, meant, 1), ("", " ", 9)] }
  expect setup.corrected("$15 2O") == "$15 2O"
}

test "nor across a point, or a line break" {
  setup = Setup { patterns: [:code("$#+(.##)?")], more_costs: [("\n", "", 1)] }
  scan = each("$15. 2O", "$15 .2O", "$15\n2O")
  expect setup.corrected(scan) == scan
}

test "nor with the start of a date that's sound once it's read right" {
  setup = Setup { patterns: [:code("REF-####"), :date("DD/MM/YYYY"), :date("DD MMM YYYY")] }
  rest = each("/02/2024", " Jan 2024")
  expect setup.corrected("REF-1O O1{rest}") == "REF-1O 01{rest} [2]"
}

test "nor by a misread character further on in one of them" {
  setup = Setup { patterns: [:code("REF-####"), :code("#+"), :date("DD MMM YYYY")] }
  expect setup.corrected("REF-12 30.50") == "REF-12 30.50"
  expect setup.corrected("REF-12 30.5O") == "REF-12 30.50 [2]"
  expect setup.corrected("REF-12 3O.5O") == "REF-12 30.50 [2] [2]"
  expect setup.corrected("REF-lO O1 Jan 2O24") == "REF-lO 01 Jan 2024 [4]"
}

test "whether a space could be closed is judged with all of the figure beside it" {
  setup = Setup { patterns: [:code("A-##")], more_costs: [("x", "A", 1)] }
  expect setup.corrected("x-1 2.17") == "x-1 2.17"
  expect setup.corrected("x-1 2.17.7") == "A-12.17.7 [6]"
  expect setup.corrected("A-l 2.17.7") == "A-12.17.7 [7]"
}

test "figures that are run together are no rival in a close call" {
  setup = Setup { patterns: prices_and_weights + [:code("#+")], margin: 10 }
  expect setup.corrected("$1S 2O") == "$15 20 [2] [2]"
  expect setup.corrected("1O 2O") == "10 20 [2] [2]"
}

test "they don't crowd out a believable reading of the same text" {
  setup = Setup {
    patterns: [:code("$#+(-###)?")],
    more_costs: [("B", "8", 1), ("B", "3", 2), (" ", "-", 9)],
    max_cost: 12,
  }

  expect setup.corrected("$15 BBB") == "$15-888 [12]"
}

test "the search for one comes to an end, whatever the limit" {
  setup = Setup { patterns: [:code("$#+")], more_costs: [("", "0", 1)], max_cost: Int.max_value() }
  expect setup.corrector().correct("$1O 2O").text == "$10 2O"
}

test "millions of ways to drop the same spaces are judged as one" {
  setup = Setup {
    patterns: [:code("REF-####"), :code("$#+")],
    more_costs: [("  ", "", 10)],
    max_cost: 300,
  }

  spaces = " ".repeat(50)
  expect setup.corrected("REF-12{spaces}34") == "REF-1234 [250]"
  expect setup.corrected("$15{spaces}2O") == "$15{spaces}2O"
}

test "characters that can't be mended are taken as scanned, and may let figures join" {
  setup = Setup { patterns: [:code("REF-####")] }
  expect setup.corrected("REF-12 30.OO") == "REF-1230.OO [5]"
  expect setup.corrected("REF-12 30.00") == "REF-12 30.00"
}

test "a lost digit that touches a broken piece doesn't lengthen a number that's joined to it" {
  setup = Setup { patterns: [:code("REF-####")], more_costs: [("", "1", 3)] }
  expect setup.corrected("REF-l 11") == "REF-l 11"
  expect setup.corrected("REF-l11") == "REF-1111 [5]"
}

test "a tie still holds up a row of numbers" {
  setup = Setup { patterns: [:code("#+")], more_costs: [("B", "8", 2), ("B", "3", 2)] }
  expect setup.corrected("1O 2O 4B 5O") == "1O 2O 4B 5O tied: 10 20 43 50 or 10 20 48 50"
}

fn corrector_with(seen: Str, meant: Str) -> Corrector {
  Setup { patterns: [:code("A-##")], more_costs: [(seen, meant, 1)] }.corrector()
}

test "a confusion that puts a different digit in a digit's place is refused" {
  (seen, meant) = each(("1l", "71"), ("1 l", "71"), ("O1", "10"))
  expect corrector_with(seen, meant) fails DigitSwap { .. }
}

test "one that doesn't is accepted" {
  (seen, meant) = each(("1l", "11"), ("l1", "1"), ("l", "71"))
  expect corrector_with(seen, meant) succeeds
}

test "a lost digit and a stray letter may still be used together" {
  setup = Setup { patterns: [:code("A-7#")], more_costs: [("", "7", 1), ("x", "", 1)] }
  expect setup.corrected("A-1x") == "A-71 [2]"
}
