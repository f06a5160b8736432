// Rule 9: a number never gains a digit that the scan has no mark for.

import random
import scanfix { Confusion, Corrector, Limits, Pattern }
import ./helpers/confusion_lists { Costs, at_cost }
import ./helpers/setups { Setup }

fn dates_with(take more_costs: Costs) -> Setup {
  Setup { patterns: [:date("DD/MM/YYYY")], more_costs }
}

test "a lost digit isn't put into a number, whatever else in the date is broken" {
  scan = each("15/1/2024", "1/12/2024", "15/11/224", "15/1/2O24", "1O/1/2024")
  expect dates_with([("", "1", 6)]).corrected(scan) == scan
}

test "a lost digit isn't put into an amount or a code" {
  setup = Setup { patterns: [:code("$#+.##"), :code("INV-####")], more_costs: [("", "0", 6)] }
  scan = each("$1O.5", "$1O.5-20", "INV-123")
  expect setup.corrected(scan) == scan
}

test "a lost digit isn't put into a number by a confusion that also reads something else" {
  scan = each("15/1/2024", "15/ 1/2024", "1O/1/2024")
  expect dates_with([("/", "/1", 6), (" ", "1", 6)]).corrected(scan) == scan
  expect dates_with([("1", "11", 6)]).corrected("15/1/2O24") == "15/1/2O24"
  expect dates_with([("O/", "0/1", 6)]).corrected("1O/1/2024") == "1O/1/2024"
  expect dates_with([("x/", "/1", 6)]).corrected("15x/1/2024") == "15x/1/2024"
  expect dates_with([("|", "/1", 6)]).corrected("15|1/2024") == "15|1/2024"
  expect dates_with([("|", "11", 6)]).corrected("15/|/2024") == "15/|/2024"
}

test "a lost digit isn't put into a number by joining that to a broken piece" {
  setup = Setup {
    patterns: [:code("INV-####")],
    more_costs: [("", "-", 1), ("", "0", 6), (" ", "1", 6)],
    max_cost: 13,
  }

  scan = each("INV 123", "INV-l 23", "INV-23 l")
  expect setup.corrected(scan) == scan
}

test "a lost digit that touches a broken piece doesn't lengthen a number that's joined to it" {
  setup = Setup { patterns: [:code("REF-####")], more_costs: [("", "1", 3)] }
  expect setup.corrected("REF-l 11") == "REF-l 11"
  expect setup.corrected("REF-l11") == "REF-1111 [5]"
}

test "a lost digit is put into a broken piece, or beside one" {
  lost = each(("", "1"), ("/", "/1"), ("/", "1/"), ("l", "11"), ("/l", "/11"))
  expect dates_with([(lost.0, lost.1, 6)]).corrector().correct("15/l/2024").text == "15/11/2024"
  expect dates_with([("", "1", 6)]).corrected("15/l/2024") == "15/11/2024 [8]"
  expect dates_with([(" ", "1", 6)]).corrected(each("15/ l/2024", "15/l /2024")) == "15/11/2024 [8]"
}

test "a mark such as a bar may be read as a digit" {
  expect dates_with([("", "1", 6), ("|", "1", 2)]).corrected("15/|2/2024") == "15/12/2024 [2]"
  expect dates_with([("/|", "/1", 2)]).corrected("15/|2/2024") == "15/12/2024 [2]"
  expect dates_with([(" |", "1", 2)]).corrected("15/ |2/2024") == "15/12/2024 [2]"
}

// No scan here has a 1, or a mark that's read as one. Only a number has a 2, and only a broken
// piece has an O.
test "a digit that the scan has no mark for goes only to a broken piece" (seed: u64) {
  set_time_limit(120s)
  plain = [("O", "0"), ("|", "/"), (" ", ""), (" ", "/"), ("", "/"), ("", "."), ("/", "")]
  hosts = [("", ""), (" ", ""), (" ", " "), ("/", "/"), ("2", "2"), ("|", "/"), ("O.", "0.")]
  var rng = random.new(seed)
  var confusions = at_cost(1, plain.filter(_ => rng.below(3) > 0))
  for (seen, meant) in hosts.filter(_ => rng.below(3) == 0) {
    at = rng.below(meant.size + 1)
    confusions.push(Confusion { seen, meant: "{meant[..at]}1{meant[at..]}", cost: 1 })
  }

  shapes: List<Pattern> = [:code("###"), :code("##/##"), :code("#+.##"), :code("#/#/#+")]
  corrector = Corrector.new([], shapes.filter(_ => rng.below(3) > 0), confusions, Limits {
    max_cost: 4,
    margin: 4,
  })

  runs = ["2", "22", "O", "3O", "O3"]
  gaps = [" ", "/", "|", ".", "/ ", "//"]
  for _ in 0..20 {
    scan = List.filled_by(3, _ => runs[rng.below(runs.size)] + gaps[rng.below(gaps.size)]).join("")
    correction = corrector.correct(scan)
    offered = correction.close_calls.flat_map(call => call.readings.map(reading => reading.text))
    for text in offered + [correction.text] {
      figures = text.split_in(ascii_set(" /|."))
      expect (scan, figures.filter(figure => figure.has('1') and figure.has('2'))) == (scan, [])
    }

    for step in correction.changes.flat_map(change => change.edits) {
      nearby = scan[max(step.at - 1, 0)..min(step.at + step.confusion.seen.size + 1, scan.size)]
      if step.confusion.meant.has('1') { expect nearby.has('O') or nearby.has('3') }
    }
  }
}
