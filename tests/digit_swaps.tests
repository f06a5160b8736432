// Rule 3: one digit is never changed into another.

import scanfix { Confusion, Corrector, DigitSwap, Limits }
import ./helpers/confusion_lists { at_cost }
import ./helpers/setups { Setup }

fn corrector_with(seen: Str, meant: Str) -> Corrector {
  Setup { patterns: [:code("A-##")], more_costs: [(seen, meant, 1)] }.corrector()
}

test "a confusion that puts a different digit in a digit's place is refused" {
  (seen, meant) = each(("1l", "71"), ("1 l", "71"), ("O1", "10"))
  expect corrector_with(seen, meant) fails DigitSwap { .. }
}

test "a confusion that only adds or drops digits is accepted" {
  (seen, meant) = each(("1l", "11"), ("l1", "1"), ("l", "71"))
  expect corrector_with(seen, meant) succeeds
}

test "a lost digit and a stray letter may still be used together" {
  setup = Setup { patterns: [:code("A-7#")], more_costs: [("", "7", 1), ("x", "", 1)] }
  expect setup.corrected("A-1x") == "A-71 [2]"
}

test "no mix of confusions turns one account number into another" (costs: [u8; 6]) {
  pairs = [("1", ""), ("", "7"), ("1", "-"), ("-", "7"), ("-", ""), ("", "-")]
  confusions = List.filled_by(6, at => Confusion {
    seen: pairs[at].0,
    meant: pairs[at].1,
    cost: 1 + costs[at] % 4,
  })

  corrector = Corrector.new([], [:code("A-72-7")], confusions, Limits { max_cost: 30, margin: 0 })
  scan = each("A-12-7", "A-72-1", "A-12-1")
  expect corrector.correct(scan).text == scan
}

test "no mix of confusions suggests another account number" {
  pairs = [("1", ""), ("", "7"), ("1", "-"), ("-", "7"), ("-", ""), ("", "-")]
  confusions = at_cost(1, pairs)
  corrector =
    Corrector.new(["a"], [:code("A-72-7")], confusions, Limits { max_cost: 30, margin: 0 })
  expect corrector.review(each("A-12-7", "A-72-1", "A-12-1")).doubts == []
}
