// Deciding a repeated mistake once.

import scanfix { BadDecision, Choice, Decision }
import ./helpers/setups { Setup, reports }

fn throughout(doubt: Int, take choice: Choice) -> Decision {
  Decision { doubt, choice, is_throughout: true }
}

fn ordinary(doubt: Int, take choice: Choice) -> Decision { Decision { doubt, choice } }

fn settled(scan: Str, decisions: [Decision]) -> Text { reports.review(scan).settle(decisions) }

fn in_either_order(first: Decision, second: Decision) -> List<Decision> {
  if each(true, false) { [first, second] } else { [second, first] }
}

const quantities = "qty l\nqty l\nqty l"

test "a decision made throughout reaches earlier and later lines, and an unmarked one doesn't" {
  expect reports.review(quantities).doubts.size == 3
  expect settled(quantities, [throughout(1, :suggestion(0))]) == "qty 1\nqty 1\nqty 1"
  expect settled(quantities, [ordinary(1, :suggestion(0))]) == "qty I\nqty 1\nqty I"
}

test "an ordinary decision for another of the doubts is an exception" {
  decisions = in_either_order(throughout(0, :suggestion(0)), ordinary(2, :typed("7")))
  expect settled(quantities, decisions) == "qty 1\nqty 1\nqty 7"
}

test "what was scanned can be put back throughout" {
  expect settled("outside the rnodern oat, outside", [throughout(0, :scanned)])
    == "outside the modern oat, outside"
}

test "what's typed goes in only for the very same text, and may be empty" {
  scan = "the oat, the Oat, the oats, the oat"
  expect settled(scan, [throughout(0, :typed("hat"))]) == "the hat, the Oat, the oats, the hat"
  expect settled(scan, [throughout(0, :typed(""))]) == "the , the Oat, the oats, the "
  expect settled("é e\u{301} é", [throughout(0, :typed("e"))]) == "e e\u{301} e"
}

test "one decision never sets off another" {
  decisions = in_either_order(throughout(0, :typed("oat")), throughout(1, :suggestion(1)))
  expect settled("Zaphod oat Zaphod oat", decisions) == "oat eat oat eat"
}

test "a decision made throughout goes by the scanned text, and not by the corrected text" {
  scan = "total $880,O0\ntotal $880,00\ntotal $880,O0"
  expect reports.review(scan).doubts.size == 3
  expect settled(scan, [throughout(0, :suggestion(0))])
    == "total $880.00\ntotal $880,00\ntotal $880.00"
}

test "a second decision made throughout for a text refuses the set, even if they agree" {
  second = throughout(2, each(Choice.suggestion(0), Choice.typed("7")))
  expect settled(
    quantities,
    in_either_order(throughout(0, :suggestion(0)), second),
  ) fails BadDecision { position: 1, fault: :already_throughout }
}

expect "{BadDecision { position: 1, fault: :already_throughout }}"
  == "can't use the decision at position 1: "
    + "an earlier one is made throughout for the same scanned text"

test "a second decision for the same doubt refuses the set, whether or not it's made throughout" {
  second = each(ordinary(0, :scanned), throughout(0, :suggestion(0)))
  expect settled(
    quantities,
    in_either_order(throughout(0, :suggestion(0)), second),
  ) fails BadDecision { position: 1, fault: :already_decided }
}

test "a decision made throughout for a missing suggestion or doubt refuses the set" {
  expect settled(quantities, [throughout(0, :suggestion(1))]) fails BadDecision {
    position: 0,
    fault: :no_such_suggestion,
  }

  expect settled(quantities, [throughout(3, :suggestion(0))]) fails BadDecision {
    position: 0,
    fault: :no_such_doubt,
  }

  expect settled(quantities, [
    throughout(0, :scanned),
    throughout(1, :suggestion(1)),
  ]) fails BadDecision { position: 1, fault: :no_such_suggestion }
}

test "a doubt that a letter touches in the scan is skipped, unless it's the one named" {
  setup = Setup { ..reports, patterns: [:date("(DD)")], more_costs: [("C", "(", 1)] }
  review = setup.review("(32) (32)C12) (32)")
  expect review.settle([throughout(0, :typed("(23)"))]) == "(23) (32)(12) (23)"
  expect review.settle([throughout(1, :typed("(23)"))]) == "(23) (23)(12) (23)"
}

// Rule 16.
test "the same text is left alone where it's no doubt, or only a part of one" {
  scan = "qty l\ntota l\n$l.OO\n$l,O0\nqty l"
  expect reports.review(scan).doubts.map(doubt => doubt.seen) == ["l", "$l,O0", "l"]
  expect settled(scan, [throughout(0, :typed("7"))]) == "qty 7\ntotal\n$1.00\n$I,00\nqty 7"
}
