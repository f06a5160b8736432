// From a proofreader's decisions to the final text.

import random
import scanfix { BadDecision, Choice, Decision, Review }
import ./helpers/messy
import ./helpers/setups { reports }

fn invoice() -> Review {
  reports.review("the rnodern oat, outside, 31/O2/2024, total $880,O0")
}

fn settled(decisions: [(Int, Choice)]) -> Text {
  invoice().settle(decisions.map(((doubt, choice)) => Decision { doubt, choice }))
}

test "with no decisions, the final text is the corrected one" {
  expect invoice().doubts.map(doubt => doubt.seen) == ["oat", "outside", "31/O2/2024", "$880,O0"]
  expect settled([]) == "the modern oat, out side, 31/02/2024, total $880,00"
  expect reports.review("").settle([]) == ""
}

test "decisions come in any order, and touch only their own doubts" {
  expect settled([(2, :typed("21/02/2024")), (0, :suggestion(1)), (1, :scanned)])
    == "the modern eat, outside, 21/02/2024, total $880,00"
  expect settled([(3, :scanned)]) == "the modern oat, out side, 31/02/2024, total $880,O0"
}

test "what's typed goes in as it is, and may be empty" {
  expect settled([(0, :typed("")), (1, :typed(" rnodern\né "))])
    == "the modern ,  rnodern\né , 31/02/2024, total $880,00"
}

test "a decision for a doubt that doesn't exist refuses the set" {
  expect settled([(0, :scanned), (each(4, -1, Int.max_value()), :scanned)]) fails BadDecision {
    position: 1,
    fault: :no_such_doubt,
  }
}

test "a decision for a suggestion that doesn't exist refuses the set" {
  (doubt, suggestion) = each((0, 2), (0, -1), (1, 0))
  expect settled([(doubt, :suggestion(suggestion))]) fails BadDecision {
    position: 0,
    fault: :no_such_suggestion,
  }
}

test "a second decision for a doubt refuses the set, even if they agree" {
  expect settled([
    (0, :suggestion(1)),
    (1, :scanned),
    (0, :suggestion(each(0, 1))),
    (9, :scanned),
  ]) fails BadDecision { position: 2, fault: :already_decided }
}

expect "{BadDecision { position: 2, fault: :no_such_doubt }}"
  == "can't use the decision at position 2: there's no such doubt"

test "putting every doubt back leaves just the changes that weren't doubted" (
  seed: u64,
  odd: Text,
) {
  set_time_limit(120s)
  var rng = random.new(seed)
  corrector = messy.some_corrector(edit rng, [:code("[#٣]+")])
  for scan in List.filled_by(20, _ => messy.some_text(edit rng, 12)) + [odd] {
    review = corrector.review(scan)
    expect review.correction == corrector.correct(scan)

    var expected = copy scan
    for change in reverse review.correction.changes {
      if review.doubts.any(doubt => doubt.start < change.end and change.start < doubt.end) {
        continue
      }

      expected = "{expected[..change.start]}{change.reading}{expected[change.end..]}"
    }

    decisions = List.filled_by(review.doubts.size, doubt => Decision { doubt, choice: :scanned })
    expect (scan, review.settle(decisions)) == (scan, expected)
  }
}
