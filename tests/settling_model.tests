// Compares settling with a plain model, which starts from the scan and not from the corrected text.

import random
import scanfix { BadDecision, Decision, Doubt, Fault, Review }
import ./helpers/setups { Setup, reports }

// Few enough to repeat, and able to make doubts that are wide, touched or side by side.
const fragments: List<Str> = [
  "l",
  "l",
  "oat",
  "tota",
  "outside",
  "rnodern",
  "$",
  "l,O0",
  "(32)",
  "(32)C12)",
]

const gaps: List<Str> = [" ", " ", "\n", ", ", ""]

fn some_scan(edit rng: random.Rng) -> Text {
  List
    .filled_by(rng.below(14), _ => {
      fragments[rng.below(fragments.size)] + gaps[rng.below(gaps.size)]
    })
    .join("")
}

fn review_of(scan: Str) -> Review {
  Setup { ..reports, more_patterns: [:date("(DD)")], more_costs: [("C", "(", 1)] }.review(scan)
}

// What's typed is often another doubt's scanned text. Now and then a decision is wrong.
fn some_decisions(review: Review, edit rng: random.Rng) -> List<Decision> {
  List.filled_by(rng.below(5), _ => Decision {
    doubt: rng.below(review.doubts.size + 1),
    choice: match rng.below(5) {
      0 => :scanned
      1 => :suggestion(rng.below(2))
      2 => :typed("")
      else => :typed(fragments[rng.below(fragments.size)])
    },
    is_throughout: rng.below(3) > 0,
  })
}

fn text_of(decision: Decision, doubts: [Doubt]) -> Text {
  match decision.choice {
    :suggestion(at) => doubts[decision.doubt].suggestions[at].text
    :scanned => doubts[decision.doubt].seen
    :typed(text) => text
  }
}

fn first_fault(decisions: [Decision], doubts: [Doubt]) -> BadDecision? {
  for position, decision in decisions {
    earlier = decisions[..position]
    fault: Fault = if decision.doubt >= doubts.size {
      :no_such_doubt
    } else if earlier.any(each => each.doubt == decision.doubt) {
      :already_decided
    } else if decision.choice is :suggestion(at) and at >= doubts[decision.doubt].suggestions.size {
      :no_such_suggestion
    } else if decision.is_throughout
        and earlier.any(
          each => each.is_throughout and doubts[each.doubt].seen == doubts[decision.doubt].seen
        ) {
      :already_throughout
    } else {
      continue
    }

    return BadDecision { position, fault }
  }

  none
}

fn is_alphanumeric(byte: u8?) -> Bool { byte is some(b) and (b.is_letter() or b.is_digit()) }

// Collects a text for each range of the scan. A doubt's own decision overwrites one made
// throughout.
fn final_text(scan: Str, review: Review, decisions: [Decision]) -> Text {
  var parts = Map<(Int, Int), Text>()
  for decision in decisions.filter(each => each.is_throughout) {
    seen = review.doubts[decision.doubt].seen
    for start in 0..scan.size {
      end = start + seen.size
      if not scan[start..].starts_with(seen) { continue }
      if is_alphanumeric(scan.get(start - 1)) or is_alphanumeric(scan.get(end)) { continue }

      // Rule 16.
      if review.doubts.any(doubt => doubt.start == start and doubt.end == end) {
        parts[(start, end)] = text_of(decision, review.doubts)
      }
    }
  }

  for decision in decisions {
    doubt = review.doubts[decision.doubt]
    parts[(doubt.start, doubt.end)] = text_of(decision, review.doubts)
  }

  for change in review.correction.changes {
    if parts.any((range, _) => range.0 < change.end and change.start < range.1) { continue }
    parts[(change.start, change.end)] = change.reading
  }

  var text = copy scan
  for range in reverse parts.keys().sorted() {
    text = "{text[..range.0]}{parts[range]}{text[range.1..]}"
  }

  text
}

fn compare(scan: Str, review: Review, decisions: [Decision]) {
  if first_fault(decisions, review.doubts) is some(expected) {
    _ = review.settle(decisions) catch e {
      expect (scan, decisions, e) == (scan, decisions, expected)
      return
    }

    panic("{decisions} wasn't refused for {scan}")
  }

  expect (scan, decisions, review.settle(decisions))
    == (scan, decisions, final_text(scan, review, decisions))
}

test "settling agrees with the model" (seed: u64) {
  var rng = random.new(seed)
  scan = some_scan(edit rng)
  review = review_of(scan)
  for _ in 0..40 { compare(scan, review, some_decisions(review, edit rng)) }
}

fn outcome(review: Review, decisions: [Decision]) -> Text? {
  review.settle(decisions) catch _ { return none }
}

test "the order of the decisions changes neither the text nor whether they're refused" (seed: u64) {
  var rng = random.new(seed)
  review = review_of(some_scan(edit rng))
  for _ in 0..40 {
    var decisions = some_decisions(review, edit rng)
    before = outcome(review, decisions)
    rng.shuffle(edit decisions)
    expect (decisions, outcome(review, decisions)) == (decisions, before)
  }
}

test "the generated decisions reach every fault, other doubts, exceptions and touched doubts" {
  var rng = random.new(1), tally = Map<Text, Int>()
  for _ in 0..100 {
    review = review_of(some_scan(edit rng))
    doubts = review.doubts
    for _ in 0..40 {
      decisions = some_decisions(review, edit rng)
      if first_fault(decisions, doubts) is some(bad) {
        tally.increment(bad.fault.name)
        continue
      }

      for decision in decisions.filter(each => each.is_throughout) {
        for at, doubt in doubts {
          if at == decision.doubt or doubt.seen != doubts[decision.doubt].seen { continue }
          is_exception = decisions.any(each => each.doubt == at)
          tally.increment(
            if is_exception {
              "exception"
            } else if doubt.is_touched {
              "touched"
            } else {
              "reached"
            }
          )
        }
      }
    }
  }

  for kind in Fault.all.map(fault => fault.name) + ["reached", "exception", "touched"] {
    expect (tally.get(kind) else 0) > 30
  }
}
