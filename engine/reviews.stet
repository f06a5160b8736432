// A correction with its doubts, and the final text that a proofreader's decisions make of it.

import ./corrections { Correction }
import ./doubts { Doubt }
import ./rules

// The doubts are in the order of the scan, and don't overlap.
pub data Review { correction: Correction, doubts: List<Doubt> }

// One of the doubt's suggestions, by its position from 0, or what was scanned, or any other text.
pub type Choice = suggestion(Int) | scanned | typed(Text)

// `doubt` is a position in the review's doubts, from 0. A decision that's made throughout also
// gives its text to each other doubt with the same `seen`, unless that one has a decision of its
// own, or `is_touched`.
pub data Decision { doubt: Int, choice: Choice, is_throughout: Bool = false }

pub table Fault      | message: Str {
  no_such_doubt      | "there's no such doubt"
  no_such_suggestion | "its doubt has no such suggestion"
  already_decided    | "an earlier one is for the same doubt"
  already_throughout | "an earlier one is made throughout for the same scanned text"
}

// `position` is that of the first wrong decision among those that were given, from 0.
pub data BadDecision { position: Size, fault: Fault }

BadDecision is Shown {
  fn text(self) -> Text {
    "can't use the decision at position {@position}: {@fault.message}"
  }
}

// Returns the corrected text, with exactly what was chosen in the place of each doubt that a
// decision is for, or reaches throughout. The decisions may come in any order.
pub fn Review.settle(self, decisions: [Decision]) -> Text fails BadDecision {
  claim succeeds == every at in 0..decisions.size { rules.fault_at(@doubts, decisions, at) is none }
  claim if fails BadDecision { position, fault } {
    rules.fault_at(@doubts, decisions, position) == fault
      and every at in 0..position { rules.fault_at(@doubts, decisions, at) is none }
  }

  claim if succeeds {
    result.bytes == rules.settled(self, decisions, @doubts.size, @correction.text.size)
  }

  chosen = @chosen_texts(decisions)
  var text = "", at = 0
  for index, doubt in @doubts {
    invariant every end in at..=@correction.text.size {
      rules.settled(self, decisions, index, end) == text.bytes + @correction.text.bytes[at..end]
    }

    choice = chosen.text_for(index, doubt) else continue
    text.add(@correction.text[at..doubt.corrected_start])
    text.add(choice)
    at = doubt.corrected_end
  }

  text + @correction.text[at..]
}

// The text of every decision by its doubt's position, and of those made throughout by its `seen`.
data Chosen { by_doubt: Map<Int, Text>, by_seen: Map<Text, Text> }

fn Chosen.text_for(self, index: Int, doubt: Doubt) -> Str? {
  if @by_doubt.get(index) is some(text) { return text[..] }
  if doubt.is_touched { return none }
  (try @by_seen.get(doubt.seen))[..]
}

fn Review.chosen_texts(self, decisions: [Decision]) -> Chosen fails BadDecision {
  var by_doubt = Map<Int, Text>(), by_seen = Map<Text, Text>()
  for position, decision in decisions {
    invariant every at in 0..position { rules.fault_at(@doubts, decisions, at) is none }
    invariant every index: Int {
      by_doubt.has(index) == any at in 0..position { decisions[at].doubt == index }
    }

    invariant every at in 0..position {
      by_doubt.get(decisions[at].doubt) is some(text)
        and @doubts.get(decisions[at].doubt) is some(decided)
        and text.bytes == rules.text_of(decisions[at].choice, decided)
    }

    invariant every seen: Text {
      by_seen.has(seen)
        == any at in 0..position { rules.is_throughout_for(decisions[at], @doubts, seen) }
    }

    invariant every at in 0..position {
      if decisions[at].is_throughout and @doubts.get(decisions[at].doubt) is some(decided) {
        by_seen.get(decided.seen) is some(text)
          and text.bytes == rules.text_of(decisions[at].choice, decided)
      }
    }

    doubt = @doubts.get(decision.doubt) else fail BadDecision { position, fault: :no_such_doubt }
    if by_doubt.has(decision.doubt) { fail BadDecision { position, fault: :already_decided } }
    chosen = match decision.choice {
      :suggestion(at) => doubt.suggestions.get(at)?.text
        else fail BadDecision { position, fault: :no_such_suggestion }
      :scanned => doubt.seen
      :typed(text) => text
    }

    if decision.is_throughout {
      if by_seen.has(doubt.seen) { fail BadDecision { position, fault: :already_throughout } }
      by_seen[doubt.seen] = chosen
    }

    by_doubt[decision.doubt] = chosen
  }

  Chosen { by_doubt, by_seen }
}
