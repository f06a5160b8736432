// Laws about settling, which follow from the claims of `Review.settle`. No code calls them.

import ./engine/doubts { Doubt }
import ./engine/reviews { Decision, Review }
import ./engine/rules

fn final_text(review: Review, decisions: [Decision]) -> Text? {
  review.settle(decisions) catch _ { return none }
}

// Rule 18. It's proved to return true.
pub fn order_changes_nothing(review: Review, first: [Decision], second: [Decision]) -> Bool {
  proved require is_permutation(first, second)
  claim result

  // Either order is accepted if the other is, and then they settle each doubt alike.
  proof accepted_alike(review.doubts, first, second)
  proof accepted_alike(review.doubts, second, first)
  proof settled_alike(review, first, second, review.doubts.size, review.correction.text.size)
  final_text(review, first) == final_text(review, second)
}

// Rule 17. `settle` claims to put `text_for` in the place of each doubt.
pub proof fn own_decision_wins(doubts: [Doubt], decisions: [Decision], at: Int) {
  require is_accepted(doubts, decisions), 0 <= at < decisions.size

  spec own = decisions[at]
  claim doubts.get(own.doubt) is some(doubt)
    and rules.text_for(doubts, decisions, own.doubt) == rules.text_of(own.choice, doubt)
}

// If no decision is made throughout, only the doubts that are named are settled, and the set is
// never refused as `already_throughout`.
pub proof fn unmarked_reach_no_further(doubts: [Doubt], decisions: [Decision]) {
  require every decision in decisions { not decision.is_throughout }

  claim every index in 0..doubts.size {
    rules.decision_for(doubts, decisions, index)
      == decisions.first_where(each => each.doubt == index)
  }

  claim every at in 0..decisions.size {
    rules.fault_at(doubts, decisions, at) != :already_throughout
  }
}

spec fn is_accepted(doubts: [Doubt], decisions: [Decision]) -> Bool {
  every at in 0..decisions.size { rules.fault_at(doubts, decisions, at) is none }
}

proof fn accepted_alike(doubts: [Doubt], first: [Decision], second: [Decision]) {
  require is_permutation(first, second)
  claim if is_accepted(doubts, first) { is_accepted(doubts, second) }
}

proof fn decided_alike(doubts: [Doubt], first: [Decision], second: [Decision], index: Int) {
  require is_permutation(first, second), is_accepted(doubts, first)
  claim rules.decision_for(doubts, first, index) == rules.decision_for(doubts, second, index)
}

proof fn settled_alike(
  review: Review,
  first: [Decision],
  second: [Decision],
  count: Int,
  end: Int,
) {
  require is_permutation(first, second)
  claim if is_accepted(review.doubts, first) {
    rules.settled(review, first, count, end) == rules.settled(review, second, count, end)
  }

  if is_accepted(review.doubts, first) and review.doubts.get(count - 1) is some(doubt) {
    decided_alike(review.doubts, first, second, count - 1)
    settled_alike(review, first, second, count - 1, end)
    settled_alike(review, first, second, count - 1, doubt.corrected_start)
  }
}
