// Decides each stretch of a scan, and collects the changes and close calls.

import ./changes { Change, apply }
import ./confusions { Table }
import ./lexicon { Lexicon }
import ./limits { Limits }
import ./pieces { Piece }
import ./search { Search }
import ./stretches { Plan, Stretch }

// A way to read a whole stretch, and the total cost of its changes.
pub data Reading { text: Text, cost: Int }

// A tied stretch is left as it was scanned. A corrected one gets its first reading.
pub type Outcome = tied | corrected

// Bytes `start..end` of the scan, with two or more readings, cheapest first.
pub data CloseCall { start: Size, end: Size, seen: Text, readings: List<Reading>, outcome: Outcome }

// The changes and the close calls are each in the order of the scan.
pub data Correction { text: Text, changes: List<Change>, close_calls: List<CloseCall> }

pub fn correct(
  scan: Str,
  pieces: [Piece],
  lexicon: Lexicon,
  listed: Table,
  limits: Limits,
) -> Correction {
  var search = Search.new(scan, pieces, lexicon, listed, limits), open: Stretch? = none
  var correction = Correction { text: "", changes: [], close_calls: [] }
  for start in 0..=scan.size {
    for candidate in take search.candidates_from(start) {
      if edit open is some(stretch) { stretch.add(candidate) } else { open = Stretch.of(candidate) }
    }

    if open is some(stretch) and stretch.end == start {
      correction.decide(scan, stretch, limits)
      open = none
    }
  }

  correction.text = apply(scan, 0, scan.size, correction.changes)
  correction
}

fn Correction.decide(edit self, scan: Str, stretch: Stretch, limits: Limits) {
  (start, end) = (stretch.start, stretch.end)
  plans = stretch.best_plans(scan, limits.max_readings)
  winner = sole_cheapest(plans)
  if winner is some(at) { @changes.extend(plans[at].changes) }

  close = plans.filter(plan => plan.cost - plans[0].cost <= limits.margin)
  if close.size < 2 { return }

  readings =
    close.map(plan => Reading { text: apply(scan, start, end, plan.changes), cost: plan.cost })
  outcome: Outcome = if winner is none { :tied } else { :corrected }
  @close_calls.push(CloseCall { start, end, seen: scan[start..end], readings, outcome })
}

// Returns the position of the plan that's cheaper than all the others, if there is one.
fn sole_cheapest(plans: [Plan]) -> Size? {
  cheapest = try plans.find_min_by(plan => plan.cost)
  for at, plan in plans {
    if at != cheapest and plan.cost == plans[cheapest].cost { return none }
  }

  cheapest
}
