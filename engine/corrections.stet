// Decides each stretch of a scan, and collects the changes and close calls.

import ./changes { Change, apply }
import ./confusions { Table }
import ./lexicon { Lexicon }
import ./limits { Allowance, Limits }
import ./pieces { Piece }
import ./search { Search }
import ./stretches { Plan, Stretch }
import ./wholes { Judge }

// A way to read a whole stretch, and the total cost of its changes.
pub data Reading { text: Text, cost: Int }

// A tied stretch is left as it was scanned. A corrected one gets its first reading.
pub type Outcome = tied | corrected

// Bytes `start..end` of the scan, with two or more readings, cheapest first.
pub data CloseCall { start: Size, end: Size, seen: Text, readings: List<Reading>, outcome: Outcome }

// The changes and the close calls are each in the order of the scan.
pub data Correction { text: Text, changes: List<Change>, close_calls: List<CloseCall> }

pub fn correct(
  scan: Str,
  pieces: [Piece],
  lexicon: Lexicon,
  listed: Table,
  limits: Limits,
) -> Correction {
  judge = Judge { scan, pieces, lexicon, listed, limits }
  var search = Search.new(scan, pieces, lexicon, listed, limits), open: Stretch? = none
  var correction = Correction { text: "", changes: [], close_calls: [] }
  for start in 0..=scan.size {
    var candidates = search.candidates_from(start)
    if not candidates.is_empty() {
      judge.promote_whole(edit candidates)
      stretches.gather(edit open, candidates)
    }

    if open is some(stretch) and stretch.end == start {
      plans = stretch.best_plans(scan, limits.max_readings)

      // allow(slow-guard): it checks the order of at most max_readings plans.
      correction.decide(scan, stretch.start, stretch.end, plans, limits.margin)
      open = none
    }
  }

  correction.text = apply(scan, 0, scan.size, correction.changes)
  correction
}

// Makes the changes of a stretch's cheapest plan, unless it's tied, and reports a close call.
fn Correction.decide(
  edit self,
  scan: Str,
  start: Size,
  end: Size,
  plans: [Plan],
  margin: Allowance,
) {
  require plans.size > 0, every plan in plans { plans[0].cost <= plan.cost }

  spec is_tie = any at in 1..plans.size { plans[at].cost == plans[0].cost }
  spec is_close = any at in 1..plans.size { plans[at].cost <= plans[0].cost + margin }

  claim @changes == if is_tie { old @changes } else { old @changes + plans[0].changes }
  claim @close_calls.size == old @close_calls.size + if is_close { 1 } else { 0 }
  claim @close_calls[..old @close_calls.size] == old @close_calls
  claim if is_close {
    @close_calls.last() is some(call)
      and call.start == start
      and call.end == end
      and (call.outcome == :tied) == is_tie
  }

  best = plans[0]
  is_tied = plans[1..].any(plan => plan.cost == best.cost)
  if not is_tied { @changes.extend(best.changes) }
  if plans[1..].all(plan => plan.cost - best.cost > margin) { return }

  readings = plans
    .filter(plan => plan.cost - best.cost <= margin)
    .map(plan => Reading { text: apply(scan, start, end, plan.changes), cost: plan.cost })
  outcome: Outcome = if is_tied { :tied } else { :corrected }
  @close_calls.push(CloseCall { start, end, seen: scan[start..end], readings, outcome })
}
