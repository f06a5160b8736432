// Decides each ranked stretch of a scan, and collects the changes and close calls.

import ./changes { Change, apply }
import ./limits { Allowance }
import ./rankings { Ranking }

// A way to read a whole stretch, and the total cost of its changes.
pub data Reading { text: Text, cost: Int }

// A tied stretch is left as it was scanned. A corrected one gets its first reading.
pub type Outcome = tied | corrected

// Bytes `start..end` of the scan, with two or more readings, cheapest first.
pub data CloseCall { start: Size, end: Size, seen: Text, readings: List<Reading>, outcome: Outcome }

// The changes and the close calls are each in the order of the scan.
pub data Correction { text: Text, changes: List<Change>, close_calls: List<CloseCall> }

// The changes of each sole cheapest plan, and no others.
pub spec fn winning_changes(rankings: [Ranking]) -> [Change] {
  rankings.flat_map(ranking => if ranking.has_tie() { [] } else { ranking.plans[0].changes })
}

// Whether the call is about this stretch, and has its outcome and the costs within the margin.
pub spec fn reports(call: CloseCall, ranking: Ranking, margin: Int) -> Bool {
  close = ranking.plans.filter(plan => plan.cost <= ranking.plans[0].cost + margin)
  call.start == ranking.start
    and call.end == ranking.end
    and (call.outcome == :tied) == ranking.has_tie()
    and call.readings.map(reading => reading.cost) == close.map(plan => plan.cost)
}

// Whether there's one call for each close stretch, in order, and no others.
pub spec fn reports_all(calls: [CloseCall], rankings: [Ranking], margin: Int) -> Bool {
  close = rankings.filter(ranking => ranking.is_close(margin))
  calls.size == close.size and every at in 0..calls.size { reports(calls[at], close[at], margin) }
}

// Makes the changes of each stretch's cheapest plan, unless it's tied, and reports the close calls.
pub fn decide(scan: Str, rankings: [Ranking], margin: Allowance) -> Correction {
  claim result.changes == winning_changes(rankings)
  claim reports_all(result.close_calls, rankings, margin)
  claim every ranking in rankings {
    if ranking.has_tie() {
      any call in result.close_calls {
        call.start == ranking.start and call.end == ranking.end and call.outcome == :tied
      }
    }
  }

  var changes = List<Change>(), close_calls = List<CloseCall>()
  for ranking in rankings {
    if not ranking.is_tied() { changes.extend(ranking.plans[0].changes) }
    if close_call_for(ranking, scan, margin) is some(call) { close_calls.push(call) }
  }

  Correction { text: apply(scan, 0, scan.size, changes), changes, close_calls }
}

fn close_call_for(ranking: Ranking, scan: Str, margin: Allowance) -> CloseCall? {
  claim (result is not none) == ranking.is_close(margin)
  claim if result is some(call) { reports(call, ranking, margin) }

  best = ranking.plans[0]
  if ranking.plans[1..].all(plan => plan.cost - best.cost > margin) { return none }

  readings = ranking.plans.filter(plan => plan.cost - best.cost <= margin).map(plan => Reading {
    text: apply(scan, ranking.start, ranking.end, plan.changes),
    cost: plan.cost,
  })

  outcome: Outcome = if ranking.is_tied() { :tied } else { :corrected }
  CloseCall {
    start: ranking.start,
    end: ranking.end,
    seen: scan[ranking.start..ranking.end],
    readings,
    outcome,
  }
}
