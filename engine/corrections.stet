// Ranks and decides each stretch of a scan, and collects the changes and close calls.

import ./changes { Change, apply }
import ./contexts { Context }
import ./cut_figures { Joints }
import ./limits { Allowance, ReadingCount }
import ./search { Search }
import ./stretches { Plan, Stretch }
import ./wholes { Judge, breadth }

// A way to read a whole stretch, and the total cost of its changes.
pub data Reading { text: Text, cost: Int }

// A tied stretch is left as it was scanned. A corrected one gets its first reading.
pub type Outcome = tied | corrected

// Bytes `start..end` of the scan, with two or more readings, cheapest first.
pub data CloseCall { start: Size, end: Size, seen: Text, readings: List<Reading>, outcome: Outcome }

// The changes and the close calls are each in the order of the scan.
pub data Correction { text: Text, changes: List<Change>, close_calls: List<CloseCall> }

// Bytes `start..end` of the scan, with the best plans that the search found for them.
pub data Ranking { start: Size, end: Size, plans: List<Plan> }
  where plans.size > 0 and every plan in plans { plans[0].cost <= plan.cost }

pub spec fn Ranking.has_tie(self) -> Bool {
  any at in 1..@plans.size { @plans[at].cost == @plans[0].cost }
}

pub spec fn Ranking.is_close(self, margin: Int) -> Bool {
  any at in 1..@plans.size { @plans[at].cost <= @plans[0].cost + margin }
}

// The changes of each sole cheapest plan, and no others.
pub spec fn winning_changes(rankings: [Ranking]) -> [Change] {
  rankings.flat_map(ranking => if ranking.has_tie() { [] } else { ranking.plans[0].changes })
}

// Whether the call is about this stretch, and has its outcome and the costs within the margin.
pub spec fn reports(call: CloseCall, ranking: Ranking, margin: Int) -> Bool {
  close = ranking.plans.filter(plan => plan.cost <= ranking.plans[0].cost + margin)
  call.start == ranking.start
    and call.end == ranking.end
    and (call.outcome == :tied) == ranking.has_tie()
    and call.readings.map(reading => reading.cost) == close.map(plan => plan.cost)
}

// Whether there's one call for each close stretch, in order, and no others.
pub spec fn reports_all(calls: [CloseCall], rankings: [Ranking], margin: Int) -> Bool {
  close = rankings.filter(ranking => ranking.is_close(margin))
  calls.size == close.size and every at in 0..calls.size { reports(calls[at], close[at], margin) }
}

// Returns each stretch that has a believable reading, in the order of the scan.
pub fn rank(context: Context, margin: Allowance, max_readings: ReadingCount) -> List<Ranking> {
  var search = Search.new(context, breadth)
  var joints = Joints.new(context), found = List<Stretch>(), open: Stretch? = none
  for start in 0..=context.scan.size {
    stretches.gather(edit open, search.candidates_from(start))
    if open?.end == start and open.take() is some(stretch) {
      for candidate in stretch.candidates { joints.add_mended(candidate.change) }
      found.push(stretch)
    }
  }

  // A stretch may be joined to a digit that the next one mends, so none is judged until now.
  judge = Judge { context, joints }
  var rankings = List<Ranking>()
  for stretch in take found {
    (start, end) = (stretch.start, stretch.end)
    plans = judge.best_plans(stretch, max_readings, margin)

    // allow(slow-guard): it checks the order of at most max_readings plans.
    rankings.push(Ranking { start, end, plans })
  }

  rankings
}

// Makes the changes of each stretch's cheapest plan, unless it's tied, and reports the close calls.
pub fn decide(scan: Str, rankings: [Ranking], margin: Allowance) -> Correction {
  claim result.changes == winning_changes(rankings)
  claim reports_all(result.close_calls, rankings, margin)
  claim every ranking in rankings {
    if ranking.has_tie() {
      any call in result.close_calls {
        call.start == ranking.start and call.end == ranking.end and call.outcome == :tied
      }
    }
  }

  var changes = List<Change>(), close_calls = List<CloseCall>()
  for ranking in rankings {
    if not ranking.is_tied() { changes.extend(ranking.plans[0].changes) }
    if ranking.close_call(scan, margin) is some(call) { close_calls.push(call) }
  }

  Correction { text: apply(scan, 0, scan.size, changes), changes, close_calls }
}

fn Ranking.is_tied(self) -> Bool {
  claim result == @has_tie()

  @plans[1..].any(plan => plan.cost == @plans[0].cost)
}

fn Ranking.close_call(self, scan: Str, margin: Allowance) -> CloseCall? {
  claim (result is not none) == @is_close(margin)
  claim if result is some(call) { reports(call, self, margin) }

  best = @plans[0]
  if @plans[1..].all(plan => plan.cost - best.cost > margin) { return none }

  readings = @plans
    .filter(plan => plan.cost - best.cost <= margin)
    .map(plan => Reading { text: apply(scan, @start, @end, plan.changes), cost: plan.cost })
  outcome: Outcome = if @is_tied() { :tied } else { :corrected }
  CloseCall { start: @start, end: @end, seen: scan[@start..@end], readings, outcome }
}
