// Finds the best ways to read each doubtful stretch of a scan. Every step is called from here:
// 1. Search for the changes that would repair a broken piece, and gather those that overlap into
//    stretches (search.stet).
// 2. Sift out those that run two figures together or cut one (sieve.stet).
// 3. Promote each date or code that's mended whole above its parts (wholes.stet).
// 4. Rank the ways to read the stretch by what they repair, and then by cost (stretches.stet).

import ./contexts { Context }
import ./cut_figures { Joints }
import ./judges { Judge, breadth }
import ./limits { Allowance, ReadingCount }
import ./ranges { Range }
import ./search { Search }
import ./sieve { drop_unbelievable }
import ./stretches { Plan, Stretch }
import ./wholes { promote_wholes }

// Bytes `start..end` of the scan, with the best plans that the search found for them.
pub data Ranking { start: Size, end: Size, plans: List<Plan> }
  where plans.size > 0 and every plan in plans { plans[0].cost <= plan.cost }

pub spec fn Ranking.has_tie(self) -> Bool {
  any at in 1..@plans.size { @plans[at].cost == @plans[0].cost }
}

pub spec fn Ranking.is_close(self, margin: Int) -> Bool {
  any at in 1..@plans.size { @plans[at].cost <= @plans[0].cost + margin }
}

pub fn Ranking.is_tied(self) -> Bool {
  claim result == @has_tie()

  @plans[1..].any(plan => plan.cost == @plans[0].cost)
}

// Returns each stretch that has a believable reading, in the order of the scan.
pub fn rank(context: Context, margin: Allowance, max_readings: ReadingCount) -> List<Ranking> {
  found = find_stretches(context)

  // A stretch may be joined to a digit that the next one mends, so none is judged until now.
  var joints = Joints.new(context)
  for stretch in found {
    for candidate in stretch.candidates { joints.add_mended(candidate.change) }
  }

  judge = Judge { context, joints }
  var rankings = List<Ranking>()
  for stretch in take found {
    (start, end) = (stretch.start, stretch.end)
    plans = best_plans(judge, stretch, margin, max_readings)

    // allow(slow-guard): it checks the order of at most max_readings plans.
    rankings.push(Ranking { start, end, plans })
  }

  rankings
}

fn find_stretches(context: Context) -> List<Stretch> {
  var search = Search.new(context, breadth), found = List<Stretch>(), open: Stretch? = none
  for start in 0..=context.scan.size {
    stretches.gather(edit open, search.candidates_from(start))
    if open?.end == start and open.take() is some(stretch) { found.push(stretch) }
  }

  found
}

// Returns the stretch's best plans, cheapest first. Those beyond the margin may be left out.
fn best_plans(
  judge: Judge,
  take stretch: Stretch,
  margin: Allowance,
  max_plans: ReadingCount,
) -> List<Plan> {
  context = judge.context
  drop_unbelievable(judge, edit stretch, breadth, margin)
  wholes = promote_wholes(context, edit stretch)

  // To list more readings takes a wider search, but that mustn't change which repairs are whole.
  if max_plans > breadth {
    range = Range { start: stretch.start, end: stretch.end }
    stretch = judge.candidates_in(range, max_plans, _ => true) else panic("it was found before")
    drop_unbelievable(judge, edit stretch, max_plans, margin)
    for whole in wholes { whole.promote(edit stretch, context.lexicon) }
  }

  plans = stretch.best_plans(context.scan, max_plans)
  if plans.size == 1 { return plans }

  // A whole repair that's made has no half-mended rivals, even if it won with no help.
  winners = plans.filter(plan => plan.cost == plans[0].cost)
  made = wholes.filter(whole => winners.all(plan => plan.covers(whole.range)))
  if made.is_empty() { return plans }
  stretch.drop_parts_of(made.map(whole => whole.range))
  stretch.best_plans(context.scan, max_plans)
}
