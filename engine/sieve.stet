// Drops the candidates that aren't believable, because they run two figures together or cut one.

import ./changes { Change }
import ./characters { is_digits }
import ./gaps { GapKind, reopened }
import ./judges { Judge }
import ./limits { Allowance, ReadingCount }
import ./lineups { Pair }
import ./merged_figures { GapTrials }
import ./pieces { is_code }
import ./search { Candidate }
import ./stretches { Stretch }

// A range's readings are tried, cheapest first, until this many are refused. With a lost digit and
// a pattern such as `$#+`, there may be no end to them.
const max_refused = 100

// The stretch has to come from a search for `max_readings`. It keeps its start and its end. It may
// also lose candidates that no plan within `margin` of the cheapest could use.
pub fn drop_unbelievable(
  judge: Judge,
  edit stretch: Stretch,
  max_readings: ReadingCount,
  margin: Allowance,
) {
  if not stretch.candidates.any(candidate => candidate.change.edits_space_or_sign()) { return }

  var sieve = Sieve {
    judge,
    margin,
    trials: GapKind.all.map(kind => GapTrials.new(judge, kind, stretch.candidates)),
  }

  var kept = List<Candidate>()
  for same_start in stretch.candidates.chunks_by(candidate => candidate.change.start) {
    (believable, refused) = sieve.sift(same_start)

    // The search stopped at `max_readings`, so those that were refused may have crowded others out.
    // A plain number crowds out only other plain numbers, which would be refused too.
    is_crowded = refused.any(each => {
      count_ending_at(believable, each.change.end) + count_ending_at(refused, each.change.end)
        >= max_readings
    })

    if is_crowded {
      var wider = judge.search(max_readings.saturating_add(max_refused))
      more = wider.candidates_from(same_start[0].change.start)
      kept.append(sieve.sift(more.filter(candidate => candidate.change.end <= stretch.end)).0)
    } else {
      kept.append(believable)
    }
  }

  stretch.set_candidates(kept)
}

fn count_ending_at(candidates: [Candidate], end: Size) -> Int {
  candidates.count(each => each.change.end == end and not is_digits(each.change.reading))
}

data Sieve { judge: Judge, margin: Allowance, trials: List<GapTrials> }

// Returns the believable candidates and the refused ones. They all have the same start, and come
// cheapest first.
fn Sieve.sift(edit self, candidates: [Candidate]) -> (List<Candidate>, List<Candidate>) {
  judge = @judge
  var search = judge.search(), believable = List<Candidate>(), refused = List<Candidate>()
  var refusals = Map<Size, Int>(), code_costs = Map<Size, Int>()
  for candidate in candidates {
    Change { end, cost, reading, .. } = candidate.change
    if refusals.get(end) == max_refused { continue }

    // No reading of a range outranks a cheaper code, so one beyond the margin needs no trial.
    if code_costs.get(end) is some(cheapest) and cost - cheapest > @margin { continue }

    if search.has_way(candidate, way => outline(way, judge), way => @is_believable(way)) {
      if not code_costs.has(end) and is_code(reading, @judge.context.lexicon) {
        code_costs[end] = cost
      }

      believable.push(candidate)
    } else {
      refusals.increment(end)
      refused.push(candidate)
    }
  }

  (believable, refused)
}

fn Sieve.is_believable(edit self, change: Change) -> Bool {
  if @judge.joints.are_cut_by(change) { return false }
  for edit trials in @trials {
    if not trials.may_close_gaps(change) { return false }
  }

  true
}

// All that `is_believable` needs to know of a change's edits.
fn outline(change: Change, judge: Judge) -> (List<Pair>, List<Text>) {
  read_right = GapKind.all.map(kind => reopened(change, kind))
  (judge.joints.outline(change), read_right)
}
