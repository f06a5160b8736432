// Drops the candidates that aren't believable, because they run two figures together or cut one.

import ./changes { Change }
import ./halves { edits_a_gap }
import ./joins { Open, Rivals, read_right }
import ./limits { ReadingCount }
import ./pieces { is_digits }
import ./search { Candidate }
import ./signs { Pair }
import ./stretches { Stretch }
import ./wholes { Judge }

// A span's readings are tried, cheapest first, until this many are refused. With a lost digit and a
// pattern such as `$#+`, there may be no end to them.
const max_refused = 100

// The stretch has to come from a search for `max_readings`. It keeps its start and its end.
pub fn drop_unbelievable(judge: Judge, edit stretch: Stretch, max_readings: ReadingCount) {
  if not stretch.candidates.any(candidate => edits_a_gap(candidate.change)) { return }

  sieve = Sieve { judge, rivals: Open.all.map(open => Rivals.new(judge, stretch, open)) }
  var kept = List<Candidate>()
  for same_start in stretch.candidates.chunks_by(candidate => candidate.change.start) {
    (believable, refused) = sieve.sift(same_start)

    // The search stopped at `max_readings`, so those that were refused may have crowded others out.
    // A plain number crowds out only other plain numbers, which would be refused too.
    is_crowded = refused.any((end, _) => {
      same_start.count(each => each.change.end == end and not is_digits(each.change.reading))
        >= max_readings
    })

    if is_crowded {
      var wider = judge.search(max_readings.saturating_add(max_refused))
      more = wider.candidates_from(same_start[0].change.start)
      kept.append(sieve.sift(more.filter(candidate => candidate.change.end <= stretch.end)).0)
    } else {
      kept.append(believable)
    }
  }

  stretch.set_candidates(kept)
}

data Sieve { judge: Judge, rivals: List<Rivals> }

// Returns the believable candidates, and how many were refused at each end. They all have the same
// start, and come cheapest first.
fn Sieve.sift(self, candidates: [Candidate]) -> (List<Candidate>, Map<Size, Int>) {
  var search = @judge.search(), believable = List<Candidate>(), refused = Map<Size, Int>()
  for candidate in candidates {
    if refused.get(candidate.change.end) == max_refused { continue }
    if search.has_way(candidate, way => @outline(way), way => @is_believable(way)) {
      believable.push(candidate)
    } else {
      refused.increment(candidate.change.end)
    }
  }

  (believable, refused)
}

fn Sieve.is_believable(self, change: Change) -> Bool {
  not @judge.joints.are_cut_by(change, @judge.lexicon)
    and @rivals.all(rivals => rivals.may_close_gaps(change))
}

// All that `is_believable` needs to know of a change's edits.
fn Sieve.outline(self, change: Change) -> (List<Pair>, List<Text>) {
  (@judge.joints.outline(change), Open.all.map(open => read_right(change, open)))
}
