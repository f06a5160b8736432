// Ranks a date or a code that's mended whole above one that's half mended.
//
// Reading the O1 of 31/O1/20 24 as the number 01 repairs its only broken piece, and costs less than
// the whole date. So the whole counts as one repair more, if 31/01/20 24 and 31/O1/2024 would each
// be mended. The search itself is asked about those halves, so that its rules aren't repeated here.

import ./changes { Change, apply }
import ./confusions { Table }
import ./halves { Gaps, edits_a_gap, halves_of }
import ./lexicon { Lexicon }
import ./limits { Allowance, Limits }
import ./pieces { Piece, find_pieces, is_digits }
import ./search { Candidate, Search }
import ./stretches { Stretch }

pub data Judge {
  scan: Str,
  pieces: [Piece],
  lexicon: read Lexicon,
  listed: read Table,
  limits: Limits,
}

// How some text would be read in a change's place: whether it's mended whole, and how many repairs
// its best reading makes.
data Trial { is_whole: Bool, repaired: Int }

// Ranks the longest of these candidates that mends a code whole above every reading of its parts.
// They all have the same start. Other codes for that span go up too, so they're still its rivals.
pub fn Judge.promote_whole(self, edit candidates: [Candidate]) {
  if not candidates.any(candidate => edits_a_gap(candidate.change)) { return }

  codes = candidates.map(candidate => candidate.change).filter(change => @has_code(change.reading))
  longest_first = codes.sorted_by(code => -code.end)
  whole = longest_first.first_where(code => @is_whole_repair(code, codes)) else return

  // A code whose only rivals are other codes is left to compete with them by cost.
  as_scanned = @trial(whole.seen, whole, @limits.margin)
  if as_scanned.is_whole { return }

  for edit candidate in candidates {
    if candidate.change.end == whole.end and @has_code(candidate.change.reading) {
      candidate.repaired = as_scanned.repaired + 1
    }
  }
}

// Whether this is the cheapest code for its span, has two kinds of mistake, and would be mended
// with either kind alone.
fn Judge.is_whole_repair(self, code: Change, codes: [Change]) -> Bool {
  codes.all(other => other.end != code.end or other.cost >= code.cost)
    and not codes.any(shorter => overruns(code, shorter))
    and Gaps.all.any(gaps => {
      halves = halves_of(code, gaps)
      not halves.has(code.seen) and halves.all(half => @trial(half, code, margin: 0).is_whole)
    })
}

// Whether the change closes the gap after a shorter code, which reads the text up to there at least
// as cheaply. That code is complete without the rest.
fn overruns(change: Change, shorter: Change) -> Bool {
  change.edits.any(step => step.at <= shorter.end < step.at + step.confusion.seen.size)
    and shorter.cost
      <= change.edits.filter(step => step.at < shorter.end).sum(step => step.confusion.cost)
}

// `text` is mended whole if each reading within `margin` of its best is the change's or another
// code. If there are more than a close call can list, any of the rest might not be.
fn Judge.trial(self, text: Str, change: Change, margin: Allowance) -> Trial {
  (before, after) = @neighbors(change)
  scan = "{before}{text}{after}"
  (start, end) = (before.size, before.size + text.size)

  pieces = find_pieces(scan, @lexicon)
  limits = Limits { ..@limits, max_readings: @limits.max_readings.saturating_add(1) }
  var search = Search.new(scan, pieces, @lexicon, @listed, limits), found: Stretch? = none
  for at in start..end {
    inside = search.candidates_from(at).filter(candidate => candidate.change.end <= end)
    stretches.gather(edit found, inside)
  }

  stretch = found else return Trial { is_whole: false, repaired: 0 }
  plans = stretch.best_plans(scan, limits.max_readings)
  close = plans
    .filter(plan => plan.cost - plans[0].cost <= margin)
    .map(plan => apply(scan, start, end, plan.changes))
  is_whole = close.size <= @limits.max_readings
    and close.all(reading => reading == change.reading or @is_code(reading))
  Trial { is_whole, repaired: plans[0].repaired }
}

// Returns the scan as far as the next piece on each side, which a half may form a term or an amount
// with, as in REF-12 30.00.
fn Judge.neighbors(self, change: Change) -> (Str, Str) {
  previous = @pieces.get(@pieces.partition_point(piece => piece.end < change.start) - 1)
  next = @pieces.get(@pieces.partition_point(piece => piece.start < change.end))
  (
    @scan[(previous?.start else change.start)..change.start],
    @scan[change.end..(next?.end else change.end)],
  )
}

// Dates count as codes here, and plain numbers don't.
fn Judge.is_code(self, text: Str) -> Bool { @lexicon.fits_pattern(text) and not is_digits(text) }

fn Judge.has_code(self, text: Str) -> Bool {
  find_pieces(text, @lexicon).any(piece => @is_code(text[piece.start..piece.end]))
}
