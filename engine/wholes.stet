// Ranks a stretch's readings, with a date or a code that's mended whole above one half mended.
//
// Reading the O1 of 31/O1/20 24 as the number 01 repairs its only broken piece, and costs less than
// the whole date. So the whole counts as one repair more, if 31/01/20 24 and 31/O1/2024 would each
// be mended. The search itself is asked about those halves, so that its rules aren't repeated here.

import ./changes { Change, apply }
import ./characters { has_space }
import ./contexts { Context }
import ./cut_figures { Joints }
import ./halves { Halving, edits_a_gap, halves_of }
import ./limits { Allowance, ReadingCount }
import ./pieces { find_pieces, is_code }
import ./search { Candidate, Search }
import ./sieve { drop_unbelievable }
import ./stretches { Plan, Stretch }

// A tie among more codes than this is no whole repair, and doesn't count as mended. The search may
// have left some out, and any of those could change the answer.
const max_tied_codes = 5

// How many readings of a span a judgment looks at.
pub const breadth: ReadingCount = max_tied_codes + 1

pub data Judge {
  context: Context,
  joints: read Joints,

  // How many times the text may still be halved. A half such as 31|O1/2024 can have two kinds of
  // mistake itself.
  halvings: Int = 2,
}

// A whole repair of bytes `start..end`. If it needs help to beat the readings of its parts,
// `counts_as` has the number of repairs that it's ranked by.
data Whole { start: Size, end: Size, counts_as: Int? }

// Returns the search that a stretch has to come from, to be judged.
pub fn Judge.search(self, max_readings: ReadingCount = breadth) -> Search {
  Search.new(@context, max_readings)
}

// Returns the stretch's best plans, cheapest first. Those beyond the margin may be left out.
pub fn Judge.best_plans(
  self,
  take stretch: Stretch,
  max_plans: ReadingCount,
  margin: Allowance,
) -> List<Plan> {
  drop_unbelievable(self, edit stretch, breadth, margin)
  wholes = @promote_wholes(edit stretch)
  if max_plans > breadth {
    stretch =
      @stretch_in(stretch.start, stretch.end, max_plans, margin) else panic("it was found before")
    for whole in wholes { @promote(edit stretch, whole) }
  }

  plans = stretch.best_plans(@context.scan, max_plans)
  if plans.size == 1 { return plans }

  // A whole repair that's made has no half-mended rivals, even if it won with no help.
  winners = plans.filter(plan => plan.cost == plans[0].cost)
  made = wholes.filter(whole => winners.all(plan => plan.covers(whole.start, whole.end)))
  if made.is_empty() { return plans }
  stretch.drop_parts_of(made.map(whole => (whole.start, whole.end)))
  stretch.best_plans(@context.scan, max_plans)
}

// Returns the believable candidates inside bytes `start..end` as one stretch, if any were found.
fn Judge.stretch_in(
  self,
  start: Size,
  end: Size,
  max_readings: ReadingCount,
  margin: Allowance,
) -> Stretch? {
  var stretch = try @candidates_in(start, end, max_readings, _ => true)
  drop_unbelievable(self, edit stretch, max_readings, margin)
  stretch
}

pub fn Judge.candidates_in(
  self,
  start: Size,
  end: Size,
  max_readings: ReadingCount,
  is_wanted: fn(Candidate) -> Bool,
) -> Stretch? {
  var search = @search(max_readings), found: Stretch? = none
  for at in start..end {
    inside = search.candidates_from(at).filter(each => each.change.end <= end and is_wanted(each))
    stretches.gather(edit found, inside)
  }

  found
}

// Returns the whole repairs, having ranked each above its parts. A part can be a whole repair too,
// so the later ones go first.
fn Judge.promote_wholes(self, edit stretch: Stretch) -> List<Whole> {
  if @halvings == 0 { return [] }

  var wholes = List<Whole>()
  for start in reverse stretch.starts() {
    change = @longest_whole_repair(stretch.starting_at(start)) else continue
    plans = stretch.within(start, change.end).best_plans(@context.scan, breadth)

    // A code whose only rivals are other codes is left to compete with them by cost.
    is_mended = @reads_as_code(start, change.end, plans, change.reading)
    counts_as: Int? = if is_mended { none } else { plans[0].repaired + 1 }
    whole = Whole { start, end: change.end, counts_as }
    @promote(edit stretch, whole)
    wholes.push(whole)
  }

  wholes
}

// Other codes for the same span go up too, so they're still its rivals.
fn Judge.promote(self, edit stretch: Stretch, whole: Whole) {
  repaired = whole.counts_as else return
  for edit candidate in stretch.starting_at(whole.start) {
    if candidate.change.end == whole.end and @has_code(candidate.change.reading) {
      candidate.repaired = repaired
    }
  }
}

// The candidates all have the same start.
fn Judge.longest_whole_repair(self, candidates: [Candidate]) -> Change? {
  if candidates.all(each => each.is_only_way and not edits_a_gap(each.change)) { return none }

  codes = candidates.filter(candidate => @has_code(candidate.change.reading))
  longest_first = codes.sorted_by(code => (-code.change.end, code.change.reading[..]))
  longest_first.first_where(code => @is_whole_repair(code, codes))?.change
}

// Whether this is one of the few cheapest codes for its span, and some way to it mends it whole.
fn Judge.is_whole_repair(self, code: Candidate, codes: [Candidate]) -> Bool {
  Change { end, cost, .. } = code.change
  var tied = Set<Str>()
  for Candidate { change, .. } in codes {
    if change.end == end and change.cost < cost { return false }
    if change.end == end and change.cost == cost { tied.add(change.reading) }
  }

  if tied.size > max_tied_codes { return false }

  var search = @search()
  search.has_way(code, way => halvings_of(way, codes), way => @mends_whole(way, codes))
}

// Whether these edits undo two kinds of mistake, and the code would be mended with either alone.
// allow(may-not-terminate): it's called again only for a half, which has one halving fewer.
fn Judge.mends_whole(self, code: Change, codes: [Candidate]) -> Bool {
  for halved in halvings_of(code, codes) {
    halves = halved else continue
    if not halves.has(code.seen) and halves.all(half => @would_mend(half, code)) { return true }
  }

  false
}

// Returns the halves by each halving, or none where a shorter code is complete before a gap.
fn halvings_of(change: Change, codes: [Candidate]) -> List<[Text; 2]?> {
  Halving.all.map(halving => {
    is_too_long = codes.any(shorter => overruns(change, shorter.change, halving))
    if is_too_long { none } else { halves_of(change, halving) }
  })
}

// Whether the change closes the gap after a shorter code, which reads the text up to there at least
// as cheaply. That code is complete without the rest. Where only spaces are gaps, the | of
// 31/0 1|2O24 isn't one.
fn overruns(change: Change, shorter: Change, halving: Halving) -> Bool {
  closing = change.edits.first_where(step => step.at <= shorter.end < step.end()) else return false

  (halving == :between_digits or has_space(closing.confusion.seen))
    and shorter.cost
      <= change.edits.filter(step => step.at < shorter.end).sum(step => step.confusion.cost)
}

// Whether `text` would be mended whole, if it stood in the change's place.
fn Judge.would_mend(self, text: Str, change: Change) -> Bool {
  (from, to) = @context.with_neighbors(change.start, change.end)
  before = @context.scan[from..change.start]
  scan = "{before}{text}{@context.scan[change.end..to]}"
  (start, end) = (before.size, before.size + text.size)

  pieces = find_pieces(scan, @context.lexicon)
  context = Context { ..@context, scan, pieces }
  joints = Joints.new(context)
  trial = Judge { context, joints, halvings: @halvings - 1 }
  var stretch = trial.stretch_in(start, end, breadth, margin: 0) else return false
  if stretch.candidates.is_empty() { return false }
  _ = trial.promote_wholes(edit stretch)
  trial.reads_as_code(start, end, stretch.best_plans(scan, breadth), change.reading)
}

// Whether each of the cheapest plans reads bytes `start..end` as `reading` or as another code.
fn Judge.reads_as_code(self, start: Size, end: Size, plans: [Plan], reading: Str) -> Bool {
  cheapest = plans
    .filter(plan => plan.cost == plans[0].cost)
    .map(plan => apply(@context.scan, start, end, plan.changes))
  cheapest.size <= max_tied_codes
    and cheapest.all(text => text == reading or is_code(text, @context.lexicon))
}

fn Judge.has_code(self, text: Str) -> Bool {
  // Finding the pieces of a long code takes time that grows with the square of its length.
  if is_code(text, @context.lexicon) { return true }
  find_pieces(text, @context.lexicon)
    .any(piece => is_code(text[piece.start..piece.end], @context.lexicon))
}
