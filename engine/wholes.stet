// Promotes a date or a code that's mended whole above one that's half mended (rule 8).
//
// Reading the O1 of 31/O1/20 24 as the number 01 repairs its only broken piece, and costs less than
// the whole date. So the whole counts as one repair more, if 31/01/20 24 and 31/O1/2024 would each
// be mended.

import ./changes { Change, apply }
import ./characters { has_space }
import ./contexts { Context }
import ./cut_figures { Joints }
import ./halves { Halving, halves_of }
import ./judges { Judge, breadth, max_tied_codes }
import ./lexicon { Lexicon }
import ./pieces { find_pieces, is_code }
import ./ranges { Range }
import ./search { Candidate, Search }
import ./sieve { drop_unbelievable }
import ./stretches { Plan, Stretch }

// How many times a text may be halved. A half such as 31|O1/2024 can have two kinds of mistake
// itself.
const max_halvings = 2

// A whole repair of this range. If it needs help to beat the readings of its parts,
// `counts_as` has the number of repairs that it's ranked by.
pub data Whole { range: Range, counts_as: Int? }

// Returns the whole repairs, having ranked each above its parts. A part can be a whole repair too,
// so the later ones go first.
pub fn promote_wholes(
  context: Context,
  edit stretch: Stretch,
  halvings: Int = max_halvings,
) -> List<Whole> {
  if halvings == 0 { return [] }

  finder = WholeFinder { context, halvings }
  var wholes = List<Whole>()
  for start in reverse stretch.starts() {
    change = finder.longest_whole_repair(stretch.starting_at(start)) else continue
    range = change.range()
    plans = stretch.within(range).best_plans(context.scan, breadth)

    // A code whose only rivals are other codes is left to compete with them by cost.
    is_mended = reads_as_code(context, range, plans, change.reading)
    counts_as: Int? = if is_mended { none } else { plans[0].repaired + 1 }
    whole = Whole { range, counts_as }
    whole.promote(edit stretch, context.lexicon)
    wholes.push(whole)
  }

  wholes
}

// Other codes for the same range go up too, so they're still its rivals.
pub fn Whole.promote(self, edit stretch: Stretch, lexicon: Lexicon) {
  repaired = @counts_as else return
  for edit candidate in stretch.starting_at(@range.start) {
    if candidate.change.end == @range.end and has_code(candidate.change.reading, lexicon) {
      candidate.repaired = repaired
    }
  }
}

// `halvings` is how many more times the text may be halved.
data WholeFinder { context: Context, halvings: Int }

// The candidates all have the same start.
fn WholeFinder.longest_whole_repair(self, candidates: [Candidate]) -> Change? {
  if candidates.all(each => each.is_only_way and not each.change.edits_space_or_sign()) {
    return none
  }

  codes = candidates.filter(candidate => has_code(candidate.change.reading, @context.lexicon))
  longest_first = codes.sorted_by(code => (-code.change.end, code.change.reading[..]))
  longest_first.first_where(code => @is_whole_repair(code, codes))?.change
}

// Whether this is one of the few cheapest codes for its range, and some way to it mends it whole.
fn WholeFinder.is_whole_repair(self, code: Candidate, codes: [Candidate]) -> Bool {
  Change { end, cost, .. } = code.change
  var tied = Set<Str>()
  for Candidate { change, .. } in codes {
    if change.end == end and change.cost < cost { return false }
    if change.end == end and change.cost == cost { tied.add(change.reading) }
  }

  if tied.size > max_tied_codes { return false }

  var search = Search.new(@context, breadth)
  search.has_way(code, way => halvings_of(way, codes), way => @mends_whole(way, codes))
}

// Whether these edits undo two kinds of mistake, and the code would be mended with either alone.
// allow(may-not-terminate): it's called again only for a half, which has one halving fewer.
fn WholeFinder.mends_whole(self, code: Change, codes: [Candidate]) -> Bool {
  for halved in halvings_of(code, codes) {
    halves = halved else continue
    if not halves.has(code.seen) and halves.all(half => @would_mend(half, code)) { return true }
  }

  false
}

// Returns the halves by each halving, or none where a shorter code is complete before a gap.
fn halvings_of(change: Change, codes: [Candidate]) -> List<[Text; 2]?> {
  Halving.all.map(halving => {
    is_too_long = codes.any(shorter => overruns(change, shorter.change, halving))
    if is_too_long { none } else { halves_of(change, halving) }
  })
}

// Whether the change closes the gap after a shorter code, which reads the text up to there at least
// as cheaply. That code is complete without the rest. Where only spaces are gaps, the | of
// 31/0 1|2O24 isn't one.
fn overruns(change: Change, shorter: Change, halving: Halving) -> Bool {
  closing = change.edits.first_where(step => step.at <= shorter.end < step.end()) else return false

  (halving == :between_digits or has_space(closing.confusion.seen))
    and shorter.cost
      <= change.edits.filter(step => step.at < shorter.end).sum(step => step.confusion.cost)
}

// Whether `text` would be mended whole, if it stood in the change's place.
fn WholeFinder.would_mend(self, text: Str, change: Change) -> Bool {
  around = @context.with_neighbors(change.range())
  before = @context.scan[around.start..change.start]
  scan = "{before}{text}{@context.scan[change.end..around.end]}"
  range = Range { start: before.size, end: before.size + text.size }

  pieces = find_pieces(scan, @context.lexicon)
  context = Context { ..@context, scan, pieces }
  joints = Joints.new(context)
  judge = Judge { context, joints }

  // These are the first steps of `rankings.best_plans`, for the half.
  var stretch = judge.candidates_in(range, breadth, _ => true) else return false
  drop_unbelievable(judge, edit stretch, breadth, margin: 0)
  if stretch.candidates.is_empty() { return false }
  _ = promote_wholes(context, edit stretch, @halvings - 1)
  reads_as_code(context, range, stretch.best_plans(scan, breadth), change.reading)
}

// Whether each of the cheapest plans reads the range as `reading` or as another code.
fn reads_as_code(context: Context, range: Range, plans: [Plan], reading: Str) -> Bool {
  cheapest = plans
    .filter(plan => plan.cost == plans[0].cost)
    .map(plan => apply(context.scan, range.start, range.end, plan.changes))
  cheapest.size <= max_tied_codes
    and cheapest.all(text => text == reading or is_code(text, context.lexicon))
}

fn has_code(text: Str, lexicon: Lexicon) -> Bool {
  // Finding the pieces of a long code takes time that grows with the square of its length.
  if is_code(text, lexicon) { return true }
  find_pieces(text, lexicon).any(piece => is_code(text[piece.start..piece.end], lexicon))
}
