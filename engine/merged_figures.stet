// Finds the readings that run two figures together only because something was misread (rule 11).
//
// A broken piece lets a change take in its neighbor, so the search offers $1520 for $15 2O. That's
// believable only if $15 20 could be read so too, and the search itself is asked whether it could.
// The same goes for $15.OO and a stray point.

import unicode
import ./changes { Change, Edit }
import ./characters { count_spaces, is_digits }
import ./contexts { Context }
import ./gaps { GapKind, gaps_in, reopened, size_added }
import ./judges { Judge, breadth }
import ./pieces { find_pieces, is_inside_piece }
import ./ranges { Range }
import ./search { Candidate, Search }

// Tries the gaps of one kind that a stretch's candidates close. A rival is a candidate that leaves
// them open. The last two fields keep what `find_rival_ranges` and `find_best_edits` have said.
pub type GapTrials {
  judge: Judge,
  kind: GapKind,
  candidates: [Candidate],
  rival_ranges: List<Range>? = none,
  best: Map<Range, List<List<Edit>>> = Map(),
}

pub fn GapTrials.new(judge: Judge, kind: GapKind, candidates: [Candidate]) -> GapTrials {
  GapTrials { judge, kind, candidates }
}

// Whether each term in which the change runs figures together could be read from the same text with
// its characters right.
pub fn GapTrials.may_close_gaps(edit self, change: Change) -> Bool {
  reading = change.reading
  gaps = gaps_in(change, @kind)
  in_figures = gaps.filter(gap => gap.is_in_figure(reading))
  if not in_figures.any(gap => gap.kind == @kind) { return true }

  // With nothing misread, 10 20 never becomes 1020, and a term that has the gaps in it is left
  // alone.
  context = @judge.context
  if is_digits(reading) { return false }
  read_right = reopened(change, @kind)
  if context.lexicon.is_term(read_right) { return false }

  terms = find_pieces(reading, context.lexicon)
    .filter(term => in_figures.any(gap => term.start < gap.start < term.end))

  for term in terms {
    parts_number = (term.start == 0 and is_inside_piece(context.pieces, change.start))
      or (term.end == reading.size and is_inside_piece(context.pieces, change.end))
    if parts_number and not @may_part_number(reading[term.start..term.end]) { return false }
  }

  @trials(change, read_right).all(((scan, offset)) => {
    pieces = find_pieces(scan, context.lexicon)
    var search = Search.new(Context { ..context, scan, pieces }, breadth)
    terms.all(term => {
      start = offset + term.start + size_added(gaps.filter(gap => gap.end <= term.start))
      end = offset + term.end + size_added(gaps.filter(gap => gap.start < term.end))
      parts_number = is_inside_piece(pieces, start) or is_inside_piece(pieces, end)
      text = reading[term.start..term.end]
      (not parts_number or @may_part_number(text)) and search.can_read(Range { start, end }, text)
    })
  })
}

// Whether a term that closes a gap may also stop at a loose comma.
fn GapTrials.may_part_number(self, term: Str) -> Bool {
  @kind.lets_any_code_part_number or @judge.context.patterns.is_date(term)
}

// Returns the text around the change with its characters right, and where the change starts in it.
// Outside the change they come from each best reading that closes no gap, which may make a figure
// of part of it, as in REF-12 30.5O. Text that's the same as the scan needs no trial.
fn GapTrials.trials(edit self, change: Change, read_right: Str) -> List<(Text, Int)> {
  scan = @judge.context.scan
  contested = @contested(change)
  around = up_to_spaces(scan, @judge.context.with_neighbors(contested))

  is_alone = contested == change.range()
  plans: List<List<Edit>> = if is_alone { [[]] } else { @best_edits(contested) }
  trials = plans.map(edits => {
    earlier = edits.filter(step => step.at < change.start and step.end() <= change.start)
    later = edits.filter(step => step.at >= change.end and step.end() > change.end)
    before = Change.of(scan, around.start, change.start, earlier).reading
    after = Change.of(scan, change.end, around.end, later).reading
    ("{before}{read_right}{after}", before.size)
  })

  trials.filter(trial => trial.0 != scan[around.start..around.end])
}

// Returns the change's range, widened to take in each rival that overlaps it and closes no gap, as
// the date in REF-lO O1 Jan 2O24 does, and then as far as a space on each side.
fn GapTrials.contested(edit self, change: Change) -> Range {
  if @rival_ranges is none { @rival_ranges = @find_rival_ranges() }
  rivals = @rival_ranges else panic("they were just found")
  earlier = rivals[..rivals.partition_point(rival => rival.start <= change.end)]
  overlapping = earlier[earlier.partition_point(rival => rival.end < change.start)..]
  start = min(overlapping.first()?.start else change.start, change.start)
  end = max(overlapping.last()?.end else change.end, change.end)
  up_to_spaces(@judge.context.scan, Range { start, end })
}

// Returns the start of each rival, and the furthest end among those up to it.
fn GapTrials.find_rival_ranges(self) -> List<Range> {
  var search = @judge.search(), ranges = List<Range>()
  for candidate in @candidates {
    if not @is_rival(edit search, candidate) { continue }
    Change { start, end, .. } = candidate.change
    ranges.push(Range { start, end: max(ranges.last()?.end else 0, end) })
  }

  ranges
}

fn GapTrials.best_edits(edit self, range: Range) -> List<List<Edit>> {
  if @best.get(range) is some(plans) { return plans }
  plans = @find_best_edits(range)
  @best[range] = plans
  plans
}

// Returns the edits of each best way to read the range that closes no gap.
fn GapTrials.find_best_edits(self, range: Range) -> List<List<Edit>> {
  var search = @judge.search()
  stretch =
    @judge.candidates_in(range, breadth, each => @is_rival(edit search, each)) else return [[]]
  plans = stretch.best_plans(@judge.context.scan, breadth)
  plans
    .filter(plan => plan.cost == plans[0].cost)
    .map(plan => plan.changes.flat_map(change => change.edits))
}

// Whether the candidate closes none of these trials' gaps, and cuts no figure.
fn GapTrials.is_rival(self, edit search: Search, candidate: Candidate) -> Bool {
  joints = @judge.joints
  count_spaces(candidate.change.reading) >= count_spaces(candidate.change.seen)
    and search.has_way(
      candidate,
      way => (@drops_a_sign(way), joints.outline(way)),
      way => not @drops_a_sign(way) and not joints.are_cut_by(way),
    )
}

fn GapTrials.drops_a_sign(self, change: Change) -> Bool {
  gaps_in(change, @kind).any(gap => gap.kind == :sign)
}

// It takes all of 1.17.7 to see that 1.17 isn't an amount there.
fn up_to_spaces(scan: Str, range: Range) -> Range {
  var before = scan[..range.start], start = range.start
  while before.next_back() is some(c) and not c.is_space() { start = before.size }
  after = unicode.split_prefix_where(scan[range.end..], c => not c.is_space()).0
  Range { start, end: range.end + after.size }
}
