// Finds the readings that run two figures together only because something was misread.
//
// A broken piece lets a change take in its neighbor, so the search offers $1520 for $15 2O. That's
// believable only if $15 20 could be read so too, and the search itself is asked whether it could.
// The same goes for $15.OO and a stray point.

import unicode
import ./changes { Change, Edit, Part }
import ./characters {
  count_spaces, count_where, has_space, has_word_char, is_digits, is_sign, is_word_char,
}
import ./confusions { Confusion }
import ./lineups { Pair, pairs_by_likeness, pairs_in_order }
import ./pieces { find_pieces, is_inside_piece }
import ./search { Candidate, Search }
import ./wholes { Judge, breadth }

// The gaps that a trial leaves open. Where only the spaces are, a stray sign is read right as any
// other character is.
pub type Open = spaces | spaces_and_signs

// A stretch's candidates, with what `find_spans` and `find_best_edits` have said of them so far.
pub type Rivals {
  judge: Judge,
  open: Open,
  candidates: [Candidate],
  spans: List<(Size, Size)>? = none,
  best: Map<(Size, Size), List<List<Edit>>> = Map(),
}

pub fn Rivals.new(judge: Judge, open: Open, candidates: [Candidate]) -> Rivals {
  Rivals { judge, open, candidates }
}

// Whether each term in which the change runs figures together could be read from the same text with
// its characters right.
pub fn Rivals.may_close_gaps(edit self, change: Change) -> Bool {
  reading = change.reading
  strays = strays_in(change, @open)
  joins = strays.filter(stray => stray.is_in_figure(reading))
  if not joins.any(join => @open == :spaces or join.is_sign) { return true }

  // With nothing misread, 10 20 never becomes 1020, and a term that has the gaps in it is left
  // alone.
  lexicon = @judge.lexicon
  if is_digits(reading) or lexicon.is_term(read_right(change, @open)) { return false }

  terms = find_pieces(reading, lexicon)
    .filter(term => joins.any(join => term.start < join.start < term.end))

  for term in terms {
    parts_number = (term.start == 0 and is_inside_piece(@judge.pieces, change.start))
      or (term.end == reading.size and is_inside_piece(@judge.pieces, change.end))
    if parts_number and not @may_part_number(reading[term.start..term.end]) { return false }
  }

  @trials(change).all(((scan, offset)) => {
    pieces = find_pieces(scan, lexicon)
    var search = Search.new(scan, pieces, lexicon, @judge.listed, @judge.max_cost, breadth)
    terms.all(term => {
      start = offset + term.start + size_added(strays.filter(each => each.end <= term.start))
      end = offset + term.end + size_added(strays.filter(each => each.start < term.end))
      parts_number = is_inside_piece(pieces, start) or is_inside_piece(pieces, end)
      text = reading[term.start..term.end]
      (not parts_number or @may_part_number(text)) and search.can_read(start, end, text)
    })
  })
}

// Whether a term that closes a gap may also stop at a loose comma. The 34,50 of REF-12 34,50 may be
// an amount, so where the gap is a space, only a date may.
fn Rivals.may_part_number(self, term: Str) -> Bool {
  @open != :spaces or @judge.patterns.is_date(term)
}

// Returns the text around the change with its characters right, and where the change starts in it.
// Outside the change they come from each best reading that closes no gap, which may make a figure
// of part of it, as in REF-12 30.5O. Text that's the same as the scan needs no trial.
fn Rivals.trials(edit self, change: Change) -> List<(Text, Int)> {
  scan = @judge.scan
  (start, end) = @contested(change)
  (previous, next) = @judge.with_neighbors(start, end)
  (from, to) = up_to_spaces(scan, previous, next)

  is_alone = (start, end) == (change.start, change.end)
  plans: List<List<Edit>> = if is_alone { [[]] } else { @best_edits(start, end) }
  trials = plans.map(edits => {
    earlier = edits.filter(step => step.at < change.start and step.end() <= change.start)
    later = edits.filter(step => step.at >= change.end and step.end() > change.end)
    before = Change.of(scan, from, change.start, earlier).reading
    after = Change.of(scan, change.end, to, later).reading
    ("{before}{read_right(change, @open)}{after}", before.size)
  })

  trials.filter(trial => trial.0 != scan[from..to])
}

// Returns the change's span, widened to take in each rival that overlaps it and closes no gap, as
// the date in REF-lO O1 Jan 2O24 does, and then as far as a space on each side.
fn Rivals.contested(edit self, change: Change) -> (Size, Size) {
  if @spans is none { @spans = @find_spans() }
  spans = @spans else panic("they were just found")
  earlier = spans[..spans.partition_point(span => span.0 <= change.end)]
  overlapping = earlier[earlier.partition_point(span => span.1 < change.start)..]
  start = min(overlapping.first()?.0 else change.start, change.start)
  end = max(overlapping.last()?.1 else change.end, change.end)
  up_to_spaces(@judge.scan, start, end)
}

// Returns the start of each rival, and the furthest end among those up to it.
fn Rivals.find_spans(self) -> List<(Size, Size)> {
  var search = @judge.search(), spans = List<(Size, Size)>()
  for candidate in @candidates {
    Change { start, end, .. } = candidate.change
    if @is_rival(edit search, candidate) { spans.push((start, max(spans.last()?.1 else 0, end))) }
  }

  spans
}

fn Rivals.best_edits(edit self, start: Size, end: Size) -> List<List<Edit>> {
  if @best.get((start, end)) is some(plans) { return plans }
  plans = @find_best_edits(start, end)
  @best[(start, end)] = plans
  plans
}

// Returns the edits of each best way to read bytes `start..end` that closes no gap.
fn Rivals.find_best_edits(self, start: Size, end: Size) -> List<List<Edit>> {
  var search = @judge.search()
  stretch =
    @judge.candidates_in(start, end, breadth, each => @is_rival(edit search, each)) else return [[]]
  plans = stretch.best_plans(@judge.scan, breadth)
  plans
    .filter(plan => plan.cost == plans[0].cost)
    .map(plan => plan.changes.flat_map(change => change.edits))
}

// Whether the candidate closes none of the open gaps, and cuts no figure.
fn Rivals.is_rival(self, edit search: Search, candidate: Candidate) -> Bool {
  joints = @judge.joints
  count_spaces(candidate.change.reading) >= count_spaces(candidate.change.seen)
    and search.has_way(
      candidate,
      way => (@drops_a_sign(way), joints.outline(way)),
      way => not @drops_a_sign(way) and not joints.are_cut_by(way, @judge.lexicon),
    )
}

fn Rivals.drops_a_sign(self, change: Change) -> Bool {
  strays_in(change, @open).any(stray => stray.is_sign)
}

// It takes all of 1.17.7 to see that 1.17 isn't an amount there.
fn up_to_spaces(scan: Str, start: Size, end: Size) -> (Size, Size) {
  var before = scan[..start], from = start
  while before.next_back() is some(c) and not c.is_space() { from = before.size }
  (from, end + unicode.split_prefix_where(scan[end..], c => not c.is_space()).0.size)
}

// A space or a dropped sign of the scan, with any other signs that its confusion takes along. The
// reading has bytes `start..end` in its place.
data Stray { start: Int, end: Int, seen: Text, is_sign: Bool = false }

// A sign is a gap only inside a figure.
fn strays_in(change: Change, open: Open) -> List<Stray> {
  var strays = List<Stray>()
  change.each_part(part => {
    if part.is_kept() { return }
    with_signs = if open == :spaces { [] } else { stray_signs(part) }
    is_gap = with_signs.any(stray => stray.is_sign and stray.is_in_figure(change.reading))
    strays.append(if is_gap { with_signs } else { stray_spaces(part) })
  })

  strays
}

fn stray_spaces(part: Part) -> List<Stray> {
  Part { seen, meant, offset } = part
  if not has_space(seen) { return [] }

  is_bare = seen.chars.all(c => c.is_space()) or not (has_word_char(seen) or has_word_char(meant))
  if is_bare and not has_space(meant) {
    return [Stray { start: offset, end: offset + meant.size, seen }]
  }

  // Characters are matched in order, which can't place a space that's kept if their number differs.
  if count_spaces(seen) == count_spaces(meant) and seen.char_count() != meant.char_count() {
    return []
  }

  strays_among(pairs_in_order(seen, meant), offset, c => c.is_space())
}

// Returns the signs that the confusion drops, in order with the spaces that it drops beside them.
fn stray_signs(part: Part) -> List<Stray> {
  Part { seen, meant, offset } = part
  if count_where(seen, is_sign) <= count_where(meant, is_sign) { return [] }
  if not has_word_char(seen) and not has_word_char(meant) {
    return [Stray { start: offset, end: offset + meant.size, seen, is_sign: true }]
  }

  // Signs can be the parts of one character, as in () for 0, but a point or a comma isn't taken so.
  are_parts = count_where(meant, is_word_char) > count_where(seen, is_word_char)

  strays_among(pairs_by_likeness(seen, meant), offset, c => {
    c.is_space() or c is '.' | ',' or (is_sign(c) and not are_parts)
  })
}

fn strays_among(pairs: [Pair], offset: Int, is_stray: fn(Char) -> Bool) -> List<Stray> {
  var strays = List<Stray>(), at = offset
  for pair in pairs {
    if pair.meant is some(c) {
      at += c.utf8_size()
    } else if pair.seen is some(c) and is_stray(c) {
      strays.push(Stray { start: at, end: at, seen: "{c}", is_sign: is_sign(c) })
    }
  }

  strays
}

// Whether it stood between two digits that now have nothing but digits, points or commas between.
fn Stray.is_in_figure(self, reading: Str) -> Bool {
  var before = reading[..@start].trim_end_chars(points)
  var after = reading[@end..].trim_start_chars(points)
  before.next_back() is some(last)
    and after.next_char() is some(next)
    and is_digits("{last}{reading[@start..@end].trim_chars(points)}{next}")
}

const points = ascii_set(".,")

// Returns each offset in the confusion's `meant` at which it closes a space.
pub fn closed_spaces(confusion: Confusion) -> List<Int> {
  stray_spaces(Part { seen: confusion.seen, meant: confusion.meant, offset: 0 })
    .map(stray => stray.start)
}

// For a reading that isn't finished: whether it ends in a digit, points and commas aside, and if so
// whether a space has been closed since.
pub type Figure = outside | inside | after_space

// Returns the figure after `text`, in which a space was closed at each offset of `closed`, or none
// if that joins two digits.
pub fn Figure.plus(self, text: Str, closed: [Int]) -> Figure? {
  var now = self
  for (offset, c) in unicode.char_indices(text) {
    if now == :inside and closed.has(offset) { now = :after_space }
    if unicode.is_digit(c) {
      if now == :after_space { return none }
      now = :inside
    } else if not points.has(text[offset]) {
      now = :outside
    }
  }

  if now == :inside and closed.has(text.size) { :after_space } else { now }
}

// Returns what the change saw, with its characters read right and its stray gaps still in.
pub fn read_right(change: Change, open: Open) -> Text {
  var text = "", at = 0
  for stray in strays_in(change, open) {
    text.add("{change.reading[at..stray.start]}{stray.seen}")
    at = stray.end
  }

  text + change.reading[at..]
}

fn size_added(strays: [Stray]) -> Int {
  strays.sum(stray => stray.seen.size - (stray.end - stray.start))
}
