// Drops the readings that run two figures together only because something was misread.
//
// A broken piece lets a change take in its neighbor, so the search offers $1520 for $15 2O. That's
// believable only if $15 20 could be read so too, and the search itself is asked whether it could.

import unicode
import ./changes { Change, Edit }
import ./confusions { Confusion }
import ./halves { has_space }
import ./limits { ReadingCount }
import ./pieces { find_pieces, is_digits, is_word_char }
import ./search { Candidate }
import ./stretches { Stretch }
import ./wholes { Judge, breadth }

// A span's readings are tried, cheapest first, until this many are refused. With a lost digit and a
// pattern such as `$#+`, there may be no end to them.
const max_refused = 100

// `spans` has the start of each candidate of a stretch that closes no space, and the furthest end
// among those up to it.
data Rivals { judge: Judge, spans: List<(Size, Size)> }

// The stretch has to come from a search for `max_readings`. It keeps its start and its end.
pub fn drop_false_joins(judge: Judge, edit stretch: Stretch, max_readings: ReadingCount) {
  if not stretch.candidates.any(candidate => has_space(candidate.change.seen)) { return }

  var spans = List<(Size, Size)>(), kept = List<Candidate>()
  for Candidate { change, .. } in stretch.candidates {
    if keeps_spaces(change) {
      spans.push((change.start, max(spans.last()?.1 else 0, change.end)))
    }
  }

  rivals = Rivals { judge, spans }
  for same_start in stretch.candidates.chunks_by(candidate => candidate.change.start) {
    (believable, refused) = rivals.sift(same_start)

    // The search stopped at `max_readings`, so those that were refused may have crowded others out.
    // A plain number crowds out only other plain numbers, which would be refused too.
    is_crowded = refused.any((end, _) => {
      same_start.count(each => each.change.end == end and not is_digits(each.change.reading))
        >= max_readings
    })

    if is_crowded {
      var wider = judge.search(max_readings.saturating_add(max_refused))
      more = wider.candidates_from(same_start[0].change.start)
      kept.append(rivals.sift(more.filter(candidate => candidate.change.end <= stretch.end)).0)
    } else {
      kept.append(believable)
    }
  }

  stretch.set_candidates(kept)
}

// Returns the believable candidates, and how many were refused at each end. They all have the same
// start, and come cheapest first.
fn Rivals.sift(self, candidates: [Candidate]) -> (List<Candidate>, Map<Size, Int>) {
  var search = @judge.search(), believable = List<Candidate>(), refused = Map<Size, Int>()
  for candidate in candidates {
    if refused.get(candidate.change.end) == max_refused { continue }
    if search.has_way(candidate, read_right, way => @may_close_spaces(way)) {
      believable.push(candidate)
    } else {
      refused.increment(candidate.change.end)
    }
  }

  (believable, refused)
}

// Whether each term in which the change runs figures together could be read from the same text with
// its characters right.
fn Rivals.may_close_spaces(self, change: Change) -> Bool {
  reading = change.reading
  strays = strays_in(change)
  joins = strays.filter(stray => stray.is_in_figure(reading))
  if joins.is_empty() { return true }

  // With nothing misread, 10 20 never becomes 1020.
  if is_digits(reading) { return false }

  lexicon = @judge.lexicon
  @trials(change).all(((scan, offset)) => {
    pieces = find_pieces(scan, lexicon)
    var search = Judge { ..@judge, scan, pieces }.search()
    find_pieces(reading, lexicon).all(term => {
      if not joins.any(join => term.start < join.start < term.end) { return true }
      start = offset + term.start + size_added(strays.filter(each => each.end <= term.start))
      end = offset + term.end + size_added(strays.filter(each => each.start < term.end))
      search.can_read(start, end, reading[term.start..term.end])
    })
  })
}

// Returns the text around the change with its characters right, and where the change starts in it.
// Outside the change they come from each best reading that closes no space, which may make a figure
// of part of it, as in REF-12 30.5O. Text that's the same as the scan needs no trial.
fn Rivals.trials(self, change: Change) -> List<(Text, Int)> {
  scan = @judge.scan
  (start, end) = @contested(change)
  (previous, next) = @judge.with_neighbors(start, end)
  (from, to) = up_to_spaces(scan, previous, next)

  is_alone = (start, end) == (change.start, change.end)
  plans: List<List<Edit>> = if is_alone { [[]] } else { @best_edits(start, end) }
  trials = plans.map(edits => {
    earlier = edits.filter(step => step.at < change.start and step.end() <= change.start)
    later = edits.filter(step => step.at >= change.end and step.end() > change.end)
    before = Change.of(scan, from, change.start, earlier).reading
    after = Change.of(scan, change.end, to, later).reading
    ("{before}{read_right(change)}{after}", before.size)
  })

  trials.filter(trial => trial.0 != scan[from..to])
}

// Returns the change's span, widened to take in each rival that overlaps it and closes no space, as
// the date in REF-lO O1 Jan 2O24 does, and then as far as a space on each side.
fn Rivals.contested(self, change: Change) -> (Size, Size) {
  earlier = @spans[..@spans.partition_point(span => span.0 <= change.end)]
  overlapping = earlier[earlier.partition_point(span => span.1 < change.start)..]
  start = min(overlapping.first()?.0 else change.start, change.start)
  end = max(overlapping.last()?.1 else change.end, change.end)
  up_to_spaces(@judge.scan, start, end)
}

// Returns the edits of each best way to read bytes `start..end` that closes no space.
fn Rivals.best_edits(self, start: Size, end: Size) -> List<List<Edit>> {
  stretch = @judge.candidates_in(start, end, breadth, keeps_spaces) else return [[]]
  plans = stretch.best_plans(@judge.scan, breadth)
  plans
    .filter(plan => plan.cost == plans[0].cost)
    .map(plan => plan.changes.flat_map(change => change.edits))
}

fn keeps_spaces(change: Change) -> Bool {
  count_spaces(change.reading) >= count_spaces(change.seen)
}

// It takes all of 1.17.7 to see that 1.17 isn't an amount there.
fn up_to_spaces(scan: Str, start: Size, end: Size) -> (Size, Size) {
  var before = scan[..start], from = start
  while before.next_back() is some(c) and not c.is_space() { from = before.size }
  (from, end + unicode.split_prefix_where(scan[end..], c => not c.is_space()).0.size)
}

// A space of the scan, with any signs that its confusion takes along. The reading has bytes
// `start..end` in its place.
data Stray { start: Int, end: Int, seen: Text }

fn strays_in(change: Change) -> List<Stray> {
  var strays = List<Stray>(), shift = -change.start
  for step in change.edits {
    strays.append(strays_of(step.confusion, step.at + shift))
    shift += step.confusion.meant.size - step.confusion.seen.size
  }

  strays
}

// The confusion's `meant` is at `offset` in the reading.
fn strays_of(confusion: Confusion, offset: Int) -> List<Stray> {
  Confusion { seen, meant, .. } = confusion
  if not has_space(seen) { return [] }

  is_bare = seen.chars.all(c => c.is_space()) or not "{seen}{meant}".chars.any(c => is_word_char(c))
  if is_bare and not has_space(meant) {
    return [Stray { start: offset, end: offset + meant.size, seen }]
  }

  // Characters are matched in order, which can't place a space that's kept if their number differs.
  if count_spaces(seen) == count_spaces(meant) and seen.char_count() != meant.char_count() {
    return []
  }

  var strays = List<Stray>(), at = 0
  for c in seen.chars {
    if meant.bytes.decode_char(at) is some((next, size)) and next.is_space() == c.is_space() {
      at += size
    } else if c.is_space() {
      strays.push(Stray { start: offset + at, end: offset + at, seen: "{c}" })
    }
  }

  strays
}

fn count_spaces(text: Str) -> Int { text.char_list().count(c => c.is_space()) }

// Whether it stood between two digits that now have nothing but digits, points or commas between.
fn Stray.is_in_figure(self, reading: Str) -> Bool {
  var before = reading[..@start].trim_end_chars(points)
  var after = reading[@end..].trim_start_chars(points)
  before.next_back() is some(last)
    and after.next_char() is some(next)
    and is_digits("{last}{reading[@start..@end].trim_chars(points)}{next}")
}

const points = ascii_set(".,")

// Returns each offset in the confusion's `meant` at which it closes a space.
pub fn closed_spaces(confusion: Confusion) -> List<Int> {
  strays_of(confusion, 0).map(stray => stray.start)
}

// For a reading that isn't finished: whether it ends in a digit, points and commas aside, and if so
// whether a space has been closed since.
pub type Figure = outside | inside | after_space

// Returns the figure after `text`, in which a space was closed at each offset of `closed`, or none
// if that joins two digits.
pub fn Figure.plus(self, text: Str, closed: [Int]) -> Figure? {
  var now = self
  for (offset, c) in unicode.char_indices(text) {
    if now == :inside and closed.has(offset) { now = :after_space }
    if unicode.is_digit(c) {
      if now == :after_space { return none }
      now = :inside
    } else if not points.has(text[offset]) {
      now = :outside
    }
  }

  if now == :inside and closed.has(text.size) { :after_space } else { now }
}

// Returns what the change saw, with its characters read right and its stray spaces still in.
fn read_right(change: Change) -> Text {
  var text = "", at = 0
  for stray in strays_in(change) {
    text.add("{change.reading[at..stray.start]}{stray.seen}")
    at = stray.end
  }

  text + change.reading[at..]
}

fn size_added(strays: [Stray]) -> Int {
  strays.sum(stray => stray.seen.size - (stray.end - stray.start))
}
