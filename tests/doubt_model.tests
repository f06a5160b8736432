// A slow, plain list of doubts for the model's world, written from README.md and NOTES.md. It's
// given the correction, which is compared with the model's by itself.

import scanfix { Confusion, Correction, Doubt, Limits, Reading, Reason }
import ./model { Alternative, is_word_byte, pieces_of }

type Range = (Int, Int)

fn overlaps(a: Range, b: Range) -> Bool { a.0 < b.1 and b.0 < a.1 }
fn is_within(inner: Range, outer: Range) -> Bool { outer.0 <= inner.0 and inner.1 <= outer.1 }

// Every part of the text that fits, and that no letter or digit touches.
fn ranges_where(text: Str, fits: fn(Str) -> Bool) -> List<Range> {
  var ranges = List<Range>()
  for start in 0..text.size {
    for end in start + 1..=text.size {
      is_apart = not is_word_byte(text, start - 1) and not is_word_byte(text, end)
      if is_apart and fits(text[start..end]) { ranges.push((start, end)) }
    }
  }

  ranges
}

data Page { scan: Str, correction: read Correction }

// Where an offset of the scan ends up, if it isn't inside a change.
fn Page.moved(self, at: Int) -> Int {
  before = @correction.changes.filter(change => change.end <= at)
  at + before.sum(change => change.reading.size - change.seen.size)
}

fn Page.is_inside_change(self, at: Int) -> Bool {
  @correction.changes.any(change => change.start < at < change.end)
}

// The smallest range of the scan that cuts no change, and gives all of this corrected text.
fn Page.source(self, range: Range) -> Range {
  cuts = List.filled_by(@scan.size + 1, at => at).filter(at => not @is_inside_change(at))
  start = cuts.last_where(at => @moved(at) <= range.0) else panic("the scan's start is a cut")
  (start, cuts.first_where(at => @moved(at) >= range.1) else panic("so is its end"))
}

// What a range of the scan is once corrected.
fn Page.once_corrected(self, range: Range) -> Range {
  var (start, end) = range
  for step in @correction.changes.flat_map(change => change.edits) {
    (from, to) = (step.at, step.at + step.confusion.seen.size)
    growth = step.confusion.meant.size - (to - from)
    if to <= range.0 { start += growth } else if from < range.0 { start -= range.0 - from }
    if from < range.1 { end += growth + max(to - range.1, 0) }
  }

  (start, end)
}

fn Page.is_lone_broken_run(self, range: Range) -> Bool {
  pieces = pieces_of(@scan).map(piece => ((piece.start, piece.end), piece.is_known))
  [(run, false)] = pieces.filter(piece => overlaps(piece.0, range)) else return false
  @scan[run.0..run.1].bytes.all(byte => byte.is_letter()) and @correction.changes.all(change => {
    changed = (change.start, change.end)
    not overlaps(run, changed) or pieces.count(piece => overlaps(piece.0, changed)) == 1
  })
}

fn Page.is_near_miss(self, way: Alternative, matches: [Range]) -> Bool {
  range = (way.start, way.end)
  not matches.any(found => is_within(@once_corrected(range), found))
    and (not way.text.bytes.all(byte => byte.is_digit()) or @is_lone_broken_run(range))
}

fn Page.flags(self, near_misses: [Alternative]) -> List<(Range, Reason)> {
  Correction { text, changes, close_calls } = @correction
  var flags = close_calls.map(call => ((Int(call.start), Int(call.end)), Reason.close_call))
  for piece in pieces_of(text) {
    if not piece.is_known { flags.push((@source((piece.start, piece.end)), :broken)) }
  }

  for change in changes {
    if not model.is_term(change.reading) { flags.push(((change.start, change.end), :split)) }
  }

  real = ranges_where(text, model.is_date)
  for form in ranges_where(text, model.has_date_form) {
    if not real.any(date => is_within(form, date)) { flags.push((@source(form), :impossible_date)) }
  }

  flags + near_misses.map(way => ((way.start, way.end), Reason.near_miss))
}

fn Page.changes(self) -> List<Alternative> {
  @correction.changes.map(each => Alternative {
    start: each.start,
    end: each.end,
    text: each.reading,
    cost: each.cost,
  })
}

// The doubt's text with one way to read a part of it, and with the changes that don't overlap that.
fn Page.suggestion(self, doubt: Range, way: Alternative) -> Reading {
  kept = @changes()
    .filter(change => is_within((change.start, change.end), doubt))
    .filter(change => not overlaps((change.start, change.end), (way.start, way.end)))
  var text = copy @scan[doubt.0..doubt.1]
  for part in (kept + [way]).sorted_by(part => -part.start) {
    text = "{text[..part.start - doubt.0]}{part.text}{text[part.end - doubt.0..]}"
  }

  Reading { text, cost: way.cost + kept.sum(change => change.cost) }
}

pub fn doubts_of(
  scan: Str,
  correction: Correction,
  confusions: [Confusion],
  limits: Limits,
) -> List<Doubt> {
  page = Page { scan, correction }
  matches = ranges_where(correction.text, model.fits_pattern)
  near_misses = model.unprotected_matches(scan, confusions, limits, page.changes())
    .filter(way => page.is_near_miss(way, matches))
  flags = page.flags(near_misses)
  ways = near_misses + correction.close_calls.flat_map(call => call.readings.map(reading => {
    Alternative { start: call.start, end: call.end, text: reading.text, cost: reading.cost }
  }))

  // The scan is cut wherever that cuts no flag and no change. Each part with a flag is a doubt.
  var doubts = List<Doubt>(), next = 0
  for end in 1..=scan.size {
    if page.is_inside_change(end) or flags.any(flag => flag.0.0 < end < flag.0.1) { continue }
    start = replace(edit next, end)
    inside = flags.filter(flag => is_within(flag.0, (start, end)))
    if inside.is_empty() { continue }

    corrected = correction.text[page.moved(start)..page.moved(end)]
    offered = ways
      .filter(way => is_within((way.start, way.end), (start, end)))
      .map(way => page.suggestion((start, end), way))

    var suggestions = List<Reading>()
    for reading in offered.sorted_by(each => (each.cost, each.text[..])) {
      is_new = reading.text != corrected and suggestions.all(each => each.text != reading.text)
      if is_new and suggestions.size < limits.max_readings { suggestions.push(reading) }
    }

    doubts.push(Doubt {
      start,
      end,
      seen: scan[start..end],
      line: 1,
      is_touched: [start - 1, end].any(at => {
        scan.get(at) is some(byte) and (byte.is_letter() or byte.is_digit())
      }),
      corrected_start: page.moved(start),
      corrected_end: page.moved(end),
      corrected,
      reasons: Reason.all.filter(reason => inside.any(flag => flag.1 == reason)),
      suggestions,
    })
  }

  doubts
}
