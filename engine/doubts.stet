// Lists the parts of a correction that a proofreader should look at.

import ./corrections { Correction, Reading }
import ./lexicon { Lexicon }
import ./limits { ReadingCount }
import ./mappings { Mapping }
import ./matches { Patterns }
import ./near_miss_search { NearMiss }
import ./pieces { find_pieces, is_touched }
import ./ranges { Range }
import ./rules
import ./suggestions { Offer }

pub type Reason = close_call | broken | split | impossible_date | near_miss

pub data Doubt {
  // `seen` is bytes `start..end` of the scan, and begins on this line, counted from 1.
  start: Size,
  end: Size,
  seen: Text,
  line: Int,

  // Whether a letter, a digit or an accent stands right before or after it in the scan.
  is_touched: Bool = false,

  // `corrected` is bytes `corrected_start..corrected_end` of the corrected text.
  corrected_start: Size,
  corrected_end: Size,
  corrected: Text,

  // One or more, in the order that Reason has them.
  reasons: List<Reason>,

  // Other texts for the whole doubt, with their costs from the scan, cheapest first.
  suggestions: List<Reading>,
}

// One reason to doubt a part of the scan, with any ways to read that part.
data Flag { range: Range, reason: Reason, readings: List<Reading> = [] }

// A scan and its correction, with the mappings between their offsets.
data MappedCorrection { scan: Str, correction: read Correction, forward: Mapping, back: Mapping }

// Returns the doubts in the order of the scan.
pub fn find_doubts(
  scan: Str,
  correction: Correction,
  near_misses: [NearMiss],
  lexicon: Lexicon,
  patterns: Patterns,
  max_suggestions: ReadingCount,
) -> List<Doubt> {
  claim every doubt in result { rules.tells_touch(scan, doubt) }

  forward = Mapping.new(correction.changes.map(change => (change.range(), change.reading.size)))

  mapped = MappedCorrection { scan, correction, back: forward.inverse(), forward }

  var doubts = List<Doubt>(), line = 1
  for group in mapped.grouped(mapped.flags(near_misses, lexicon, patterns)) {
    Range { start, end } = mapped.back.image(group.range)
    line += scan[(doubts.last()?.start else 0)..start].count("\n")
    corrected = correction.text[group.range.start..group.range.end]
    doubts.push(Doubt {
      start,
      end,
      seen: scan[start..end],
      line,
      is_touched: is_touched(scan, start, end),
      corrected_start: group.range.start,
      corrected_end: group.range.end,
      corrected,
      reasons: Reason.all.filter(reason => group.flags.any(flag => flag.reason == reason)),
      suggestions: suggestions.best_of(mapped.offers(group), corrected, max_suggestions),
    })
  }

  doubts
}

fn MappedCorrection.flags(
  self,
  near_misses: [NearMiss],
  lexicon: Lexicon,
  patterns: Patterns,
) -> List<Flag> {
  var flags = List<Flag>()
  for call in @correction.close_calls {
    range = Range { start: call.start, end: call.end }
    flags.push(Flag { range, reason: :close_call, readings: call.readings })
  }

  for piece in find_pieces(@correction.text, lexicon) {
    if not piece.is_broken() { continue }
    range = @back.image(Range { start: piece.start, end: piece.end })
    flags.push(Flag { range, reason: :broken })
  }

  // A reading has several terms only if a space was put inside a piece.
  for change in @correction.changes {
    if lexicon.is_term(change.reading) { continue }
    flags.push(Flag { range: change.range(), reason: :split })
  }

  for date in patterns.impossible_dates(@correction.text) {
    flags.push(Flag { range: @back.image(date), reason: :impossible_date })
  }

  for NearMiss { range, reading } in near_misses {
    flags.push(Flag { range, reason: :near_miss, readings: [reading] })
  }

  flags
}

// The flags of one doubt, which is this range of the corrected text.
data Group { range: Range, flags: List<Flag> }

// Each flag takes in the changes that it overlaps, and then those that overlap make one group.
fn MappedCorrection.grouped(self, take flags: List<Flag>) -> List<Group> {
  flags.sort_by(flag => flag.range.start)

  var groups = List<Group>()
  for flag in take flags {
    range = @forward.image(flag.range)
    if edit groups.last() is some(last) and range.start < last.range.end {
      last.range.end = max(last.range.end, range.end)
      last.flags.push(flag)
    } else {
      groups.push(Group { range, flags: [flag] })
    }
  }

  groups
}

// A reading takes the place of the changes that it overlaps, and the doubt's other changes stay.
fn MappedCorrection.offers(self, group: Group) -> List<Offer> {
  whole_cost = @cost_in(@back.image(group.range))
  group.flags.flat_map(flag => {
    replaced = @forward.image(flag.range)
    undone = @back.image(replaced)
    before = @scan[undone.start..flag.range.start]
    after = @scan[flag.range.end..undone.end]
    other_costs = whole_cost - @cost_in(undone)
    flag.readings.map(reading => Offer {
      start: replaced.start - group.range.start,
      end: replaced.end - group.range.start,
      text: "{before}{reading.text}{after}",
      cost: other_costs + reading.cost,
    })
  })
}

// The cost of the changes that overlap this part of the scan.
fn MappedCorrection.cost_in(self, range: Range) -> Int {
  (first, last) = @forward.overlapping(range)
  @correction.changes[first..last].sum(change => change.cost)
}
