// Lists the parts of a correction that a proofreader should look at.

import ./corrections { Correction }
import ./lexicon { Lexicon }
import ./mappings { Mapping, Range }
import ./pieces { find_pieces }

pub type Reason = close_call | broken

pub data Doubt {
  // `seen` is bytes `start..end` of the scan, and begins on this line, counted from 1.
  start: Size,
  end: Size,
  seen: Text,
  line: Int,

  // `corrected` is bytes `corrected_start..corrected_end` of the corrected text.
  corrected_start: Size,
  corrected_end: Size,
  corrected: Text,

  // One or more, in the order that Reason has them.
  reasons: List<Reason>,
}

// One reason to doubt a part of the scan.
data Flag { range: Range, reason: Reason }

// A scan and its correction, with the mappings between their offsets.
data Texts { scan: Str, correction: read Correction, forward: Mapping, back: Mapping }

// Returns the doubts in the order of the scan.
pub fn find_doubts(scan: Str, correction: Correction, lexicon: Lexicon) -> List<Doubt> {
  forward = Mapping.new(correction.changes.map(change => {
    (Range { start: change.start, end: change.end }, change.reading.size)
  }))

  texts = Texts { scan, correction, back: forward.inverse(), forward }

  var doubts = List<Doubt>(), line = 1
  for group in texts.grouped(texts.flags(lexicon)) {
    Range { start, end } = texts.back.image(group.range)
    line += scan[(doubts.last()?.start else 0)..start].count("\n")
    doubts.push(Doubt {
      start,
      end,
      seen: scan[start..end],
      line,
      corrected_start: group.range.start,
      corrected_end: group.range.end,
      corrected: correction.text[group.range.start..group.range.end],
      reasons: Reason.all.filter(reason => group.flags.any(flag => flag.reason == reason)),
    })
  }

  doubts
}

fn Texts.flags(self, lexicon: Lexicon) -> List<Flag> {
  var flags = List<Flag>()
  for call in @correction.close_calls {
    flags.push(Flag { range: Range { start: call.start, end: call.end }, reason: :close_call })
  }

  for piece in find_pieces(@correction.text, lexicon) {
    if not piece.is_broken() { continue }
    range = @back.image(Range { start: piece.start, end: piece.end })
    flags.push(Flag { range, reason: :broken })
  }

  flags
}

// The flags of one doubt, which is this range of the corrected text.
data Group { range: Range, flags: List<Flag> }

// Each flag takes in the changes that it overlaps, and then those that overlap make one group.
fn Texts.grouped(self, take flags: List<Flag>) -> List<Group> {
  flags.sort_by(flag => flag.range.start)

  var groups = List<Group>()
  for flag in take flags {
    range = @forward.image(flag.range)
    if edit groups.last() is some(last) and range.start < last.range.end {
      last.range.end = max(last.range.end, range.end)
      last.flags.push(flag)
    } else {
      groups.push(Group { range, flags: [flag] })
    }
  }

  groups
}
