// What every step of correcting a scan needs to know.

import ./confusions { ConfusionIndex }
import ./lexicon { Lexicon }
import ./limits { Allowance }
import ./matches { Patterns }
import ./pieces { Piece }
import ./ranges { Range }

// `pieces` are the scan's. The caller's margin and max_readings aren't here, since they mustn't
// affect what's changed.
pub data Context {
  scan: Str,
  pieces: [Piece],
  lexicon: read Lexicon,
  patterns: read Patterns,
  index: read ConfusionIndex,
  max_cost: Allowance,
}

// Widens the range to take in the next piece on each side, or else the scan's edge. Text that's
// tried in its place may form a term or an amount with that, as in REF-12 30.00.
pub fn Context.with_neighbors(self, range: Range) -> Range {
  previous = @pieces.get(@pieces.partition_point(piece => piece.end < range.start) - 1)
  next = @pieces.get(@pieces.partition_point(piece => piece.start < range.end))
  Range { start: previous?.start else 0, end: next?.end else @scan.size }
}
