// Finds the dates and codes that a correction passed over, though the confusions could make them.

import ./changes { Change }
import ./codes { Code, CodeSearch }
import ./confusions { Table }
import ./corrections { Correction }
import ./lexicon { Lexicon }
import ./limits { Limits }
import ./mappings { Mapping, Range }
import ./matches { Matches }
import ./pieces { Piece, is_digits }
import ./spans { Span }

// `pieces` are the scan's, and `patterns` has no words.
pub fn find_near_misses(
  scan: Str,
  pieces: [Piece],
  correction: Correction,
  patterns: Lexicon,
  listed: Table,
  limits: Limits,
) -> List<Code> {
  matches = Matches.find(correction.text, patterns)

  // This goes by edits, since a part of a change may lie within a match that the rest doesn't.
  corrected = Mapping.new(correction.changes.flat_map(change => change.edits.map(step => {
    (Range { start: step.at, end: step.end() }, step.confusion.meant.size)
  })))

  var search = CodeSearch.new(scan, patterns, listed, limits), found = List<Code>()
  for start in 0..scan.size {
    span = Span.starting_at(scan, pieces, start) else continue
    for code in search.codes_from(span) {
      if matches.has_around(corrected.image(code.range)) { continue }
      if is_digits(code.reading.text) and is_joined(start, pieces, correction.changes) { continue }
      found.push(code)
    }
  }

  found
}

// Whether the first piece from `start` on was corrected together with another.
fn is_joined(start: Size, pieces: [Piece], changes: [Change]) -> Bool {
  at = pieces.partition_point(piece => piece.start < start)
  next = changes.partition_point(change => change.end <= pieces[at].start)
  change = changes.get(next) else return false
  nearby = pieces[max(at - 1, 0)..min(at + 2, pieces.size)]
  covered = nearby.filter(piece => change.start <= piece.start and piece.end <= change.end)
  covered.size > 1 and covered.has(pieces[at])
}
