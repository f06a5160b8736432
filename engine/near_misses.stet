// Finds the dates and codes that a correction passed over, though the confusions could make them.

import ./changes { Change }
import ./characters { is_digits }
import ./codes { Code, CodeSearch }
import ./contexts { Context }
import ./corrections { Correction }
import ./cut_figures { Joints }
import ./limits { ReadingCount }
import ./mappings { Mapping, Range }
import ./matches { Matches }
import ./pieces { Piece }
import ./spans { Span }

pub fn find_near_misses(
  context: Context,
  correction: Correction,
  max_readings: ReadingCount,
) -> List<Code> {
  Context { scan, pieces, patterns, .. } = context
  matches = Matches.find(correction.text, patterns.all)

  // This goes by edits, since a part of a change may lie within a match that the rest doesn't.
  corrected = Mapping.new(correction.changes.flat_map(change => change.edits.map(step => {
    (Range { start: step.at, end: step.end() }, step.confusion.meant.size)
  })))

  var joints = Joints.new(context)
  for change in correction.changes { joints.add_mended(change) }

  var search = CodeSearch.new(context, max_readings), found = List<Code>()
  for start in 0..scan.size {
    span = Span.starting_at(scan, pieces, start) else continue
    codes =
      search.codes_from(span).filter(code => not matches.has_around(corrected.image(code.range)))
    for code in keep_figures_whole(codes, edit search, span, joints) {
      if is_digits(code.reading.text) and is_joined(start, pieces, correction.changes) { continue }
      found.push(code)
    }
  }

  found
}

// Returns the readings of the codes' ranges that cut no figure. A range that has joints is searched
// again, since the readings that cut one may have crowded others out.
fn keep_figures_whole(
  codes: [Code],
  edit search: CodeSearch,
  span: Span,
  joints: Joints,
) -> List<Code> {
  var kept = List<Code>(), ends_by_joints = Map<List<Char>, Set<Size>>()
  for code in codes {
    signs = joints.around(code.range.start, code.range.end)
    if signs.is_empty() {
      kept.push(code)
    } else {
      ends_by_joints.get_or_insert(signs, Set()).add(code.range.end)
    }
  }

  for signs, ends in ends_by_joints {
    kept.append(search.codes_from(span, signs).filter(code => ends.has(code.range.end)))
  }

  kept
}

// Whether the first piece from `start` on was corrected together with another.
fn is_joined(start: Size, pieces: [Piece], changes: [Change]) -> Bool {
  at = pieces.partition_point(piece => piece.start < start)
  next = changes.partition_point(change => change.end <= pieces[at].start)
  change = changes.get(next) else return false
  nearby = pieces[max(at - 1, 0)..min(at + 2, pieces.size)]
  covered = nearby.filter(piece => change.start <= piece.start and piece.end <= change.end)
  covered.size > 1 and covered.has(pieces[at])
}
