// Finds the dates and codes that a correction passed over, though the confusions could make them.

import ./changes { Change }
import ./characters { is_digits }
import ./contexts { Context }
import ./corrections { Correction }
import ./cut_figures { Joints }
import ./limits { ReadingCount }
import ./mappings { Mapping }
import ./matches { Matches }
import ./near_miss_search { NearMiss, NearMissSearch }
import ./pieces { Piece }
import ./ranges { Range }
import ./scopes { Scope }

pub fn find_near_misses(
  context: Context,
  correction: Correction,
  max_readings: ReadingCount,
) -> List<NearMiss> {
  Context { scan, pieces, patterns, .. } = context
  matches = Matches.find(correction.text, patterns.all)

  // This goes by edits, since a part of a change may lie within a match that the rest doesn't.
  corrected = Mapping.new(correction.changes.flat_map(change => change.edits.map(step => {
    (Range { start: step.at, end: step.end() }, step.confusion.meant.size)
  })))

  var joints = Joints.new(context)
  for change in correction.changes { joints.add_mended(change) }

  var search = NearMissSearch.new(context, max_readings), found = List<NearMiss>()
  for start in 0..scan.size {
    scope = Scope.starting_at(scan, pieces, start) else continue
    misses =
      search.misses_from(scope).filter(miss => not matches.has_around(corrected.image(miss.range)))
    for miss in keep_figures_whole(misses, edit search, scope, joints) {
      if is_digits(miss.reading.text) and is_joined(start, pieces, correction.changes) { continue }
      found.push(miss)
    }
  }

  found
}

// Returns the readings of the near misses' ranges that cut no figure. A range that has joints is
// searched again, since the readings that cut one may have crowded others out.
fn keep_figures_whole(
  misses: [NearMiss],
  edit search: NearMissSearch,
  scope: Scope,
  joints: Joints,
) -> List<NearMiss> {
  var kept = List<NearMiss>(), ends_by_joints = Map<List<Char>, Set<Size>>()
  for miss in misses {
    signs = joints.around(miss.range)
    if signs.is_empty() {
      kept.push(miss)
    } else {
      ends_by_joints.get_or_insert(signs, Set()).add(miss.range.end)
    }
  }

  for signs, ends in ends_by_joints {
    kept.append(search.misses_from(scope, signs).filter(miss => ends.has(miss.range.end)))
  }

  kept
}

// Whether the first piece from `start` on was corrected together with another.
fn is_joined(start: Size, pieces: [Piece], changes: [Change]) -> Bool {
  at = pieces.partition_point(piece => piece.start < start)
  next = changes.partition_point(change => change.end <= pieces[at].start)
  change = changes.get(next) else return false
  nearby = pieces[max(at - 1, 0)..min(at + 2, pieces.size)]
  covered = nearby.filter(piece => change.start <= piece.start and piece.end <= change.end)
  covered.size > 1 and covered.has(pieces[at])
}
