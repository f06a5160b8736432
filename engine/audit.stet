// Checks a finished correction or review against the rules that must always hold. It looks only at
// the answer, and repeats some of the search's work on purpose, so that one slip can't fool both.

import unicode
import ./changes { Change }
import ./characters { is_word_char }
import ./confusions { Confusion }
import ./corrections { CloseCall, Correction }
import ./digits { lines_up, swaps_digits }
import ./doubts { Doubt }
import ./lexicon { Lexicon }
import ./pieces { Piece, are_apart, find_pieces }
import ./rules

// Whether the changes are in order, and account for every difference between the scan and the text.
pub fn is_explained(scan: Str, correction: Correction) -> Bool {
  claim if result {
    rules.explains(scan.bytes, correction.changes, correction.text.bytes)
  }

  var rest = correction.text[..], at = 0
  for index, change in correction.changes {
    invariant at == if index == 0 { 0 } else { correction.changes[index - 1].end }

    invariant correction.text.bytes
      == rules.with_changes(scan.bytes, correction.changes[..index], at) + rest.bytes

    kept = scan.slice(at, change.start) else return false
    if scan.slice(change.start, change.end) != change.seen { return false }
    rest = rest.strip_prefix(kept)?.strip_prefix(change.reading) else return false
    at = change.end
  }

  rest == scan[at..]
}

// Whether the edits are listed confusions, and account for every difference that the change makes.
pub fn is_made_of(change: Change, listed: Set<Confusion>) -> Bool {
  claim if result {
    rules.is_its_edits(change) and every step in change.edits { listed.has(step.confusion) }
  }

  var seen = change.seen[..], reading = change.reading[..]
  for index, step in change.edits {
    spec reached = change.start + change.seen.size - seen.size

    invariant seen.size <= change.seen.size
      and seen.bytes == change.seen.bytes[change.seen.size - seen.size..]
    invariant reached
      == if index == 0 { change.start } else { rules.end_of(change.edits[index - 1]) }
    invariant every at in 1..index { rules.end_of(change.edits[at - 1]) <= change.edits[at].at }
    invariant every made in change.edits[..index] {
      change.start <= made.at
        and rules.end_of(made) <= reached
        and made.confusion.seen.bytes == rules.seen_in(change, made.at, rules.end_of(made))
    }

    invariant change.reading.bytes
      == rules.with_edits(change, change.edits[..index], reached) + reading.bytes

    if not listed.has(step.confusion) { return false }
    done = change.seen.size - seen.size
    kept = seen.slice(0, step.at - change.start - done) else return false
    seen = seen[kept.size..].strip_prefix(step.confusion.seen) else return false
    reading = reading.strip_prefix(kept)?.strip_prefix(step.confusion.meant) else return false
  }

  seen == reading
}

pub fn is_within_limit(change: Change, max_cost: Int) -> Bool {
  change.cost == change.edits.sum(step => step.confusion.cost) and change.cost <= max_cost
}

// Either digits only appear, or they only disappear, or every character keeps its place.
pub fn keeps_digits(change: Change) -> Bool {
  claim result == rules.changes_no_digit(change.seen, change.reading)

  not swaps_digits(change.seen, change.reading) or lines_up(change.seen, change.reading)
}

// Whether the change covers whole pieces, or stops at a loose comma, and covers a broken neighbor
// of each sound one that it edits. An edit that lies between two numbers needs no such neighbor.
pub fn spares_known_pieces(change: Change, pieces: [Piece]) -> Bool {
  claim if result
      and are_apart(pieces)
      and change.edits.all(step => change.start <= step.at and rules.end_of(step) <= change.end) {
    rules.spares_known(change, pieces)
  }

  from_start = pieces[pieces.partition_point(piece => piece.end < change.start)..]
  covered = from_start[..from_start.partition_point(piece => piece.start <= change.end)]
  for at, piece in covered {
    invariant every done in 0..at {
      if are_apart(pieces) and rules.edits_sound(change, covered[done]) {
        (done > 0 and covered[done - 1].is_broken())
          or (done + 1 < covered.size and covered[done + 1].is_broken())
      }
    }

    comma: Size? = if piece.status == :number { piece.loose_comma } else { none }
    if piece.start < change.start and comma != change.start - 1 { return false }
    if change.end < piece.end and comma != change.end { return false }

    nearby = covered[max(at - 1, 0)..min(at + 2, covered.size)]
    if nearby.any(near => near.is_broken()) { continue }
    for step in change.edits {
      end = step.at + step.confusion.seen.size
      is_touching = step.at <= piece.end and piece.start <= end
      if is_touching and not is_between_numbers(step.at, end, nearby) { return false }
    }
  }

  true
}

fn is_between_numbers(start: Int, end: Int, pieces: [Piece]) -> Bool {
  claim result == any at in 1..pieces.size {
    pieces[at - 1].status == :number
      and pieces[at].status == :number
      and pieces[at - 1].end <= start
      and end <= pieces[at].start
  }

  for at in 1..pieces.size {
    (left, right) = (pieces[at - 1], pieces[at])
    are_numbers = left.status == :number and right.status == :number
    if are_numbers and left.end <= start and end <= right.start { return true }
  }

  false
}

// Whether no plain number in the reading was made from a run of letters, or swallowed one. A number
// comes from all that was seen between the spaces on either side of it. The edits have to account
// for the reading.
pub fn keeps_letters_out_of_numbers(change: Change, lexicon: Lexicon) -> Bool {
  if not change.reading.chars.any(c => unicode.is_digit(c)) { return true }
  runs = letter_runs(change.seen)
  if runs.is_empty() { return true }

  find_pieces(change.reading, lexicon).filter(piece => piece.status == :number).all(number => {
    start = if number.start == 0 { 0 } else { source_of(change, number.start - 1).start }
    end = if number.end == change.reading.size {
      change.seen.size
    } else {
      source_of(change, number.end).end
    }

    runs.all(run => run.end <= start or end <= run.start)
  })
}

data Range { start: Int, end: Int }

// Returns where the text has a word with no digit in it.
fn letter_runs(text: Str) -> List<Range> {
  var runs = List<Range>(), start = 0, has_digit = false
  for (at, c) in unicode.char_indices("{text} ") {
    if is_word_char(c) {
      if unicode.is_digit(c) { has_digit = true }
    } else {
      if start < at and not has_digit { runs.push(Range { start, end: at }) }
      (start, has_digit) = (at + c.utf8_size(), false)
    }
  }

  runs
}

// Returns the part of what was seen that byte `offset` of the reading came from.
fn source_of(change: Change, offset: Int) -> Range {
  var at = offset
  for step in change.edits {
    Confusion { seen, meant, .. } = step.confusion
    start = step.at - change.start
    if at < start { break }
    if at < start + meant.size { return Range { start, end: start + seen.size } }
    at += seen.size - meant.size
  }

  Range { start: at, end: at + 1 }
}

// Whether a close call is marked as tied exactly when its best readings cost the same, and no
// change reaches into one that is. The changes have to be in order.
pub fn leaves_ties_alone(correction: Correction) -> Bool {
  claim if result and rules.are_in_order(correction.changes) {
    every call in correction.close_calls {
      if call.outcome == :tied {
        every change in correction.changes { change.end <= call.start or call.end <= change.start }
      }
    }
  }

  for call in correction.close_calls {
    [best, second, ..] = call.readings else return false
    if (best.cost == second.cost) != (call.outcome == :tied) { return false }

    next = correction.changes.partition_point(change => change.end <= call.start)
    is_changed = correction.changes.get(next) is some(change) and change.start < call.end
    if is_changed and call.outcome == :tied { return false }
  }

  true
}

// Whether each doubt says truly what stands at its place in both texts, and they're in order.
pub fn places_doubts(scan: Str, text: Str, doubts: [Doubt]) -> Bool {
  claim if result { rules.places_doubts(scan, text, doubts) }

  var end = 0, corrected_end = 0
  for at, doubt in doubts {
    invariant every done in doubts[..at] { done.end <= end and done.corrected_end <= corrected_end }

    if doubt.start < end or doubt.corrected_start < corrected_end { return false }
    if scan.slice(doubt.start, doubt.end) != doubt.seen { return false }
    if text.slice(doubt.corrected_start, doubt.corrected_end) != doubt.corrected { return false }
    (end, corrected_end) = (doubt.end, doubt.corrected_end)
  }

  true
}

// Whether the close call lies within a doubt. The doubts have to be in order.
pub fn lists_close_call(doubts: [Doubt], call: CloseCall) -> Bool {
  claim if result {
    any doubt in doubts { doubt.start <= call.start < call.end <= doubt.end }
  }

  next = doubts.partition_point(doubt => doubt.end < call.end)
  doubts.get(next) is some(doubt) and doubt.start <= call.start < call.end <= doubt.end
}

// Whether this piece of the corrected text lies within a doubt. The doubts have to be in order.
pub fn lists_piece(doubts: [Doubt], piece: Piece) -> Bool {
  claim if result {
    any doubt in doubts {
      doubt.corrected_start <= piece.start < piece.end <= doubt.corrected_end
    }
  }

  next = doubts.partition_point(doubt => doubt.corrected_end < piece.end)
  doubts.get(next) is some(doubt)
    and doubt.corrected_start <= piece.start < piece.end <= doubt.corrected_end
}
