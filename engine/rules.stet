// The rules of NOTES.md as definitions for claims. None of this runs, and no code may call it, so a
// slip in the code can't change what a rule means.

import unicode
import ./changes { Change, Edit }
import ./doubts { Doubt }
import ./pieces { Piece, ends_in_word, starts_in_word }
import ./reviews { Choice, Decision, Fault, Review }

// Bytes `start..end` of the text, or nothing if it has no such range.
pub spec fn bytes_in(text: [u8], start: Int, end: Int) -> [u8] {
  if 0 <= start <= end <= text.size { text[start..end] } else { [] }
}

// The scan up to `end`, with each change's reading in its place.
pub spec fn with_changes(scan: [u8], changes: [Change], end: Int) -> [u8] {
  last = changes.last() else return bytes_in(scan, 0, end)
  with_changes(scan, changes[..changes.size - 1], last.start)
    + last.reading.bytes
    + bytes_in(scan, last.end, end)
}

// Rule 1, for a whole text: the changes don't overlap, each says truly what it replaces, and the
// rest of the scan comes back byte for byte.
pub spec fn explains(scan: [u8], changes: [Change], text: [u8]) -> Bool {
  text == with_changes(scan, changes, scan.size)
    and are_in_order(changes)
    and every change in changes {
      change.start <= change.end <= scan.size
        and change.seen.bytes == scan[change.start..change.end]
    }
}

pub spec fn are_in_order(changes: [Change]) -> Bool {
  every later in 0..changes.size {
    changes[later].start <= changes[later].end
      and every earlier in 0..later { changes[earlier].end <= changes[later].start }
  }
}

pub spec fn end_of(step: Edit) -> Int { step.at + step.confusion.seen.size }

// What a change saw, up to offset `end` of the scan, with these edits made.
pub spec fn with_edits(change: Change, edits: [Edit], end: Int) -> [u8] {
  last = edits.last() else return seen_in(change, change.start, end)
  with_edits(change, edits[..edits.size - 1], last.at)
    + last.confusion.meant.bytes
    + seen_in(change, end_of(last), end)
}

pub spec fn seen_in(change: Change, start: Int, end: Int) -> [u8] {
  bytes_in(change.seen.bytes, start - change.start, end - change.start)
}

// Rule 1, for one change: the same is true of its edits.
pub spec fn is_its_edits(change: Change) -> Bool {
  change.reading.bytes == with_edits(change, change.edits, change.start + change.seen.size)
    and (every at in 1..change.edits.size { end_of(change.edits[at - 1]) <= change.edits[at].at })
    and every step in change.edits {
      change.start <= step.at
        and end_of(step) <= change.start + change.seen.size
        and step.confusion.seen.bytes == seen_in(change, step.at, end_of(step))
    }
}

pub spec fn digits_in(text: Str) -> [Char] {
  text.chars.remaining().filter(c => unicode.is_digit(c))
}

// Whether `part` is `whole` with some of its characters left out, or none of them.
pub spec fn is_left_of(part: [Char], whole: [Char]) -> Bool {
  claim if result { part.size <= whole.size }
  claim if part.size == whole.size { result == (part == whole) }

  if part.size == 0 { return true }
  if whole.size == 0 { return false }
  before = whole[..whole.size - 1]
  is_left_of(part, before)
    or (part[part.size - 1] == whole[whole.size - 1] and is_left_of(part[..part.size - 1], before))
}

// Whether digits only appear or only disappear, and the rest keep their order.
pub spec fn only_adds_or_drops_digits(seen: Str, reading: Str) -> Bool {
  is_left_of(digits_in(seen), digits_in(reading)) or is_left_of(digits_in(reading), digits_in(seen))
}

// Whether every character keeps its place, apart from spaces, and no digit's place has another.
pub spec fn keeps_places(seen: Str, reading: Str) -> Bool {
  before = seen.chars.remaining().filter(c => not c.is_space())
  after = reading.chars.remaining().filter(c => not c.is_space())
  before.size == after.size and every at in 0..before.size {
    if unicode.is_digit(before[at]) and unicode.is_digit(after[at]) { before[at] == after[at] }
  }
}

// Whether the texts have as many characters, apart from spaces, and some digit's place has another.
pub spec fn replaces_a_digit(seen: Str, meant: Str) -> Bool {
  before = seen.chars.remaining().filter(c => not c.is_space())
  after = meant.chars.remaining().filter(c => not c.is_space())
  before.size == after.size and any at in 0..before.size {
    unicode.is_digit(before[at]) and unicode.is_digit(after[at]) and before[at] != after[at]
  }
}

// Rule 3, for one confusion.
pub spec fn is_digit_swap(seen: Str, meant: Str) -> Bool {
  not only_adds_or_drops_digits(seen, meant) or replaces_a_digit(seen, meant)
}

// Rule 3, for a whole change.
pub spec fn changes_no_digit(seen: Str, reading: Str) -> Bool {
  only_adds_or_drops_digits(seen, reading) or keeps_places(seen, reading)
}

// Whether the change edits bytes `start..end` of the scan, or anything right beside them.
pub spec fn touches(change: Change, start: Int, end: Int) -> Bool {
  any step in change.edits { step.at <= end and start <= end_of(step) }
}

pub spec fn covers_broken(change: Change, pieces: [Piece], at: Int) -> Bool {
  pieces.get(at) is some(piece)
    and piece.status == :broken
    and change.start <= piece.start
    and piece.end <= change.end
}

// A number is protected too, but not the gaps beside it.
pub spec fn edits_sound(change: Change, piece: Piece) -> Bool {
  match piece.status {
    :known => touches(change, piece.start, piece.end)
    :number => touches(change, piece.start + 1, piece.end - 1)
    :broken => false
  }
}

// Rule 4.
pub spec fn spares_known(change: Change, pieces: [Piece]) -> Bool {
  every at, piece in pieces {
    if edits_sound(change, piece) {
      covers_broken(change, pieces, at - 1) or covers_broken(change, pieces, at + 1)
    }
  }
}

// Whether each doubt says truly what stands at its place in both texts, and they're in order.
pub spec fn places_doubts(scan: Str, text: Str, doubts: [Doubt]) -> Bool {
  every later, doubt in doubts {
    scan.slice(doubt.start, doubt.end) == doubt.seen
      and text.slice(doubt.corrected_start, doubt.corrected_end) == doubt.corrected
      and every earlier in doubts[..later] {
        earlier.end <= doubt.start and earlier.corrected_end <= doubt.corrected_start
      }
  }
}

// Whether the doubt says truly if a letter, a digit or an accent touches it in the scan.
pub spec fn tells_touch(scan: Str, doubt: Doubt) -> Bool {
  scan.is_boundary(doubt.start)
    and scan.is_boundary(doubt.end)
    and doubt.is_touched == (ends_in_word(scan[..doubt.start]) or starts_in_word(scan[doubt.end..]))
}

// Rule 13, for bytes `start..end` of the scan.
pub spec fn has_one_doubt_in_scan(doubts: [Doubt], start: Int, end: Int) -> Bool {
  any only in 0..doubts.size {
    every at, doubt in doubts { (doubt.start <= start and end <= doubt.end) == (at == only) }
  }
}

// Rule 13, for bytes `start..end` of the corrected text.
pub spec fn has_one_doubt_in_text(doubts: [Doubt], start: Int, end: Int) -> Bool {
  any only in 0..doubts.size {
    every at, doubt in doubts {
      (doubt.corrected_start <= start and end <= doubt.corrected_end) == (at == only)
    }
  }
}

// Whether the decision is made throughout for this scanned text.
pub spec fn is_throughout_for(decision: Decision, doubts: [Doubt], seen: Str) -> Bool {
  decision.is_throughout and doubts.get(decision.doubt) is some(own) and own.seen == seen
}

// Why the decision at this position refuses its set, if it does.
pub spec fn fault_at(doubts: [Doubt], decisions: [Decision], position: Int) -> Fault? {
  decision = try decisions.get(position)
  doubt = doubts.get(decision.doubt) else return :no_such_doubt
  if any earlier in 0..position { decisions[earlier].doubt == decision.doubt } {
    return :already_decided
  }

  is_missing = decision.choice is :suggestion(at) and not 0 <= at < doubt.suggestions.size
  if is_missing { return :no_such_suggestion }

  is_second = decision.is_throughout
    and any earlier in 0..position { is_throughout_for(decisions[earlier], doubts, doubt.seen) }
  if is_second { :already_throughout } else { none }
}

pub spec fn text_of(choice: Choice, doubt: Doubt) -> [u8] {
  match choice {
    :suggestion(at) => if doubt.suggestions.get(at) is some(reading) {
      reading.text.bytes
    } else {
      []
    }
    :scanned => doubt.seen.bytes
    :typed(text) => text.bytes
  }
}

// The decision that settles the doubt at `index`: its own, or else one that reaches it throughout.
pub spec fn decision_for(doubts: [Doubt], decisions: [Decision], index: Int) -> Decision? {
  doubt = try doubts.get(index)
  if decisions.first_where(each => each.doubt == index) is some(own) { return own }
  if doubt.is_touched { return none }
  decisions.first_where(each => is_throughout_for(each, doubts, doubt.seen))
}

// What that decision gives for the doubt that it names.
pub spec fn text_for(doubts: [Doubt], decisions: [Decision], index: Int) -> [u8]? {
  decision = try decision_for(doubts, decisions, index)
  text_of(decision.choice, try doubts.get(decision.doubt))
}

// Rule 16: the corrected text up to `end`, with what was chosen in the place of each of the first
// `count` doubts that's decided.
pub spec fn settled(review: Review, decisions: [Decision], count: Int, end: Int) -> [u8] {
  text = review.correction.text.bytes
  doubt = review.doubts.get(count - 1) else return bytes_in(text, 0, end)
  chosen = text_for(review.doubts, decisions, count - 1)
    else return settled(review, decisions, count - 1, end)
  settled(review, decisions, count - 1, doubt.corrected_start)
    + chosen
    + bytes_in(text, doubt.corrected_end, end)
}
