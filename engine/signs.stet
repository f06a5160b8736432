// Says what a confusion does to the signs in it.

import ./changes { Change }
import ./characters { count_where, is_sign }

// A character of the scan, and what it's read as. One side is none if it's dropped or put in.
pub data Pair { seen: Char?, meant: Char? }

// Lines up a confusion's two sides. A space is paired only with a space.
pub fn pairs_of(seen: Str, meant: Str) -> List<Pair> {
  var pairs = List<Pair>(), from = seen, to = meant
  while not from.is_empty() or not to.is_empty() {
    pair = first_pair(from, to)
    if pair.seen is not none { _ = from.next_char() }
    if pair.meant is not none { _ = to.next_char() }
    pairs.push(pair)
  }

  pairs
}

// Lines up all that the change saw with what its edits make of that.
pub fn pairs_in(change: Change) -> List<Pair> {
  var pairs = List<Pair>()
  change.each_part(part => pairs.append(pairs_of(part.seen, part.meant)))
  pairs
}

// Two characters that aren't alike are paired only if neither side has one to spare.
fn first_pair(from: Str, to: Str) -> Pair {
  dropped = Pair { seen: from.chars.first(), meant: none }
  added = Pair { seen: none, meant: to.chars.first() }
  seen = dropped.seen else return added
  meant = added.meant else return dropped
  if seen.is_space() != meant.is_space() {
    return if seen.is_space() { dropped } else { added }
  }

  if seen == meant { return Pair { seen, meant } }

  spare = count_marks(from) - count_marks(to)
  is_unlike = is_sign(seen) != is_sign(meant)
  if spare > 0 and (is_unlike or from.chars.has(meant)) { return dropped }
  if spare < 0 and (is_unlike or to.chars.has(seen)) { return added }
  Pair { seen, meant }
}

fn count_marks(text: Str) -> Int { count_where(text, c => not c.is_space()) }
