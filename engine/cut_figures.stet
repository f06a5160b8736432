// Keeps a sign inside a figure from being changed to make a date or a code of only a part of it, as
// $12.34 is of $12,34,567.00 (rule 12).
//
// A joint is a sign that joins a reading to a further digit. No point, comma or hyphen between two
// of the reading's digits may be changed from a joint's sign, or into it.

import unicode
import ./changes { Change }
import ./characters { is_digits, is_sign, is_word_char }
import ./confusions { Confusion }
import ./contexts { Context }
import ./lineups { Pair, pairs_by_likeness }
import ./pieces { Piece, find_pieces, is_code }
import ./ranges { Range }

// The sets have the offsets at which a change begins with a digit, and those at which one ends so.
pub type Joints { context: Context, digit_starts: Set<Int> = Set(), digit_ends: Set<Int> = Set() }

pub fn Joints.new(context: Context) -> Joints { Joints { context } }

// Counts a digit at either end of the change's reading as if it had been scanned.
pub fn Joints.add_mended(edit self, change: Change) {
  var reading = change.reading[..]
  if is_digit(reading.chars.first()) { @digit_starts.add(change.start) }
  if is_digit(reading.next_back()) { @digit_ends.add(change.end) }
}

// Returns the joints on either side of this range of the scan.
pub fn Joints.around(self, range: Range) -> List<Char> {
  [@before(range.start), @after(range.end)].filter_map(joint => joint)
}

fn Joints.before(self, start: Size) -> Char? {
  var rest = @context.scan[..start]
  sign = try rest.next_back()
  edge = rest.size
  is_joint = is_sign(sign)
    and (is_digit(rest.next_back()) or @digit_ends.has(edge) or @is_in_misread_number(edge - 1))
  if is_joint { sign } else { none }
}

fn Joints.after(self, end: Size) -> Char? {
  (sign, size) = try @context.scan.bytes.decode_char(end)
  edge = end + size
  is_joint = is_sign(sign)
    and (is_digit(@context.scan[edge..].chars.first())
      or @digit_starts.has(edge)
      or @is_in_misread_number(edge))
  if is_joint { sign } else { none }
}

// Whether this byte is in a broken piece that the confusions could read as digits alone. The OOO of
// $1,OO,OOO is part of the figure, though it's never mended by itself.
fn Joints.is_in_misread_number(self, at: Int) -> Bool {
  Context { scan, pieces, index, .. } = @context
  piece = pieces.get(pieces.partition_point(each => each.end <= at)) else return false
  if at < piece.start or not piece.is_broken() { return false }

  run = scan[piece.start..piece.end]
  var reached = Set<Int>.of([0])
  for (offset, c) in unicode.char_indices(run) {
    if not reached.has(offset) { continue }
    if unicode.is_digit(c) { reached.add(offset + c.utf8_size()) }
    index.each_match(run[offset..], id => {
      Confusion { seen, meant, .. } = index.entries[id].confusion
      if not meant.is_empty() and is_digits(meant) { reached.add(offset + seen.size) }
    })
  }

  reached.has(run.size)
}

// Whether the change breaks the rule, in its first term or its last.
pub fn Joints.are_cut_by(self, change: Change) -> Bool {
  if not change.edits.any(step => step.confusion.seen.chars.any(c => is_separator(c))) {
    return false
  }

  if @around(change.range()).is_empty() { return false }

  lexicon = @context.lexicon
  terms = find_pieces(change.reading, lexicon)
  ends = [(terms[0], @before(change.start)), (terms[terms.size - 1], @after(change.end))]
  ends.any(((term, joint)) => {
    joint is some(sign)
      and is_code(change.reading[term.start..term.end], lexicon)
      and SinceDigit {}.plus(pairs_within(change, term), [sign]) is none
  })
}

// All that `are_cut_by` needs to know of the change's edits.
pub fn Joints.outline(self, change: Change) -> List<Pair> {
  if @around(change.range()).is_empty() { [] } else { pairs_in(change) }
}

// Returns the pairs that give this term of the reading.
fn pairs_within(change: Change, term: Piece) -> List<Pair> {
  var within = List<Pair>(), offset = 0
  for pair in pairs_in(change) {
    if term.start <= offset <= term.end { within.push(pair) }
    if pair.meant is some(c) { offset += c.utf8_size() }
  }

  within
}

// Lines up all that the change saw with what its edits make of that.
fn pairs_in(change: Change) -> List<Pair> {
  var pairs = List<Pair>()
  change.each_part(part => pairs.append(pairs_by_likeness(part.seen, part.meant)))
  pairs
}

// What a reading has done since its last digit, as long as it has kept no character and read no
// letter: whether it changed a point, a comma or a hyphen, and whether it lost or gained a joint's
// sign.
pub data SinceDigit {
  follows_digit: Bool = false,
  is_changed: Bool = false,
  has_joint: Bool = false,
}

// Returns what it has done after these pairs, or none if they break the rule.
pub fn SinceDigit.plus(self, pairs: [Pair], joints: [Char]) -> SinceDigit? {
  var now = self
  for Pair { seen, meant } in pairs {
    has_digit = is_digit(seen) or is_digit(meant)
    if has_digit and now.is_changed and now.has_joint { return none }

    if now.follows_digit and is_separator(seen) and seen != meant {
      now.is_changed = true
      if joints.any(joint => seen == joint or meant == joint) { now.has_joint = true }
    } else if has_digit or seen == meant or (meant is some(c) and is_word_char(c)) {
      now = SinceDigit { follows_digit: has_digit }
    } else if now.follows_digit and joints.any(joint => meant == joint) {
      now.has_joint = true
    }
  }

  now
}

fn is_separator(c: Char?) -> Bool { c is some('.' | ',' | '-') }
fn is_digit(c: Char?) -> Bool { c is some(found) and unicode.is_digit(found) }
