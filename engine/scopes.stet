// The rules on where a change may start and end, and what it may touch in between.

import unicode
import ./confusions { Confusion }
import ./lineups { LostDigit }
import ./pieces { Piece }
import ./terms { Term }

// What a text is written in.
pub data Kinds { has_letter: Bool = false, has_digit: Bool = false, has_non_digit: Bool = false }

pub inline fn Kinds.plus(self, text: Str) -> Kinds {
  Kinds {
    has_letter: @has_letter or text.chars.any(c => unicode.is_letter(c)),
    has_digit: @has_digit or text.chars.any(c => unicode.is_digit(c)),
    has_non_digit: @has_non_digit or text.chars.any(c => not unicode.is_digit(c)),
  }
}

// A reading needs something in common with what was seen, so 5-0 isn't a misread "so". Where no
// digit is left, that can be the printed sign of a date or a code that has no letters.
pub fn Kinds.may_explain(self, seen: Kinds, is_signed: Bool) -> Bool {
  (@has_letter and seen.has_letter)
    or (@has_digit and seen.has_digit)
    or (is_signed and not seen.has_digit)
}

// What a change that begins at `start` may cover and edit. `pieces` has those from there on.
pub type Scope { scan: Str, pieces: [Piece], pub readonly start: Size, is_protected: Bool = true }

// A change covers whole pieces, and doesn't touch the ones outside it. It may take in the
// punctuation around them, since a | may be a misread l. A date or a code may also stop short at a
// number's loose comma.
pub fn Scope.starting_at(scan: Str, pieces: [Piece], start: Size) -> Scope? {
  (c, _) = try scan.bytes.decode_char(start)

  // Most offsets are inside a word, and need no search of the pieces.
  if scan.get(start - 1) is some('a'..='z' | 'A'..='Z' | '0'..='9') { return none }

  ahead = pieces[pieces.partition_point(piece => piece.end < start)..]
  first = try ahead.first()
  if c.is_space() or (first.start < start and first.loose_comma != start - 1) { return none }
  Scope { scan, pieces: ahead, start }
}

// Returns a scope in which known words and numbers may be edited as freely as broken pieces.
pub fn Scope.unprotected(self) -> Scope { Scope { ..self, is_protected: false } }

pub fn Scope.starts_in_number(self) -> Bool { @pieces[0].start < @start }

// Whether the reading may have this finished term. Inside a number, it has to begin with a code.
pub fn Scope.may_have(self, term: Term) -> Bool { term.has_code() or not @starts_in_number() }

// Returns the pieces that a change would cover by ending at `end`, in `term`, or none if it can't
// end there.
pub fn Scope.pieces_up_to(self, end: Size, term: Term) -> [Piece]? {
  if not @may_have(term) { return none }

  count = @count_ending_before(end + 1)
  if @pieces.get(count) is some(next) and next.start <= end {
    return if next.loose_comma == end and term.is_code() { @pieces[..count + 1] } else { none }
  }

  var seen = @scan[@start..end]
  if seen.next_back() is some(c) and c.is_space() { return none }
  @pieces[..count]
}

// Counts the broken pieces that a reading of these kinds would repair by ending at `end`, in
// `term`. It's 0 if the reading can't end there.
pub fn Scope.repaired_up_to(self, end: Size, reading: Kinds, term: Term) -> Int {
  covered = @pieces_up_to(end, term) else return 0
  scanned = Kinds {}.plus(@scan[@start..end])
  if not reading.may_explain(scanned, term.is_signed()) { return 0 }
  if not term.has_code() and @is_letter_in_figure(end) { return 0 }

  broken = covered.count(piece => piece.is_broken())
  if broken > 0 { return broken }

  // Numbers that make a date or a code together count as one repair, as in REF-12 34. But 10 20 is
  // as believable as 1020, and it takes a letter to suggest a word, as in COVID-1 9.
  is_better = term.has_code() or (scanned.has_letter and reading.has_non_digit)
  for index in 1..covered.size {
    if @follows_number(index) and is_better { return 1 }
  }

  0
}

// Whether all that's seen up to `end` is one letter, which a point, a comma or a slash joins to a
// digit. The l of $l,250.00 is no word.
fn Scope.is_letter_in_figure(self, end: Size) -> Bool {
  var before = @scan[..@start], after = @scan[end..]
  seen = @scan[@start..end]
  (joins_digit(before.next_back(), before.next_back())
      or joins_digit(after.next_char(), after.next_char()))
    and unicode.grapheme_count(seen) == 1
    and seen.chars.any(c => unicode.is_letter(c))
}

fn joins_digit(sign: Char?, beyond: Char?) -> Bool {
  sign is some('.' | ',' | '/') and beyond is some(c) and unicode.is_digit(c)
}

// Whether the piece at `index` and the one before it are both numbers.
fn Scope.follows_number(self, index: Int) -> Bool {
  @pieces.get(index - 1)?.status == :number and @pieces.get(index)?.status == :number
}

// Returns the offset that the change has to reach if it uses `confusion` at `at`, or none if it may
// not use it there.
pub fn Scope.reach_for(self, at: Size, confusion: Confusion) -> Int? {
  reach = @reach_beside_broken(at, confusion)

  // Anything between two numbers may be changed in joining them. But the | of 31/O1/202| needs no
  // such excuse, so a number after it isn't drawn in. An insertion does draw in one that no space
  // sets apart, or A-72-1 could be read as A-72-B with a stray -1.
  after = @count_ending_before(at + 1)
  if @follows_number(after) and at + confusion.seen.size <= @pieces[after].start {
    joined = @pieces[after].loose_comma else @pieces[after].end
    is_drawn_in =
      confusion.seen.is_empty() and not @scan[at..@pieces[after].start].chars.any(c => c.is_space())
    return if is_drawn_in { joined } else { min(reach else joined, joined) }
  }

  reach
}

fn Scope.reach_beside_broken(self, at: Size, confusion: Confusion) -> Int? {
  end = at + confusion.seen.size
  var reach = end, overlaps_piece = false
  for index in @count_ending_before(at)..@pieces.size {
    piece = @pieces[index]
    if piece.start > end { break }
    if piece.start < end and at < piece.end { overlaps_piece = true }
    if not @is_protected { continue }

    // A known word or a number may be touched only by a change that joins it to a broken neighbor.
    if piece.is_broken() or (index > 0 and @pieces[index - 1].is_broken()) { continue }
    neighbor = try @pieces.get(index + 1)
    if not neighbor.is_broken() { return none }
    reach = max(reach, neighbor.end)
  }

  // Dropping the punctuation around a word never makes it more believable.
  if confusion.meant.is_empty() and not overlaps_piece {
    if at == @start { return none }
    reach = max(reach, end + 1)
  }

  reach
}

// Whether the space at `offset` in a confusion's `meant` may separate two terms. It has to fall
// inside a broken piece, so that no known word is split, and each term has something to repair.
pub fn Scope.may_split(self, at: Size, confusion: Confusion, offset: Int) -> Bool {
  end = at + confusion.seen.size
  piece = @pieces.get(@count_ending_before(at)) else return false
  piece.is_broken()
    and (piece.start < at or (piece.start == at and offset > 0))
    and (end < piece.end or (end == piece.end and offset < confusion.meant.size - 1))
}

// What the run of digits at the end of a reading holds: a digit of a piece that isn't broken, a
// digit that the scan has no mark for, or neither.
pub type Run = neither | sound | lost

// Returns the run after `seen`, at `at`, is read as `text`, or none if that invents a digit. A lost
// digit has to touch a broken piece, and mustn't lengthen a number that's joined to that piece.
pub inline fn Scope.run_after(
  self,
  run: Run,
  at: Size,
  seen: Str,
  text: Str,
  lost: [LostDigit],
) -> Run? {
  if not lost.all(digit => @touches_broken(at + digit.start, at + digit.end)) { return none }

  var now = run
  for (offset, c) in unicode.char_indices(text) {
    if not unicode.is_digit(c) {
      now = :neither
    } else if lost.any(digit => digit.offset == offset) {
      if now == :sound { return none }
      now = :lost
    } else if now != :sound and @has_sound(c, at, seen) {
      if now == :lost { return none }
      now = :sound
    }
  }

  now
}

// Whether `seen`, at `at`, has this digit in a piece that isn't broken.
fn Scope.has_sound(self, digit: Char, at: Size, seen: Str) -> Bool {
  unicode.char_indices(seen)
    .any(((offset, c)) => { c == digit and not @touches_broken(at + offset, at + offset) })
}

fn Scope.touches_broken(self, start: Int, end: Int) -> Bool {
  @touches(start, end, piece => piece.is_broken())
}

// Whether bytes `start..end` of the scan overlap or touch a piece that has a run of letters alone.
pub fn Scope.touches_letter_run(self, start: Size, end: Size) -> Bool {
  @touches(start, end, piece => piece.has_letter_run)
}

fn Scope.touches(self, start: Int, end: Int, is_wanted: fn(Piece) -> Bool) -> Bool {
  for piece in @pieces[@count_ending_before(start)..] {
    if piece.start > end { break }
    if is_wanted(piece) { return true }
  }

  false
}

// No piece is empty, so only the first few can end that soon.
fn Scope.count_ending_before(self, at: Int) -> Int {
  @pieces.first_items(at - @start).partition_point(piece => piece.end < at)
}
