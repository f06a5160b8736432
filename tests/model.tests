// A slow, plain corrector for a small world, written from SPEC.md and NOTES.md. It tries every way
// to use the confusions on every range, and calls nothing of the package's.

import scanfix { Confusion, Limits, Pattern }

pub const words: List<Str> = ["a", "b", "ab", "ba", "bb", "aab", "abba", "b-a", "Bab", "b's", "as"]

// Each word as it's listed, capitalized and in capitals.
const spellings: Set<Text> = Set.of(words.flat_map(word => [
  copy word,
  word[..1].upper_ascii() + word[1..],
  word.upper_ascii(),
]))

// `fits_pattern` spells these out by hand.
pub const patterns: List<Pattern> = [
  :code("a#"),
  :code("#-#"),
  :code("b #+"),
  :code("###"),
  :code("@@#"),
  :code("$#+.#"),
  :code("#,#"),
  :date("D/M"),
  :date("D MMM"),
]

const months: List<(Str, Int)> = [
  ("Jan", 31),
  ("Feb", 29),
  ("Mar", 31),
  ("Apr", 30),
  ("May", 31),
  ("Jun", 30),
  ("Jul", 31),
  ("Aug", 31),
  ("Sep", 30),
  ("Oct", 31),
  ("Nov", 30),
  ("Dec", 31),
]

fn is_digit(byte: u8) -> Bool { byte is '0'..='9' }
fn is_letter(byte: u8) -> Bool { byte is 'a'..='z' | 'A'..='Z' }
fn is_alphanumeric(byte: u8) -> Bool { is_digit(byte) or is_letter(byte) }
fn is_sign(byte: u8) -> Bool { not is_alphanumeric(byte) and byte != ' ' }

pub fn is_word_byte(text: Str, at: Int) -> Bool {
  text.get(at) is some(byte) and is_alphanumeric(byte)
}

// The value of a day or a month, which may have a leading zero.
fn field(text: Str) -> Int? {
  if text.size <= 2 and text.bytes.all(is_digit) { text.to_int() } else { none }
}

// Whether the text has a date's form, with any digits in its fields.
pub fn has_date_form(text: Str) -> Bool {
  at = text.bytes.find_where(byte => byte is '/' | ' ') else return false
  month = if text[at] == '/' and field(text[at + 1..]) is not none { "/1" } else { text[at..] }
  field(text[..at]) is not none and is_date("1{month}")
}

pub fn is_date(text: Str) -> Bool {
  at = text.bytes.find_where(byte => byte is '/' | ' ') else return false
  day = field(text[..at]) else return false
  rest = text[at + 1..]
  month = if text[at] == '/' {
    months.get((field(rest) else 0) - 1)
  } else {
    months.first_where(((name, _)) => rest == name or rest == name.upper_ascii())
  }

  month is some((_, days)) and 1 <= day <= days
}

pub fn fits_pattern(text: Str) -> Bool {
  match text.bytes {
    ['a', '0'..='9'] | ['0'..='9', '-' | ',', '0'..='9'] => true
    ['0'..='9', '0'..='9', '0'..='9'] | ['A'..='Z', 'A'..='Z', '0'..='9'] => true
    ['b', ' ', _, ..] => text[2..].bytes.all(is_digit)
    ['$', _, .., '.', '0'..='9'] => text[1..text.size - 2].bytes.all(is_digit)
    ['0'..='9', ..] => is_date(text)
    else => false
  }
}

pub fn is_term(text: Str) -> Bool { spellings.has(text) or fits_pattern(text) }

pub data Piece { start: Int, end: Int, is_known: Bool, is_number: Bool }

pub fn pieces_of(scan: Str) -> List<Piece> {
  var in_term = List.filled(scan.size, false)
  for start in 0..scan.size {
    if is_word_byte(scan, start - 1) { continue }
    for end in start + 1..=scan.size {
      if not is_word_byte(scan, end) and is_term(scan[start..end]) {
        in_term[start..end].fill(true)
      }
    }
  }

  var pieces = List<Piece>(), end = 0
  while end < scan.size {
    start = end
    while end < scan.size and (in_term[end] or is_word_byte(scan, end)) { end += 1 }
    if end == start {
      end += 1
      continue
    }

    is_number = scan[start..end].bytes.all(is_digit)
    is_possessive =
      is_word_byte(scan, start - 2) and scan[start - 1] == '\'' and scan[start..end] is "s" | "S"
    is_known = in_term[start] or is_number or is_possessive
    pieces.push(Piece { start, end, is_known, is_number })
  }

  with_amounts(scan, pieces)
}

// Numbers with just a point or a comma between them are one amount, if each group in the middle
// has three digits.
fn with_amounts(scan: Str, pieces: [Piece]) -> List<Piece> {
  var chains = List<List<Piece>>()
  for at, piece in pieces {
    is_linked = pieces.get(at - 1) is some(left)
      and left.is_number
      and piece.is_number
      and scan[left.end..piece.start] is "." | ","
    if is_linked { chains[chains.size - 1].push(piece) } else { chains.push([piece]) }
  }

  chains.flat_map(chain => {
    last = chain.size - 1
    is_amount = every at in 1..last { chain[at].end - chain[at].start == 3 }
    if is_amount { [Piece { ..chain[0], end: chain[last].end }] } else { copy chain }
  })
}

pub data Use { start: Int, end: Int, seen: Text, meant: Text, cost: Int }

// The offset in `meant` of a digit that has no mark, and the part of the scan where it goes.
fn Use.lost_digit(self) -> (Int, Int, Int)? {
  match (@seen[..], @meant[..]) {
    ("" | " ", "1" | "7") => (0, @start, @end)
    ("/", "/1") => (1, @end, @end)
    (".", "1.") => (0, @start, @start)
    else => none
  }
}

// A space at `offset` in a draft's text that may separate terms. It came from `at` in the scan.
data Split { offset: Int, at: Int }

// `signs` has the offsets in `text` of the signs that stand in the scan as they were printed,
// `sound` of what's kept from pieces that aren't broken, and `lost` of the digits with no mark.
data Draft {
  start: Int,
  end: Int,
  text: Text,
  cost: Int,
  uses: List<Use> = [],
  splits: List<Split> = [],
  counts_as: Int? = none,
  signs: List<Int> = [],
  sound: List<Int> = [],
  lost: List<Int> = [],
}

// A half is judged as any text is, so it may be halved in its turn, but only `halvings` times.
data World {
  scan: Str,
  pieces: List<Piece>,
  confusions: [Confusion],
  limits: Limits,
  halvings: Int = 2,
  letters_may_be_numbers: Bool = false,

  // The readings that may make a digit of a character that's joined to a code.
  mendings: List<Alternative> = [],
}

fn World.collect(self, draft: Draft, edit allowed: List<Draft>) {
  if @allows(draft) { allowed.push(draft) }
  if draft.end < @scan.size {
    kept = @scan[draft.end..draft.end + 1]
    var next = Draft { ..draft, end: draft.end + 1, text: draft.text + kept }
    if is_sign(kept[0]) { next.signs.push(draft.text.size) }
    if @pieces.any(piece => piece.is_known and piece.start <= draft.end < piece.end) {
      next.sound.push(draft.text.size)
    }

    @collect(next, edit allowed)
  }

  for Confusion { seen, meant, cost } in @confusions {
    if draft.cost + cost > @limits.max_cost or not @scan[draft.end..].starts_with(seen) { continue }
    use = Use { start: draft.end, end: draft.end + seen.size, seen, meant, cost }
    var next = Draft { ..draft, end: use.end, text: draft.text + meant, cost: draft.cost + cost }
    next.uses.push(use)
    if use.lost_digit() is some((offset, from, to)) {
      if not @pieces.any(piece => not piece.is_known and piece.start <= to and from <= piece.end) {
        continue
      }

      next.lost.push(draft.text.size + offset)
    }

    for offset, byte in meant.bytes {
      is_inside = @pieces.any(piece => {
        not piece.is_known
          and piece.start <= use.start
          and use.end <= piece.end
          and (piece.start < use.start or offset > 0)
          and (use.end < piece.end or offset < meant.size - 1)
      })

      if is_sign(byte) and seen.has(byte) { next.signs.push(draft.text.size + offset) }
      if byte == ' ' and is_inside {
        next.splits.push(Split { offset: draft.text.size + offset, at: use.start })
      }
    }

    @collect(next, edit allowed)
  }
}

fn World.is_in_letter_run(self, at: Int) -> Bool {
  var start = at, end = at
  while is_word_byte(@scan, start - 1) { start -= 1 }
  while is_word_byte(@scan, end) { end += 1 }
  start < end and @scan[start..end].bytes.all(is_letter)
}

// Whether the draft's text is terms from `offset` on, which is read from `at` on in the scan. If
// they need signs, each has to have a printed one, and no letters.
fn World.is_terms(self, draft: Draft, offset: Int, at: Int, needs_signs: Bool) -> Bool {
  for split in draft.splits + [Split { offset: draft.text.size, at: draft.end }] {
    if split.offset <= offset { continue }
    term = draft.text[offset..split.offset]
    if not is_term(term) { continue }

    parts_number = (offset == 0 and @is_in_piece(draft.start))
      or (split.offset == draft.text.size and @is_in_piece(draft.end))
    if parts_number and not is_code(term) { continue }

    has_sign = draft.signs.any(sign => offset <= sign < split.offset)
    if needs_signs and (term.bytes.any(is_letter) or not has_sign) { continue }

    is_from_letters = any place in at..split.at + 1 { @is_in_letter_run(place) }
    if term.bytes.all(is_digit) and is_from_letters and not @letters_may_be_numbers { continue }
    if split.offset == draft.text.size
        or @is_terms(draft, split.offset + 1, split.at, needs_signs) {
      return true
    }
  }

  false
}

fn World.is_in_piece(self, at: Int) -> Bool { @pieces.any(piece => piece.start < at < piece.end) }

// Whether a number has a comma here, with more or fewer than three digits after it.
fn World.is_loose_comma(self, at: Int) -> Bool {
  rest = @scan[at + 1..]
  @scan[at] == ','
    and @pieces.any(piece => piece.is_number and piece.start < at < piece.end)
    and (rest.bytes.find_where(byte => not is_digit(byte)) else rest.size) != 3
}

fn World.inside(self, draft: Draft) -> List<Piece> {
  @pieces.filter(piece => piece.start <= draft.end and draft.start <= piece.end)
}

fn World.allows(self, draft: Draft) -> Bool {
  if not @is_terms(draft, 0, draft.start, needs_signs: false) { return false }
  seen = @scan[draft.start..draft.end]
  inside = @inside(draft)
  if seen != seen.trim() { return false }

  is_lone_letter = seen.size == 1 and is_letter(seen[0])
  is_joined_to_digit = [-1, 1].any(step => {
    @scan.get(draft.start + step) is some('.' | ',' | '/')
      and @scan.get(draft.start + 2 * step) is some('0'..='9')
  })

  if is_lone_letter
      and is_joined_to_digit
      and not fits_pattern(draft.text)
      and not has_code(draft.text) {
    return false
  }

  lengthens_number = draft.lost.any(lost => draft.sound.any(sound => {
    draft.text[min(lost, sound)..max(lost, sound) + 1].bytes.all(is_digit)
  }))

  if lengthens_number { return false }

  var number_gaps = List<(Int, Int)>()
  for at in 1..inside.size {
    if inside[at - 1].is_number and inside[at].is_number {
      number_gaps.push((inside[at - 1].end, inside[at].start))
    }
  }

  joins_numbers = not number_gaps.is_empty() and not draft.text.bytes.all(is_digit)
  if inside.all(piece => piece.is_known) and not joins_numbers { return false }
  if @is_in_piece(draft.start) and not @is_loose_comma(draft.start - 1) { return false }
  if @is_in_piece(draft.end) and not @is_loose_comma(draft.end) { return false }
  if inside.any(piece => piece.end == draft.start or piece.start == draft.end) { return false }

  shares_letters = seen.bytes.any(is_letter) and draft.text.bytes.any(is_letter)
  shares_digits = seen.bytes.any(is_digit) and draft.text.bytes.any(is_digit)
  is_signed_codes =
    not seen.bytes.any(is_digit) and @is_terms(draft, 0, draft.start, needs_signs: true)
  is_number = @letters_may_be_numbers and draft.text.bytes.all(is_digit)
  if not shares_letters and not shares_digits and not is_signed_codes and not is_number {
    return false
  }

  for at, piece in inside {
    is_touched = draft.uses
      .filter(use => not number_gaps.any(gap => gap.0 <= use.start and use.end <= gap.1))
      .any(use => use.start <= piece.end and piece.start <= use.end)
    has_broken_neighbor = inside[max(at - 1, 0)..min(at + 2, inside.size)].any(p => not p.is_known)
    if is_touched and not has_broken_neighbor { return false }
  }

  for use in draft.uses {
    is_outside = inside.all(piece => use.end <= piece.start or piece.end <= use.start)
    is_at_edge = use.start == draft.start or use.end == draft.end
    if use.meant.is_empty() and is_outside and is_at_edge { return false }

    left = @pieces.last_where(piece => piece.start < use.start) else continue
    right = @pieces.first_where(piece => use.start <= piece.start) else continue
    is_between_numbers = left.is_number and right.is_number and left.end <= use.start
    is_cut_off =
      inside.has(left) and not inside.has(right) and not @scan[use.start..right.start].has(' ')
    if use.seen.is_empty() and is_between_numbers and is_cut_off { return false }
  }

  not (draft.uses.any(use => use.seen.bytes.any(is_digit))
    and draft.uses.any(use => use.meant.bytes.any(is_digit))
    and draft.uses.any(use => use.seen.replace(" ", "").size != use.meant.replace(" ", "").size))
}

// `ranges` has the start and end of each change.
pub data Ranked {
  text: Text,
  cost: Int,
  repaired: Int,
  ranges: List<(Int, Int)> = [],
  uses: List<Use> = [],
}

// Lists every way to read `from..end` by drafts that don't touch each other.
fn World.readings(self, drafts: [Draft], from: Int, earliest: Int, end: Int) -> List<Ranked> {
  var all: List<Ranked> = [Ranked { text: @scan[from..end], cost: 0, repaired: 0 }]
  for draft in drafts.filter(draft => earliest <= draft.start and draft.end <= end) {
    for rest in @readings(drafts, draft.end, draft.end + 1, end) {
      all.push(Ranked {
        text: "{@scan[from..draft.start]}{draft.text}{rest.text}",
        cost: draft.cost + rest.cost,
        repaired: (draft.counts_as else max(1, @inside(draft).count(piece => not piece.is_known)))
          + rest.repaired,
        ranges: rest.ranges + [(draft.start, draft.end)],
        uses: draft.uses + rest.uses,
      })
    }
  }

  all
}

fn World.drafts(self) -> List<Draft> {
  var drafts = List<Draft>()
  for start in 0..@scan.size {
    @collect(Draft { start, end: start, text: "", cost: 0 }, edit drafts)
  }

  drafts.sort_by(draft => (draft.start, draft.end, draft.text[..], draft.cost))
  drafts
}

// Whether `start..end` of the text is between two digits of what's now one figure.
fn is_in_figure(text: Str, start: Int, end: Int) -> Bool {
  any first in 0..start {
    any last in end..text.size {
      is_digit(text[first])
        and is_digit(text[last])
        and text[first..last].bytes.all(byte => is_digit(byte) or byte is '.' | ',')
    }
  }
}

// Whether the use drops a sign from inside a figure. What's left of it is at `offset` in the text.
fn Use.drops_sign(self, text: Str, offset: Int) -> Bool {
  @meant.is_empty() and is_sign(@seen[0]) and is_in_figure(text, offset, offset)
}

// Each use, with the offset in the draft's text of what it gives.
fn Draft.placed_uses(self) -> List<(Use, Int)> {
  var placed = List<(Use, Int)>(), shift = -@start
  for use in @uses {
    placed.push((use, use.start + shift))
    shift += use.meant.size - use.seen.size
  }

  placed
}

fn Draft.drops_sign(self) -> Bool { @placed_uses().any(((use, at)) => use.drops_sign(@text, at)) }

// The gaps are the spaces, and may be the signs inside figures too.
fn World.closing_no_gap(self, drafts: [Draft], with_signs: Bool) -> List<Draft> {
  distinct(cheapest_where(drafts, way => {
    way.text.count(" ") >= @scan[way.start..way.end].count(" ")
      and not (with_signs and way.drops_sign())
      and not @cuts_figure(way)
  }))
}

// Returns the scan before and after the draft, for each best way to read it that closes no gap.
// That's done over the rivals that overlap the draft and close none, and on to the next spaces.
fn World.around(self, draft: Draft, drafts: [Draft], with_signs: Bool) -> List<(Text, Text)> {
  var start = draft.start, end = draft.end
  for rival in @closing_no_gap(drafts, with_signs) {
    if rival.end < draft.start or draft.end < rival.start { continue }
    (start, end) = (min(start, rival.start), max(end, rival.end))
  }

  while start > 0 and @scan[start - 1] != ' ' { start -= 1 }
  while end < @scan.size and @scan[end] != ' ' { end += 1 }
  winners(@readings(@closing_no_gap(@drafts(), with_signs), start, start, end)).map(best => {
    var before = copy @scan[..draft.start], after = copy @scan[draft.end..]
    for Use { start: from, end: to, meant, .. } in reverse best.uses {
      if from < draft.start and to <= draft.start {
        before = "{before[..from]}{meant}{before[to..]}"
      }

      if from >= draft.end and to > draft.end {
        after = "{after[..from - draft.end]}{meant}{after[to - draft.end..]}"
      }
    }

    (before, after)
  })
}

// Whether each gap that the draft closes inside a figure could be closed, to give the same term,
// if the scan had its characters right and its own stray gaps.
fn World.may_close_gaps(self, draft: Draft, drafts: [Draft], with_signs: Bool) -> Bool {
  if with_signs and not draft.drops_sign() { return true }

  var right = "", size = 0, at = draft.start, closed = List<(Int, Int, Bool)>()
  for use in draft.uses {
    Use { start, end, seen, meant, .. } = use
    right.add(@scan[at..start])
    size += start - at
    is_gap = seen == " " or (with_signs and use.drops_sign(draft.text, size))
    if is_gap and is_in_figure(draft.text, size, size + meant.size) {
      closed.push((size, right.size, seen == " "))
    }

    right.add(if is_gap { seen[..] } else if seen == "x " { "a " } else { meant[..] })
    size += meant.size
    at = end
  }

  closed.is_empty() or @around(draft, drafts, with_signs).all(((before, after)) => {
    scan = "{before}{right}{@scan[at..draft.end]}{after}"
    trial = World { ..self, scan, pieces: pieces_of(scan) }
    ways = trial.drafts()
    closed.all(((offset, gap, is_space)) => {
      term =
        pieces_of(draft.text).first_where(piece => offset < piece.end) else panic("it has digits")
      text = draft.text[term.start..term.end]
      ways.any(way => {
        parts_number = trial.is_in_piece(way.start)
          or trial.is_in_piece(way.end)
          or (term.start == 0 and @is_in_piece(draft.start))
          or (term.end == draft.text.size and @is_in_piece(draft.end))
        way.start < before.size + gap < way.end
          and way.text == text
          and not (is_space and parts_number and not is_date(text))
      })
    })
  })
}

// Returns the cheapest ways to each text, if any of them is wanted.
fn cheapest_where(drafts: [Draft], is_wanted: fn(Draft) -> Bool) -> List<Draft> {
  drafts.chunks_by(draft => (draft.start, draft.end, draft.text[..])).flat_map(ways => {
    cheapest = ways.filter(way => way.cost == ways[0].cost)
    if cheapest.any(is_wanted) { cheapest } else { [] }
  })
}

fn World.could_be_digits(self, text: Str) -> Bool {
  text.is_empty()
    or (is_digit(text[0]) and @could_be_digits(text[1..]))
    or @confusions.any(each => {
      not each.seen.is_empty()
        and not each.meant.is_empty()
        and each.meant.bytes.all(is_digit)
        and text.strip_prefix(each.seen) is some(rest)
        and @could_be_digits(rest)
    })
}

// Returns the sign at `at`, if there's a digit one step beyond it, scanned or mended.
fn World.joining_sign(self, at: Int, step: Int) -> u8? {
  (sign, further) = (try @scan.get(at), try @scan.get(at + step))
  is_mended = @mendings.any(way => {
    if step > 0 {
      way.start == at + 1 and is_digit(way.text[0])
    } else {
      way.end == at and is_digit(way.text[way.text.size - 1])
    }
  })

  is_joined = is_sign(sign)
    and (is_digit(further) or is_mended or pieces_of(@scan).any(piece => {
      piece.start <= at + step < piece.end
        and not piece.is_known
        and @could_be_digits(@scan[piece.start..piece.end])
    }))

  if is_joined { sign } else { none }
}

// Returns the draft's characters, each as it was seen and as it's read. Either may be empty.
fn World.columns(self, draft: Draft) -> List<(Text, Text)> {
  var columns = List<(Text, Text)>(), at = draft.start
  for Use { start, end, seen, meant, .. } in draft.uses {
    for c in @scan[at..start].chars { columns.push(("{c}", "{c}")) }
    for i in 0..max(seen.size, meant.size) {
      place = if (seen[..], meant[..]) == (".", "1.") { i - 1 } else { i }
      columns.push((seen.slice(place, place + 1) else "", meant.slice(i, i + 1) else ""))
    }

    at = end
  }

  for c in @scan[at..draft.end].chars { columns.push(("{c}", "{c}")) }
  columns
}

// Whether the draft changes a point, a comma or a hyphen between two digits, in a code that's
// joined to a further digit by that sign or by the one that it becomes.
fn World.cuts_figure(self, draft: Draft) -> Bool {
  if not draft.uses.any(use => use.seen is "." | "," | "-") { return false }

  columns = @columns(draft)
  has_digit = columns.map(((seen, meant)) => (seen + meant).bytes.any(is_digit))
  for at, (seen, meant) in columns {
    if seen is not "." | "," | "-" or seen == meant { continue }
    first = has_digit[..at].find_last_where(found => found) else continue
    last = at + 1 + (has_digit[at + 1..].find(true) else continue)

    // Whatever else stands between those digits has to be a mistake in the same gap.
    others = columns[first + 1..at] + columns[at + 1..last]
    if others.any(other => other.0 == other.1 or other.1.bytes.any(is_letter)) { continue }

    signs = seen + columns[first + 1..last].map(column => column.1).join("")

    offset = columns[..at].sum(column => column.1.size)
    term = pieces_of(draft.text).first_where(piece => offset <= piece.end) else continue
    if not is_code(draft.text[term.start..term.end]) { continue }
    before = if term.start == 0 { @joining_sign(draft.start - 1, -1) } else { none }
    after = if term.end == draft.text.size { @joining_sign(draft.end, 1) } else { none }
    if [before, after].any(joining => joining is some(sign) and signs.has(sign)) { return true }
  }

  false
}

fn World.believable(self, drafts: [Draft]) -> List<Draft> {
  cheapest_where(drafts, way => {
    not @cuts_figure(way) and [false, true].all(signs => @may_close_gaps(way, drafts, signs))
  })
}

// Many orders of edits give the same text, and one of the cheapest will do.
fn distinct(take drafts: List<Draft>) -> List<Draft> {
  drafts.dedup_by(draft => (draft.start, draft.end, draft.text[..]))
  drafts
}

fn is_code(text: Str) -> Bool { fits_pattern(text) and not text.bytes.all(is_digit) }

fn has_code(text: Str) -> Bool {
  pieces_of(text).any(piece => is_code(text[piece.start..piece.end]))
}

// Returns every way to reach the readings that come first.
fn winners(all: [Ranked]) -> List<Ranked> {
  best = all.min_by(each => (-each.repaired, each.cost)) else panic("the text is a reading")
  all.filter(each => each.repaired == best.repaired and each.cost == best.cost)
}

const max_tied_codes = 5

// Whether the best of these readings are the draft's text or other codes, and aren't too many.
fn is_mended(all: [Ranked], draft: Draft) -> Bool {
  best = winners(all)
  best[0].repaired > 0
    and Set.of(best.map(each => each.text)).size <= max_tied_codes
    and best.all(each => each.text == draft.text or is_code(each.text))
}

// Whether `text` would be mended in the draft's place, between the pieces beside it.
fn World.mends(self, text: Str, draft: Draft) -> Bool {
  from = @pieces.last_where(piece => piece.end < draft.start)?.start else 0
  to = @pieces.first_where(piece => piece.start > draft.end)?.end else @scan.size
  scan = "{@scan[from..draft.start]}{text}{@scan[draft.end..to]}"
  world = World { ..self, scan, pieces: pieces_of(scan), halvings: @halvings - 1, mendings: [] }

  (start, end) = (draft.start - from, draft.start - from + text.size)
  every_way = world.believable(world.drafts().filter(way => start <= way.start and way.end <= end))
  drafts = world.promoted(every_way, world.whole_repairs(codes_among(every_way)))
  is_mended(world.readings(drafts, start, start, end), draft)
}

// Whether the draft has mistakes in its gaps and in its characters, and either kind would be mended
// by itself. The gaps are its stray spaces, or else the spaces and signs between its digits.
fn World.mends_each_kind(self, draft: Draft, between_digits: Bool) -> Bool {
  var gaps_wrong = "", characters_wrong = "", mended = "", at = draft.start
  for Use { start, end, seen, meant, .. } in draft.uses {
    kept = @scan[at..start]
    mended.add(kept)
    is_in_gap = if between_digits {
      mended.bytes.last_where(is_alphanumeric) is some('0'..='9')
        and draft.text[mended.size..].bytes.first_where(is_alphanumeric) is some('0'..='9')
    } else {
      seen.has(' ')
    }

    is_punctuation = not seen.is_empty() and not (seen + meant).bytes.any(is_alphanumeric)
    (first, second) = match (seen[..], meant[..]) {
      _ if is_in_gap and is_punctuation => (seen[..], meant[..])
      (" ", "B") if is_in_gap => (" B", "")
      (" ", "1") if is_in_gap => (" 1", "")
      ("x ", "a") if is_in_gap => ("a ", "x")
      else => (meant[..], seen[..])
    }

    gaps_wrong.add("{kept}{first}")
    characters_wrong.add("{kept}{second}")
    mended.add(meant)
    at = end
  }

  [gaps_wrong, characters_wrong]
    .map(half => half + @scan[at..draft.end])
    .all(half => half != @scan[draft.start..draft.end] and @mends(half, draft))
}

// Whether one of the few cheapest codes for a range would be mended with either kind of mistake
// alone, and isn't complete before a gap that it changes.
fn World.is_whole_repair(self, draft: Draft, codes: [Draft]) -> Bool {
  same_start = codes.filter(other => other.start == draft.start)
  rivals = same_start.filter(other => other.end == draft.end and other.cost <= draft.cost)
  rivals.all(other => other.cost == draft.cost)
    and Set.of(rivals.map(other => other.text)).size <= max_tied_codes
    and [false, true].any(between_digits => {
      gaps = draft.uses.filter(use => between_digits or use.seen.has(' '))
      is_complete_sooner = same_start.any(other => {
        gaps.any(use => use.start <= other.end < use.end)
          and other.cost <= draft.uses.filter(use => use.start < other.end).sum(use => use.cost)
      })

      not is_complete_sooner and @mends_each_kind(draft, between_digits)
    })
}

fn codes_among(drafts: [Draft]) -> List<Draft> { drafts.filter(draft => has_code(draft.text)) }

fn World.whole_repairs(self, codes: [Draft]) -> List<Draft> {
  codes.filter(draft => @halvings > 0 and @is_whole_repair(draft, codes))
}

// Of the whole repairs with the same start, only the longest count.
fn longest(wholes: [Draft]) -> List<Draft> {
  wholes.filter(whole => wholes.all(other => other.start != whole.start or other.end <= whole.end))
}

// Returns the different drafts, with each whole repair above its parts, which may be whole too.
fn World.promoted(self, every_way: [Draft], wholes: [Draft]) -> List<Draft> {
  var drafts = distinct(copy every_way), ranges = longest(wholes)
  ranges.dedup_by(whole => whole.start)
  for whole in ranges.sorted_by(whole => whole.end - whole.start) {
    parts = @readings(drafts, whole.start, whole.start, whole.end)
    if is_mended(parts, whole) { continue }
    for edit draft in drafts {
      if (draft.start, draft.end) == (whole.start, whole.end) and has_code(draft.text) {
        draft.counts_as = winners(parts)[0].repaired + 1
      }
    }
  }

  drafts
}

// A stretch, with all the different readings that repair the most, cheapest first.
pub data Stretch { start: Int, end: Int, readings: List<Ranked> }

fn Draft.is_part_of(self, whole: Draft) -> Bool {
  whole.start <= @start and @end <= whole.end and @end - @start < whole.end - whole.start
}

pub fn stretches_of(scan: Str, confusions: [Confusion], limits: Limits) -> List<Stretch> {
  world = World { scan, pieces: pieces_of(scan), confusions, limits }
  possible = world.drafts()
  World { ..world, mendings: possible.map(draft => draft.alternative()) }.stretches(possible)
}

fn World.stretches(self, possible: [Draft]) -> List<Stretch> {
  every_way = @believable(possible)
  wholes = @whole_repairs(codes_among(every_way))
  drafts = @promoted(every_way, wholes)

  // Figures that could be joined within the limit are one stretch, even if that isn't believable.
  var stretches = List<Stretch>()
  for draft in possible {
    if edit stretches.last() is some(last) and draft.start <= last.end {
      last.end = max(last.end, draft.end)
    } else {
      stretches.push(Stretch { start: draft.start, end: draft.end, readings: [] })
    }
  }

  for edit stretch in stretches {
    // No part of a whole repair that's made is a rival to it.
    best = winners(@readings(drafts, stretch.start, stretch.start, stretch.end))
    made = longest(wholes).filter(whole => best.all(one => best.any(way => {
      way.text == one.text
        and way.ranges.any(range => range.0 <= whole.start and whole.end <= range.1)
    })))

    rest = drafts.filter(draft => not made.any(whole => draft.is_part_of(whole)))
    all = @readings(rest, stretch.start, stretch.start, stretch.end)
    for reading in all.sorted_by(each => (-each.repaired, each.cost)) {
      if stretch.readings.all(
        kept => kept.text != reading.text and kept.repaired == reading.repaired
      ) {
        stretch.readings.push(reading)
      }
    }
  }

  stretches
}

// A way to read `start..end` of the scan.
pub data Alternative { start: Int, end: Int, text: Text, cost: Int }

fn Draft.alternative(self) -> Alternative {
  Alternative { start: @start, end: @end, text: @text, cost: @cost }
}

fn Draft.closes_space_in_figure(self) -> Bool {
  @placed_uses()
    .any(((use, at)) => use.seen == " " and is_in_figure(@text, at, at + use.meant.size))
}

// Returns every way to make one pattern's match of some text if no piece were protected, with no
// lost digit, no space closed in a figure and no figure cut. It has plain numbers, whatever they're
// made from.
pub fn unprotected_matches(
  scan: Str,
  confusions: [Confusion],
  limits: Limits,
  take mendings: List<Alternative>,
) -> List<Alternative> {
  pieces = pieces_of(scan).map(piece => Piece { ..piece, is_known: false })
  world = World { scan, pieces, confusions, limits, letters_may_be_numbers: true, mendings }
  world.drafts()
    .filter(draft => fits_pattern(draft.text) and draft.text != scan[draft.start..draft.end])
    .filter(draft => draft.lost.is_empty() and not draft.closes_space_in_figure())
    .filter(draft => not world.cuts_figure(draft))
    .map(draft => draft.alternative())
}
