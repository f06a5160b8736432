// Finds the changes that would repair a broken piece.
//
// From each place where a change could start, Dijkstra's algorithm walks the scan and the lexicon
// together. A step either keeps a character, for free, or uses a confusion.

import unicode
import ./changes { Change, Edit }
import ./confusions { Confusion, Table }
import ./digits { DigitEffect }
import ./lexicon { Lexicon, Spot }
import ./limits { Allowance, ReadingCount }
import ./pieces { Piece }
import ./spans { Kinds, Run, Span }
import ./terms { Term }
import ./trie { Trie }

// `repaired` counts the broken pieces that the change covers. The module wholes may raise it.
// `is_only_way` is true if it's sure that no other edits give the same reading.
pub data Candidate { change: Change, repaired: Int, is_only_way: Bool = false }

// Everything that decides how a partial reading can go on. Only the cheapest few readings of each
// state are followed, so a rule that looked at anything else could lose the best one.
data State {
  at: Size,
  term: Term,
  must_reach: Int,
  effect: DigitEffect,
  kinds: Kinds,
  run: Run = :neither,
}

// A partial reading. `text` is its node in `Search.texts`, and `last_edit` is in `Search.trail`.
// `turn` numbers the labels in the order that they're queued.
data Label { state: State, text: Size, cost: Int, last_edit: Size?, turn: Int = 0 }

// A use of the confusion at `entry`, on a reading that had this `text` and `cost` until then.
data Use { at: Size, entry: Size, text: Size, cost: Int }

data TrailEdit { use: Use, previous: Size? }

// The inputs, and working space that's reused from one start to the next.
pub type Search {
  scan: Str,
  pieces: [Piece],
  lexicon: read Lexicon,
  listed: read Table,
  max_cost: Allowance,
  max_readings: ReadingCount,
  queue: Heap<Label> = Heap(),
  turns: Int = 0,
  texts: Trie = Trie.new(),
  trail: List<TrailEdit> = [],
  followed: Quota<State> = Quota {},
  offered: Quota<(Size, Bool, Bool)> = Quota {},
  terms: List<Term> = [],
  next_terms: List<Term> = [],
  spots: List<Spot> = [],
}

pub fn Search.new(
  scan: Str,
  pieces: [Piece],
  lexicon: Lexicon,
  listed: Table,
  max_cost: Allowance,
  max_readings: ReadingCount,
) -> Search {
  Search { scan, pieces, lexicon, listed, max_cost, max_readings }
}

// Returns the cheapest `max_readings` candidates for each span that begins at `start`. Plain
// numbers, words and codes are counted separately, since a code that costs more may outrank the
// others.
pub fn Search.candidates_from(edit self, start: Size) -> List<Candidate> {
  span = Span.starting_at(@scan, @pieces, start) else return []
  @begin_at(start)
  @followed.clear()
  @offered.clear()

  var found = List<Candidate>()
  while @queue.pop(comes_first) is some(label) {
    state = label.state
    if not @followed.admit(state, label.text, @max_readings) { continue }

    repaired = @repaired_at(span, state)
    group = (state.at, state.kinds.has_non_digit, state.term.has_code())
    if repaired > 0 and @offered.admit(group, label.text, @max_readings) {
      found.push(Candidate { change: @change_of(start, label), repaired })
    }

    @go_on(span, label)
  }

  is_only_way = not @followed.has_refused and not @offered.has_refused
  for edit candidate in found { candidate.is_only_way = is_only_way }
  found
}

// Whether `is_wanted` accepts the candidate's change, or another way to its reading at its cost. Of
// ways that differ only in confusions that don't matter to it, it's asked about just one.
pub fn Search.has_way(
  edit self,
  candidate: Candidate,
  matters: fn(Confusion) -> Bool,
  is_wanted: fn(Change) -> Bool,
) -> Bool {
  change = candidate.change
  if is_wanted(change) { return true }
  if candidate.is_only_way { return false }
  ways = @ways_to(change.start, change.end, change.reading, change.cost, matters)
  ways.any(way => way != change and is_wanted(way))
}

// Whether one change could read bytes `start..end` as `reading`, however many others cost less.
pub fn Search.can_read(edit self, start: Size, end: Size, reading: Str) -> Bool {
  not @ways_to(start, end, reading, @max_cost, _ => false).is_empty()
}

fn Search.ways_to(
  edit self,
  start: Size,
  end: Size,
  reading: Str,
  max_cost: Int,
  matters: fn(Confusion) -> Bool,
) -> List<Change> {
  span = Span.starting_at(@scan, @pieces, start) else return []
  @begin_at(start)

  // The trie has nothing else yet, so the nodes up to this one are the reading's prefixes.
  goal = @texts.extend(trie.root, reading)

  var ways = List<Change>(), finished = Set<List<Use>>()
  var cheapest = Map<(State, Size), Int>(), followed = Set<(State, Size, List<Use>)>()
  while @queue.pop(comes_first) is some(label) {
    Label { state, text, cost, .. } = label
    if text > goal or state.at > end or cost > max_cost { continue }
    if cheapest.get_or_insert((state, text), cost) < cost { continue }

    uses = @uses_of(label).filter(use => matters(@listed.entries[use.entry].confusion))
    if not followed.add((state, text, uses)) { continue }

    is_done = text == goal and state.at == end and @repaired_at(span, state) > 0
    if is_done and finished.add(uses) { ways.push(@change_of(start, label)) }
    @go_on(span, label)
  }

  ways
}

fn Search.begin_at(edit self, start: Size) {
  @texts.clear()
  @trail.clear()
  first = State { at: start, term: Term {}, must_reach: 0, effect: DigitEffect {}, kinds: Kinds {} }
  @queue.push(Label { state: first, text: trie.root, cost: 0, last_edit: none }, comes_first)
}

// Counts the broken pieces that a change would repair by ending in this state. It's 0 if none can.
fn Search.repaired_at(self, span: Span, state: State) -> Int {
  if not state.term.may_end(@lexicon) or state.at < state.must_reach { return 0 }
  span.repaired_up_to(state.at, state.kinds, state.term)
}

fn Search.go_on(edit self, span: Span, label: Label) {
  @keep_character(span, label)
  listed = @listed
  listed.each_match(@scan[label.state.at..], entry => @use_confusion(span, label, entry))
}

// Of two ways to one text, only the first is followed. So equal costs take turns, or whatever else
// happened to be in the queue would choose between them.
fn comes_first(a: Label, b: Label) -> Bool { (a.cost, a.turn) < (b.cost, b.turn) }

fn Search.keep_character(edit self, span: Span, label: Label) {
  at = label.state.at
  (_, size) = @scan.bytes.decode_char(at) else return
  kept = @scan[at..at + size]
  if not @follow(span, label.state, kept, kept, _ => false) { return }
  run = span.run_after(label.state.run, at, kept, kept, []) else return
  @enqueue(Label { ..label, state: State { ..label.state, at: at + size, run } }, kept)
}

fn Search.use_confusion(edit self, span: Span, label: Label, entry: Size) {
  listed = @listed
  confusion = listed.entries[entry].confusion
  if confusion.cost > @max_cost - label.cost { return }

  at = label.state.at
  if not @follow(
    span,
    label.state,
    confusion.seen,
    confusion.meant,
    offset => span.may_split(at, confusion, offset),
  ) {
    return
  }

  effect = label.state.effect.plus(listed.entries[entry].effect)
  if not effect.is_safe() { return }
  must_reach = max(label.state.must_reach, span.reach_for(at, confusion) else return)
  lost = listed.entries[entry].lost
  run = span.run_after(label.state.run, at, confusion.seen, confusion.meant, lost) else return

  use = Use { at, entry, text: label.text, cost: label.cost }
  @trail.push(TrailEdit { use, previous: label.last_edit })
  state = State { ..label.state, at: at + confusion.seen.size, must_reach, effect, run }
  cost = label.cost + confusion.cost
  @enqueue(Label { ..label, state, cost, last_edit: @trail.size - 1 }, confusion.meant)
}

// Sets `terms` to where it leads to read `seen` as `text` from `state`, and returns whether it
// leads anywhere. A space ends one term and starts another if `may_split` accepts its offset.
fn Search.follow(
  edit self,
  span: Span,
  state: State,
  seen: Str,
  text: Str,
  may_split: fn(Int) -> Bool,
) -> Bool {
  end = state.at + seen.size
  @terms.clear()
  @terms.push(state.term.drawing_on(() => span.touches_letter_run(state.at, end)))
  for (offset, c) in unicode.char_indices(text) {
    @next_terms.clear()
    for term in @terms {
      @spots.clear()
      @lexicon.step(term.spot, c, edit @spots)
      for spot in @spots { @next_terms.push_unique(term.plus(c, seen, spot)) }
      if c == ' ' and term.may_end(@lexicon) and may_split(offset) {
        @next_terms.push_unique(
          term.next().drawing_on(() => span.touches_letter_run(state.at, end))
        )
      }
    }

    if @next_terms.is_empty() { return false }
    swap(edit @terms, edit @next_terms)
  }

  true
}

// Adds `text` to the label's reading, and queues it at each of `terms`.
fn Search.enqueue(edit self, take label: Label, text: Str) {
  label.text = @texts.extend(label.text, text)
  label.state.kinds = label.state.kinds.plus(text)
  if label.state.at >= label.state.must_reach { label.state.must_reach = 0 }
  for term in @terms {
    @turns += 1
    label.turn = @turns
    label.state.term = term
    @queue.push(label, comes_first)
  }
}

fn Search.change_of(self, start: Size, label: Label) -> Change {
  edits =
    @uses_of(label).map(use => Edit { at: use.at, confusion: @listed.entries[use.entry].confusion })
  Change.of(@scan, start, label.state.at, edits)
}

fn Search.uses_of(self, label: Label) -> List<Use> {
  var uses = List<Use>(), next = label.last_edit
  while next is some(position) {
    uses.push(@trail[position].use)
    next = @trail[position].previous
  }

  uses.reverse()
  uses
}

// Admits the first few different texts that come for each key. Keys are numbered so that each is
// hashed only once.
type Quota<K: Key + Copy + Owned> {
  admitted: Set<(Size, Size)> = Set(),
  shares: Map<K, Share> = Map(),
  has_refused: Bool = false,
}

data Share { id: Size, count: Int = 0 }

fn Quota.admit(edit self, key: K, text: Size, limit: Int) -> Bool {
  fresh = Share { id: @shares.size }
  edit share = @shares.get_or_insert(key, fresh)
  if share.count == limit or not @admitted.add((share.id, text)) {
    @has_refused = true
    return false
  }

  share.count += 1
  true
}

fn Quota.clear(edit self) {
  @admitted.clear()
  @shares.clear()
  @has_refused = false
}
