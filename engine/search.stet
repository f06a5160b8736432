// Finds the changes that would repair a broken piece.
//
// From each place where a change could start, Dijkstra's algorithm walks the scan and the lexicon
// together. A step either keeps a character, for free, or uses a confusion.

import unicode
import ./changes { Change, Edit }
import ./contexts { Context }
import ./dead_ends { DeadEnds }
import ./digits { DigitEffect }
import ./lexicon { Spot }
import ./limits { ReadingCount }
import ./ranges { Range }
import ./scopes { Kinds, Run, Scope }
import ./terms { Term }
import ./trie { Trie }

// `repaired` counts the broken pieces that the change covers. The module wholes may raise it.
// `is_only_way` is true if it's sure that no other edits give the same reading.
pub data Candidate { change: Change, repaired: Int, is_only_way: Bool = false }

// Everything that decides how a partial reading can go on. Only the cheapest few readings of each
// state are followed, so a rule that looked at anything else could lose the best one.
data State {
  at: Size,
  term: Term,
  must_reach: Int,
  effect: DigitEffect,
  kinds: Kinds,
  run: Run = :neither,
}

// A partial reading. `text` is its node in `Search.texts`, and `last_edit` is in `Search.trail`.
// `turn` numbers the labels in the order that they're queued.
data Label { state: State, text: Size, cost: Int, last_edit: Size?, turn: Int = 0 }

data TrailEdit { at: Size, entry: Size, previous: Size? }

// The inputs, and working space that's reused from one start to the next.
pub type Search {
  context: Context,
  max_readings: ReadingCount,
  queue: Heap<Label> = Heap(),
  turns: Int = 0,
  texts: Trie = Trie.new(),
  trail: List<TrailEdit> = [],
  followed: Quota<State> = Quota {},
  offered: Quota<(Size, Bool, Bool)> = Quota {},
  dead_ends: DeadEnds<State> = DeadEnds.new(),
  terms: List<Term> = [],
  next_terms: List<Term> = [],
  spots: List<Spot> = [],
}

pub fn Search.new(context: Context, max_readings: ReadingCount) -> Search {
  Search { context, max_readings }
}

// Returns the cheapest `max_readings` candidates for each range that begins at `start`. Plain
// numbers, words and codes are counted separately, since a code that costs more may outrank the
// others.
pub fn Search.candidates_from(edit self, start: Size) -> List<Candidate> {
  scope = Scope.starting_at(@context.scan, @context.pieces, start) else return []
  @begin_at(start)
  @dead_ends.begin_at(start, is_restricted: scope.starts_in_number())
  @followed.clear()
  @offered.clear()

  var found = List<Candidate>()
  while @queue.pop(comes_first) is some(label) {
    state = label.state
    if not @followed.admit(state, label.text, @max_readings) { continue }
    if not @dead_ends.visit(state, state.at, label.cost) { continue }
    if state.term.may_end(@context.lexicon) { @dead_ends.finish_term(state.at) }

    repaired = @repaired_at(scope, state)
    group = (state.at, state.kinds.has_non_digit, state.term.has_code())
    if repaired > 0 and @offered.admit(group, label.text, @max_readings) {
      change = Change.of(@context.scan, start, state.at, @edits_of(label))
      found.push(Candidate { change, repaired })
    }

    @go_on(scope, label)
  }

  is_only_way = not @followed.has_refused and not @offered.has_refused
  for edit candidate in found { candidate.is_only_way = is_only_way }
  found
}

// Whether `is_wanted` accepts the candidate's change, or another way to its reading at its cost.
// There can be millions, so `outline` says what the answer depends on, and ways that it can't tell
// apart count as one. It's also given changes that have only their first few edits.
pub fn Search.has_way<K: Key + Copy + Owned>(
  edit self,
  candidate: Candidate,
  outline: fn(Change) -> K,
  is_wanted: fn(Change) -> Bool,
) -> Bool {
  change = candidate.change
  if is_wanted(change) { return true }
  not candidate.is_only_way
    and @ways_to(change, outline).any(way => way != change and is_wanted(way))
}

// Whether one change could read the range as `reading`, however many others cost less.
pub fn Search.can_read(edit self, range: Range, reading: Str) -> Bool {
  Range { start, end } = range
  goal = Change {
    start,
    end,
    seen: @context.scan[start..end],
    reading,
    cost: @context.max_cost,
    edits: [],
  }

  not @ways_to(goal, _ => true).is_empty()
}

// Returns the ways to read the goal's range as it does, at no more than its cost.
fn Search.ways_to<K: Key + Copy + Owned>(
  edit self,
  goal: Change,
  outline: fn(Change) -> K,
) -> List<Change> {
  scope = Scope.starting_at(@context.scan, @context.pieces, goal.start) else return []
  @begin_at(goal.start)

  // The trie has nothing else yet, so the nodes up to this one are the reading's prefixes.
  full_text = @texts.extend(trie.root, goal.reading)

  // An outline takes time, so none is made until a second way comes to the same place.
  var arrivals = Map<(State, Size), Arrivals<K>>(), ways = List<Change>()
  while @queue.pop(comes_first) is some(label) {
    Label { state, text, cost, .. } = label
    if text > full_text or state.at > goal.end or cost > goal.cost { continue }

    edit here = arrivals.get_or_insert((state, text), Arrivals { first: label })
    if here.first.cost < cost { continue }
    if here.first.turn != label.turn {
      if here.outlines.is_empty() {
        here.outlines.add(outline(Change { ..goal, edits: @edits_of(here.first) }))
      }

      if not here.outlines.add(outline(Change { ..goal, edits: @edits_of(label) })) { continue }
    }

    if text == full_text and state.at == goal.end and @repaired_at(scope, state) > 0 {
      ways.push(Change { ..goal, cost, edits: @edits_of(label) })
    }

    @go_on(scope, label)
  }

  ways
}

// The ways that have reached one state with one text.
data Arrivals<K: Key + Copy + Owned> { first: Label, outlines: Set<K> = Set() }

fn Search.begin_at(edit self, start: Size) {
  @texts.clear()
  @trail.clear()
  first = State { at: start, term: Term {}, must_reach: 0, effect: DigitEffect {}, kinds: Kinds {} }
  @queue.push(Label { state: first, text: trie.root, cost: 0, last_edit: none }, comes_first)
}

// Counts the broken pieces that a change would repair by ending in this state. It's 0 if none can.
fn Search.repaired_at(self, scope: Scope, state: State) -> Int {
  if not state.term.may_end(@context.lexicon) or state.at < state.must_reach { return 0 }
  scope.repaired_up_to(state.at, state.kinds, state.term)
}

fn Search.go_on(edit self, scope: Scope, label: Label) {
  @keep_character(scope, label)
  index = @context.index
  index.each_match(@context.scan[label.state.at..], entry => @use_confusion(scope, label, entry))
}

// Of two ways to one text, only the first is followed. So equal costs take turns, or whatever else
// happened to be in the queue would choose between them.
fn comes_first(a: Label, b: Label) -> Bool { (a.cost, a.turn) < (b.cost, b.turn) }

fn Search.keep_character(edit self, scope: Scope, label: Label) {
  at = label.state.at
  (_, size) = @context.scan.bytes.decode_char(at) else return
  kept = @context.scan[at..at + size]
  if not @follow(scope, label.state, kept, kept, _ => false) { return }
  run = scope.run_after(label.state.run, at, kept, kept, []) else return
  @enqueue(Label { ..label, state: State { ..label.state, at: at + size, run } }, kept)
}

fn Search.use_confusion(edit self, scope: Scope, label: Label, entry: Size) {
  index = @context.index
  confusion = index.entries[entry].confusion
  if confusion.cost > @context.max_cost - label.cost { return }

  at = label.state.at
  if not @follow(
    scope,
    label.state,
    confusion.seen,
    confusion.meant,
    offset => scope.may_split(at, confusion, offset),
  ) {
    return
  }

  effect = label.state.effect.plus(index.entries[entry].effect)
  if not effect.is_safe() { return }
  must_reach = max(label.state.must_reach, scope.reach_for(at, confusion) else return)
  lost = index.entries[entry].lost
  run = scope.run_after(label.state.run, at, confusion.seen, confusion.meant, lost) else return

  @trail.push(TrailEdit { at, entry, previous: label.last_edit })
  state = State { ..label.state, at: at + confusion.seen.size, must_reach, effect, run }
  cost = label.cost + confusion.cost
  @enqueue(Label { ..label, state, cost, last_edit: @trail.size - 1 }, confusion.meant)
}

// Sets `terms` to where it leads to read `seen` as `text` from `state`, and returns whether it
// leads anywhere. A space ends one term and starts another if `may_split` accepts its offset.
fn Search.follow(
  edit self,
  scope: Scope,
  state: State,
  seen: Str,
  text: Str,
  may_split: fn(Int) -> Bool,
) -> Bool {
  end = state.at + seen.size
  @terms.clear()
  @terms.push(state.term.drawing_on(() => scope.touches_letter_run(state.at, end)))
  for (offset, c) in unicode.char_indices(text) {
    @next_terms.clear()
    for term in @terms {
      @spots.clear()
      @context.lexicon.step(term.spot, c, edit @spots)
      for spot in @spots { @next_terms.push_unique(term.plus(c, seen, spot)) }
      if c == ' '
          and term.may_end(@context.lexicon)
          and may_split(offset)
          and scope.may_have(term) {
        @next_terms.push_unique(
          term.next().drawing_on(() => scope.touches_letter_run(state.at, end))
        )
      }
    }

    if @next_terms.is_empty() { return false }
    swap(edit @terms, edit @next_terms)
  }

  true
}

// Adds `text` to the label's reading, and queues it at each of `terms`.
fn Search.enqueue(edit self, take label: Label, text: Str) {
  label.text = @texts.extend(label.text, text)
  label.state.kinds = label.state.kinds.plus(text)
  if label.state.at >= label.state.must_reach { label.state.must_reach = 0 }
  for term in @terms {
    @turns += 1
    label.turn = @turns
    label.state.term = term
    @queue.push(label, comes_first)
  }
}

fn Search.edits_of(self, label: Label) -> List<Edit> {
  var edits = List<Edit>(), next = label.last_edit
  while next is some(position) {
    step = @trail[position]
    edits.push(Edit { at: step.at, confusion: @context.index.entries[step.entry].confusion })
    next = step.previous
  }

  edits.reverse()
  edits
}

// Admits the first few different texts that come for each key. Keys are numbered so that each is
// hashed only once.
type Quota<K: Key + Copy + Owned> {
  admitted: Set<(Size, Size)> = Set(),
  shares: Map<K, Share> = Map(),
  has_refused: Bool = false,
}

data Share { id: Size, count: Int = 0 }

fn Quota.admit(edit self, key: K, text: Size, limit: Int) -> Bool {
  fresh = Share { id: @shares.size }
  edit share = @shares.get_or_insert(key, fresh)
  if share.count == limit or not @admitted.add((share.id, text)) {
    @has_refused = true
    return false
  }

  share.count += 1
  true
}

fn Quota.clear(edit self) {
  @admitted.clear()
  @shares.clear()
  @has_refused = false
}
