// Finds the changes that would repair a broken piece.
//
// From each place where a change could start, Dijkstra's algorithm takes the steps of walkers.stet.
// This search keeps each reading's edits, and takes readings of equal cost in turn.

import ./changes { Change, Edit }
import ./contexts { Context }
import ./dead_ends { DeadEnds }
import ./limits { ReadingCount }
import ./ranges { Range }
import ./scopes { Scope }
import ./trie { Trie }
import ./walkers { Progress, Step, Walker }

// `repaired` counts the broken pieces that the change covers. The module wholes may raise it.
// `is_only_way` is true if it's sure that no other edits give the same reading.
pub data Candidate { change: Change, repaired: Int, is_only_way: Bool = false }

// A partial reading. `text` is its node in `Frontier.texts`, and `last_edit` is in
// `Frontier.trail`. `turn` numbers the labels in the order that they're queued.
data Label { progress: Progress, text: Size, cost: Int, last_edit: Size?, turn: Int = 0 }

data TrailEdit { at: Size, entry: Size, previous: Size? }

// The inputs, and working space that's reused from one start to the next.
pub type Search {
  context: Context,
  max_readings: ReadingCount,
  walker: Walker,
  frontier: Frontier = Frontier {},
  followed: Quota<Progress> = Quota {},
  offered: Quota<(Size, Bool, Bool)> = Quota {},
  dead_ends: DeadEnds<Progress> = DeadEnds.new(),
}

pub fn Search.new(context: Context, max_readings: ReadingCount) -> Search {
  Search { context, max_readings, walker: Walker.new(context, context.lexicon, :repair) }
}

// Returns the cheapest `max_readings` candidates for each range that begins at `start`. Plain
// numbers, words and codes are counted separately, since a code that costs more may outrank the
// others.
pub fn Search.candidates_from(edit self, start: Size) -> List<Candidate> {
  scope = Scope.starting_at(@context.scan, @context.pieces, start) else return []
  @frontier.begin_at(start)
  @dead_ends.begin_at(start, is_restricted: scope.starts_in_number())
  @followed.clear()
  @offered.clear()

  var found = List<Candidate>()
  while @frontier.next() is some(label) {
    Progress { at, term, kinds, .. } = label.progress
    if not @followed.admit(label.progress, label.text, @max_readings) { continue }
    if not @dead_ends.visit(label.progress, at, label.cost) { continue }
    if term.may_end(@context.lexicon) { @dead_ends.finish_term(at) }

    repaired = @repaired_at(scope, label.progress)
    group = (at, kinds.has_non_digit, term.has_code())
    if repaired > 0 and @offered.admit(group, label.text, @max_readings) {
      change = Change.of(@context.scan, start, at, @edits_of(label))
      found.push(Candidate { change, repaired })
    }

    @go_on(scope, label)
  }

  is_only_way = not @followed.has_refused and not @offered.has_refused
  for edit candidate in found { candidate.is_only_way = is_only_way }
  found
}

// Whether `is_wanted` accepts the candidate's change, or another way to its reading at its cost.
// There can be millions, so `outline` says what the answer depends on, and ways that it can't tell
// apart count as one. It's also given changes that have only their first few edits.
pub fn Search.has_way<K: Key + Copy + Owned>(
  edit self,
  candidate: Candidate,
  outline: fn(Change) -> K,
  is_wanted: fn(Change) -> Bool,
) -> Bool {
  change = candidate.change
  if is_wanted(change) { return true }
  not candidate.is_only_way
    and @ways_to(change, outline).any(way => way != change and is_wanted(way))
}

// Whether one change could read the range as `reading`, however many others cost less.
pub fn Search.can_read(edit self, range: Range, reading: Str) -> Bool {
  Range { start, end } = range
  goal = Change {
    start,
    end,
    seen: @context.scan[start..end],
    reading,
    cost: @context.max_cost,
    edits: [],
  }

  not @ways_to(goal, _ => true).is_empty()
}

// Returns the ways to read the goal's range as it does, at no more than its cost.
fn Search.ways_to<K: Key + Copy + Owned>(
  edit self,
  goal: Change,
  outline: fn(Change) -> K,
) -> List<Change> {
  scope = Scope.starting_at(@context.scan, @context.pieces, goal.start) else return []
  @frontier.begin_at(goal.start)

  // The trie has nothing else yet, so the nodes up to this one are the reading's prefixes.
  full_text = @frontier.texts.extend(trie.root, goal.reading)

  // An outline takes time, so none is made until a second way comes to the same place.
  var arrivals = Map<(Progress, Size), Arrivals<K>>(), ways = List<Change>()
  while @frontier.next() is some(label) {
    Label { progress, text, cost, .. } = label
    if text > full_text or progress.at > goal.end or cost > goal.cost { continue }

    edit here = arrivals.get_or_insert((progress, text), Arrivals { first: label })
    if here.first.cost < cost { continue }
    if here.first.turn != label.turn {
      if here.outlines.is_empty() {
        here.outlines.add(outline(Change { ..goal, edits: @edits_of(here.first) }))
      }

      if not here.outlines.add(outline(Change { ..goal, edits: @edits_of(label) })) { continue }
    }

    if text == full_text and progress.at == goal.end and @repaired_at(scope, progress) > 0 {
      ways.push(Change { ..goal, cost, edits: @edits_of(label) })
    }

    @go_on(scope, label)
  }

  ways
}

// The ways that have reached one place with one text.
data Arrivals<K: Key + Copy + Owned> { first: Label, outlines: Set<K> = Set() }

// Counts the broken pieces that a change would repair by ending here. It's 0 if none can.
fn Search.repaired_at(self, scope: Scope, progress: Progress) -> Int {
  if not progress.may_end(@context.lexicon) { return 0 }
  scope.repaired_up_to(progress.at, progress.kinds, progress.term)
}

fn Search.go_on(edit self, scope: Scope, label: Label) {
  @walker.each_step(scope, label.progress, label.cost, step => @frontier.add(label, step))
}

fn Search.edits_of(self, label: Label) -> List<Edit> {
  var edits = List<Edit>(), next = label.last_edit
  while next is some(position) {
    step = @frontier.trail[position]
    edits.push(Edit { at: step.at, confusion: @context.index.entries[step.entry].confusion })
    next = step.previous
  }

  edits.reverse()
  edits
}

// The partial readings that are waiting to be followed, with their texts and their edits.
type Frontier {
  queue: Heap<Label> = Heap(),
  turns: Int = 0,
  texts: Trie = Trie.new(),
  trail: List<TrailEdit> = [],
}

fn Frontier.begin_at(edit self, start: Size) {
  @texts.clear()
  @trail.clear()
  progress = Progress { at: start }
  @queue.push(Label { progress, text: trie.root, cost: 0, last_edit: none }, comes_first)
}

fn Frontier.next(edit self) -> Label? { @queue.pop(comes_first) }

// Queues what the step makes of the label's reading.
inline fn Frontier.add(edit self, label: Label, step: Step) {
  text = @texts.extend(label.text, step.meant)
  var next = Label { ..label, progress: step.to, text, cost: step.cost }
  if step.entry is some(entry) {
    @trail.push(TrailEdit { at: label.progress.at, entry, previous: label.last_edit })
    next.last_edit = @trail.size - 1
  }

  for term in step.terms {
    @turns += 1
    next.turn = @turns
    next.progress.term = term
    @queue.push(next, comes_first)
  }
}

// Of two ways to one text, only the first is followed. So equal costs take turns, or whatever else
// happened to be in the queue would choose between them.
fn comes_first(a: Label, b: Label) -> Bool { (a.cost, a.turn) < (b.cost, b.turn) }

// Admits the first few different texts that come for each key. Keys are numbered so that each is
// hashed only once.
type Quota<K: Key + Copy + Owned> {
  admitted: Set<(Size, Size)> = Set(),
  shares: Map<K, Share> = Map(),
  has_refused: Bool = false,
}

data Share { id: Size, count: Int = 0 }

fn Quota.admit(edit self, key: K, text: Size, limit: Int) -> Bool {
  fresh = Share { id: @shares.size }
  edit share = @shares.get_or_insert(key, fresh)
  if share.count == limit or not @admitted.add((share.id, text)) {
    @has_refused = true
    return false
  }

  share.count += 1
  true
}

fn Quota.clear(edit self) {
  @admitted.clear()
  @shares.clear()
  @has_refused = false
}
