// Searches for near misses: the dates and codes that the confusions could make of a text, if known
// words and numbers weren't protected.
//
// It takes the steps of walkers.stet, through the patterns alone. Its readings aren't sifted
// afterward, so it refuses a step that closes a space in a figure or cuts one. It keeps no edits,
// and takes readings of equal cost in byte order, as the suggestions do.

import unicode
import ./changes { Part }
import ./contexts { Context }
import ./corrections { Reading }
import ./cut_figures { SinceDigit }
import ./dead_ends { DeadEnds }
import ./gaps { Gap, dropped_spaces, points }
import ./limits { ReadingCount }
import ./lineups { pairs_by_likeness }
import ./ordered_trie { OrderedTrie }
import ./ranges { Range }
import ./scopes { Kinds, Scope }
import ./trie
import ./walkers { Progress, Step, Walker }

// A way to read this part of the scan.
pub data NearMiss { range: Range, reading: Reading }

// Everything that decides how a partial reading can go on.
data State {
  progress: Progress,
  figure: Figure = :outside,
  since_digit: SinceDigit = SinceDigit {},
}

// Returns the state once this step is taken, or none if that would join two figures or cut one.
fn State.after(self, step: Step, joints: [Char]) -> State? {
  Step { seen, meant, .. } = step
  closed = if step.entry is none { [] } else { dropped_spaces(Part { seen, meant }) }
  var next = State { ..self, progress: step.to, figure: try @figure.plus(meant, closed) }
  if not joints.is_empty() {
    next.since_digit = try @since_digit.plus(pairs_by_likeness(seen, meant), joints)
  }

  next
}

// A partial reading. `text` is its node in `NearMissSearch.texts`.
data Label { state: State, text: Size, cost: Int }

// The inputs, and working space that's reused from one start to the next.
pub type NearMissSearch {
  context: Context,
  max_readings: ReadingCount,
  walker: Walker,
  queue: Heap<Label> = Heap(),
  texts: OrderedTrie = OrderedTrie.new(),
  followed: Map<State, List<Label>> = Map(),
  dead_ends: DeadEnds<State> = DeadEnds.new(),
}

pub fn NearMissSearch.new(context: Context, max_readings: ReadingCount) -> NearMissSearch {
  NearMissSearch {
    context,
    max_readings,
    walker: Walker.new(context, context.patterns.all, :near_miss),
  }
}

// Returns readings that begin where the scope does, and aren't the text as it stands. For each end
// they include the first `max_readings`, by cost and then byte order, whatever text comes after.
// None of them would cut a figure if it had these joints.
pub fn NearMissSearch.misses_from(
  edit self,
  protected: Scope,
  joints: [Char] = [],
) -> List<NearMiss> {
  scope = protected.unprotected()
  @dead_ends.begin_at(scope.start, is_restricted: not joints.is_empty())
  @texts.clear()
  @followed.clear()
  first = State { progress: Progress { at: scope.start } }
  enqueue(edit @queue, Label { state: first, text: trie.root, cost: 0 }, @texts)

  var found = List<NearMiss>(), offered = Set<(Size, Size)>()
  while @queue.pop((a, b) => comes_first(a, b, @texts)) is some(label) {
    if not @admit(label) { continue }

    progress = label.state.progress
    end = progress.at
    if not @dead_ends.visit(label.state, end, label.cost) { continue }
    if progress.term.may_end(@context.patterns.all) { @dead_ends.finish_term(end) }

    if @may_end(scope, progress) and offered.add((end, label.text)) and label.cost > 0 {
      reading = Reading { text: @texts.spelling(label.text), cost: label.cost }
      found.push(NearMiss { range: Range { start: scope.start, end }, reading })
    }

    @go_on(scope, label, joints)
  }

  found
}

// Each step raises the cost or the offset, so a state's labels are all queued before any that costs
// as much is taken.
fn comes_first(a: Label, b: Label, texts: OrderedTrie) -> Bool {
  if (a.cost, a.state.progress.at) != (b.cost, b.state.progress.at) {
    return (a.cost, a.state.progress.at) < (b.cost, b.state.progress.at)
  }

  texts.precedes(a.text, b.text)
}

// A label is followed unless enough others are sure to stay ahead of it, which 1 isn't of 11, since
// 12 comes after 112. There's room for one more than is listed, as one may be the scan itself.
fn NearMissSearch.admit(edit self, label: Label) -> Bool {
  edit earlier = @followed.get_or_insert(label.state, [])
  if earlier.any(other => other.text == label.text) { return false }

  ahead =
    earlier.count(other => other.cost < label.cost or not @texts.is_prefix(other.text, label.text))
  if ahead > @max_readings { return false }
  earlier.push(label)
  true
}

fn NearMissSearch.may_end(self, scope: Scope, progress: Progress) -> Bool {
  if not progress.may_end(@context.patterns.all) { return false }

  Progress { at, term, kinds, .. } = progress
  covered = scope.pieces_up_to(at, term) else return false

  // Only a broken run of letters may be a plain number, and it needs no digit or sign to show it.
  if not term.has_code() {
    return covered is [piece] and piece.is_broken() and piece.has_letter_run
  }

  not covered.is_empty()
    and kinds.may_explain(Kinds {}.plus(@context.scan[scope.start..at]), term.is_signed())
}

fn NearMissSearch.go_on(edit self, scope: Scope, label: Label, joints: [Char]) {
  @walker.each_step(scope, label.state.progress, label.cost, step => {
    state = label.state.after(step, joints) else return
    var next = Label { state, text: @texts.extend(label.text, step.meant), cost: step.cost }
    for term in step.terms {
      next.state.progress.term = term
      enqueue(edit @queue, next, @texts)
    }
  })
}

fn enqueue(edit queue: Heap<Label>, label: Label, texts: OrderedTrie) {
  queue.push(label, (a, b) => comes_first(a, b, texts))
}

// For a reading that isn't finished: whether it ends in a digit, points and commas aside, and if so
// whether a space has been closed since.
type Figure = outside | inside | after_space

// Returns the figure after `text`, in which these spaces were closed, or none if that joins two
// digits.
fn Figure.plus(self, text: Str, closed: [Gap]) -> Figure? {
  var now = self
  for (offset, c) in unicode.char_indices(text) {
    if now == :inside and closed.any(gap => gap.start == offset) { now = :after_space }
    if unicode.is_digit(c) {
      if now == :after_space { return none }
      now = :inside
    } else if not points.has(text[offset]) {
      now = :outside
    }
  }

  if now == :inside and closed.any(gap => gap.start == text.size) { :after_space } else { now }
}
