// Searches for near misses: the dates and codes that the confusions could make of a text, if known
// words and numbers weren't protected.
//
// It walks as the module search does, but reads just one term, never puts in a lost digit or closes
// a space in a figure, and breaks ties by byte order, as the suggestions do.

import unicode
import ./changes { Part }
import ./confusions { Confusion, Entry }
import ./contexts { Context }
import ./corrections { Reading }
import ./cut_figures { SinceDigit }
import ./dead_ends { DeadEnds }
import ./digits { DigitEffect }
import ./gaps { Gap, dropped_spaces, points }
import ./lexicon { Spot }
import ./limits { ReadingCount }
import ./lineups { pairs_by_likeness }
import ./ordered_trie { OrderedTrie }
import ./ranges { Range }
import ./scopes { Kinds, Scope }
import ./terms { Term }
import ./trie

// A way to read this part of the scan.
pub data NearMiss { range: Range, reading: Reading }

// Everything that decides how a partial reading can go on.
data State {
  at: Size,
  term: Term = Term {},
  must_reach: Int = 0,
  effect: DigitEffect = DigitEffect {},
  kinds: Kinds = Kinds {},
  figure: Figure = :outside,
  since_digit: SinceDigit = SinceDigit {},
}

// A partial reading. `text` is its node in `NearMissSearch.texts`.
data Label { state: State, text: Size, cost: Int }

// The inputs, and working space that's reused from one start to the next.
pub type NearMissSearch {
  context: Context,
  max_readings: ReadingCount,
  joints: List<Char> = [],
  queue: Heap<Label> = Heap(),
  texts: OrderedTrie = OrderedTrie.new(),
  followed: Map<State, List<Label>> = Map(),
  dead_ends: DeadEnds<State> = DeadEnds.new(),
}

pub fn NearMissSearch.new(context: Context, max_readings: ReadingCount) -> NearMissSearch {
  NearMissSearch { context, max_readings }
}

// Returns readings that begin where the scope does, and aren't the text as it stands. For each end
// they include the first `max_readings`, by cost and then byte order, whatever text comes after.
// None of them would cut a figure if it had these joints.
pub fn NearMissSearch.misses_from(
  edit self,
  protected: Scope,
  take joints: List<Char> = [],
) -> List<NearMiss> {
  scope = protected.unprotected()
  @dead_ends.begin_at(scope.start, is_restricted: not joints.is_empty())
  @joints = joints
  @texts.clear()
  @followed.clear()
  @enqueue(Label { state: State { at: scope.start }, text: trie.root, cost: 0 })

  var found = List<NearMiss>(), offered = Set<(Size, Size)>()
  while @queue.pop((a, b) => comes_first(a, b, @texts)) is some(label) {
    if not @admit(label) { continue }

    end = label.state.at
    if not @dead_ends.visit(label.state, end, label.cost) { continue }
    if label.state.term.may_end(@context.patterns.all) { @dead_ends.finish_term(end) }

    if @may_end(scope, label.state) and offered.add((end, label.text)) and label.cost > 0 {
      reading = Reading { text: @texts.spelling(label.text), cost: label.cost }
      found.push(NearMiss { range: Range { start: scope.start, end }, reading })
    }

    @keep_character(label)
    index = @context.index
    index.each_match(@context.scan[end..], id => @use_confusion(scope, label, index.entries[id]))
  }

  found
}

// Each step raises the cost or the offset, so a state's labels are all queued before any that costs
// as much is taken.
fn comes_first(a: Label, b: Label, texts: OrderedTrie) -> Bool {
  if (a.cost, a.state.at) != (b.cost, b.state.at) {
    return (a.cost, a.state.at) < (b.cost, b.state.at)
  }

  texts.precedes(a.text, b.text)
}

// A label is followed unless enough others are sure to stay ahead of it, which 1 isn't of 11, since
// 12 comes after 112. There's room for one more than is listed, as one may be the scan itself.
fn NearMissSearch.admit(edit self, label: Label) -> Bool {
  edit earlier = @followed.get_or_insert(label.state, [])
  if earlier.any(other => other.text == label.text) { return false }

  ahead =
    earlier.count(other => other.cost < label.cost or not @texts.is_prefix(other.text, label.text))
  if ahead > @max_readings { return false }
  earlier.push(label)
  true
}

fn NearMissSearch.may_end(self, scope: Scope, state: State) -> Bool {
  State { at, term, must_reach, kinds, .. } = state
  if not term.may_end(@context.patterns.all) or at < must_reach { return false }

  covered = scope.pieces_up_to(at, term) else return false

  // Only a broken run of letters may be a plain number, and it needs no digit or sign to show it.
  if not term.has_code() {
    return covered is [piece] and piece.is_broken() and piece.has_letter_run
  }

  not covered.is_empty()
    and kinds.may_explain(Kinds {}.plus(@context.scan[scope.start..at]), term.is_signed())
}

fn NearMissSearch.keep_character(edit self, label: Label) {
  at = label.state.at
  (_, size) = @context.scan.bytes.decode_char(at) else return
  @follow(label, @context.scan[at..at + size], @context.scan[at..at + size], [])
}

fn NearMissSearch.use_confusion(edit self, scope: Scope, label: Label, entry: Entry) {
  Entry { confusion, effect, lost } = entry
  if confusion.cost > @context.max_cost - label.cost or not lost.is_empty() { return }

  var next = Label { ..label, cost: label.cost + confusion.cost }
  next.state.effect = label.state.effect.plus(effect)
  if not next.state.effect.is_safe() { return }

  reach = scope.reach_for(label.state.at, confusion) else return
  next.state.must_reach = max(label.state.must_reach, reach)
  Confusion { seen, meant, .. } = confusion
  @follow(next, seen, meant, dropped_spaces(Part { seen, meant }))
}

// Reads `seen` as `text`, in which these spaces were closed, and queues the label wherever that
// leads.
fn NearMissSearch.follow(edit self, label: Label, seen: Str, text: Str, closed: [Gap]) {
  var terms: List<Term> = [label.state.term]
  for c in text.chars {
    terms = terms.flat_map(term => {
      var spots = List<Spot>()
      @context.patterns.all.step(term.spot, c, edit spots)
      spots.map(spot => term.plus(c, seen, spot))
    })
  }

  if terms.is_empty() { return }

  var state = label.state
  state.figure = state.figure.plus(text, closed) else return
  if not @joints.is_empty() {
    state.since_digit = state.since_digit.plus(pairs_by_likeness(seen, text), @joints) else return
  }

  state.at += seen.size
  state.kinds = state.kinds.plus(text)
  if state.at >= state.must_reach { state.must_reach = 0 }
  node = @texts.extend(label.text, text)
  for term in terms {
    @enqueue(Label { ..label, state: State { ..state, term }, text: node })
  }
}

fn NearMissSearch.enqueue(edit self, label: Label) {
  @queue.push(label, (a, b) => comes_first(a, b, @texts))
}

// For a reading that isn't finished: whether it ends in a digit, points and commas aside, and if so
// whether a space has been closed since.
type Figure = outside | inside | after_space

// Returns the figure after `text`, in which these spaces were closed, or none if that joins two
// digits.
fn Figure.plus(self, text: Str, closed: [Gap]) -> Figure? {
  var now = self
  for (offset, c) in unicode.char_indices(text) {
    if now == :inside and closed.any(gap => gap.start == offset) { now = :after_space }
    if unicode.is_digit(c) {
      if now == :after_space { return none }
      now = :inside
    } else if not points.has(text[offset]) {
      now = :outside
    }
  }

  if now == :inside and closed.any(gap => gap.start == text.size) { :after_space } else { now }
}
