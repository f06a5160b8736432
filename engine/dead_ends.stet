// Remembers, from one start to the next, the states of a search that lead to no finished term.
//
// With `[@ ]+ LTD`, the search from each word of a line of capitals would otherwise walk all the
// rest of the line. Starting later allows no new step, so what was dead stays dead.

// A search that stops within this many bytes is cheaper to repeat than to remember.
const short_walk = 32

data Visit<S: Key + Copy + Owned> { state: S, at: Size, cost: Int }

// `costs` has the lowest cost at which each state is known to be dead. None is past `furthest`.
pub type DeadEnds<S: Key + Copy + Owned> {
  costs: Map<S, Int> = Map(),
  furthest: Size = 0,
  start: Size = 0,
  is_restricted: Bool = false,
  last_term_end: Size = 0,
  visits: List<Visit<S>> = [],
}

pub fn DeadEnds.new() -> DeadEnds<S> { DeadEnds {} }

// The search before this one has to have run to its end. A restricted one refuses steps that a
// later one may take, so nothing is learned from it.
pub fn DeadEnds.begin_at(edit self, start: Size, is_restricted: Bool) {
  require start >= @start

  for Visit { state, at, cost } in @visits {
    if at <= @last_term_end { continue }
    edit lowest = @costs.get_or_insert(state, cost)
    lowest = min(lowest, cost)
    @furthest = max(@furthest, at)
  }

  if start > @furthest and not @costs.is_empty() { @costs = Map() }
  @visits.clear()
  (@start, @last_term_end, @is_restricted) = (start, start, is_restricted)
}

// Returns whether it's worth going on from this state, which is at offset `at` of the scan.
pub fn DeadEnds.visit(edit self, state: S, at: Size, cost: Int) -> Bool {
  if at <= @furthest and @costs.get(state) is some(lowest) and lowest <= cost { return false }
  if at - @start > short_walk and not @is_restricted { @visits.push(Visit { state, at, cost }) }
  true
}

pub fn DeadEnds.finish_term(edit self, at: Size) { @last_term_end = max(@last_term_end, at) }
