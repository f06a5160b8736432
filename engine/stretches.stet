// Ranks the readings of a stretch, which is a run of text that overlapping candidates compete for.

import ./changes { Change }
import ./ranges { Range }
import ./search { Candidate }
import ./trie { Trie }

// Candidates in order of their starts. As they're gathered, each overlaps or touches an earlier
// one.
pub type Stretch {
  pub readonly start: Size,
  pub readonly end: Size,
  pub readonly candidates: List<Candidate>,
}

// Adds the candidates to the open stretch, or begins one with them.
pub fn gather(edit open: Stretch?, take candidates: List<Candidate>) {
  for candidate in take candidates {
    if edit open is some(stretch) { stretch.add(candidate) } else { open = Stretch.of(candidate) }
  }
}

fn Stretch.of(take first: Candidate) -> Stretch {
  Stretch { start: first.change.start, end: first.change.end, candidates: [first] }
}

fn Stretch.add(edit self, take candidate: Candidate) {
  @end = max(@end, candidate.change.end)
  @candidates.push(candidate)
}

// They have to be in order, and inside the stretch.
pub fn Stretch.set_candidates(edit self, take candidates: List<Candidate>) {
  @candidates = candidates
}

// Returns each offset where a candidate starts, in order.
pub fn Stretch.starts(self) -> List<Size> {
  var starts = @candidates.map(candidate => candidate.change.start)
  starts.dedup()
  starts
}

pub fn Stretch.starting_at(self, start: Size) -> edit [Candidate] {
  @candidates[@count_before(start)..@count_before(start + 1)]
}

// Returns the part that's inside the range, which has to be a candidate's.
pub fn Stretch.within(self, range: Range) -> Stretch {
  Range { start, end } = range
  nearby = @candidates[@count_before(start)..@count_before(end)]
  Stretch { start, end, candidates: nearby.filter(candidate => candidate.change.end <= end) }
}

// Drops each candidate that's a smaller part of one of these ranges.
pub fn Stretch.drop_parts_of(edit self, ranges: [Range]) {
  var is_part = List.filled(@candidates.size, false)
  for range in ranges {
    for at in @count_before(range.start)..@count_before(range.end) {
      change = @candidates[at].change
      if change.end <= range.end and change.range() != range { is_part[at] = true }
    }
  }

  var kept = List<Candidate>()
  for at, candidate in replace(edit @candidates, []) {
    if not is_part[at] { kept.push(candidate) }
  }

  @candidates = kept
}

fn Stretch.count_before(self, start: Int) -> Int {
  @candidates.partition_point(candidate => candidate.change.start < start)
}

// One way to read a whole stretch.
pub data Plan { repaired: Int, cost: Int, changes: List<Change> }

// Whether one change takes in all of the range.
pub fn Plan.covers(self, range: Range) -> Bool {
  next = @changes.partition_point(change => change.end < range.end)
  @changes.get(next) is some(change) and change.start <= range.start
}

// A plan for the stretch up to some offset. `text` is its node in a trie of the readings so far,
// and `last_link` is in a list of links.
data Partial { repaired: Int, cost: Int, text: Size, last_link: Size? }

data Link { candidate: Size, previous: Size? }

// Returns the cheapest plans among those that repair the most broken pieces, cheapest first. No two
// give the same text.
pub fn Stretch.best_plans(self, scan: Str, max_plans: Int) -> List<Plan> {
  stops = @starts() + [@end]
  last = stops.size - 1

  var best = List.filled(stops.size, List<Partial>()), texts = Trie.new(), links = List<Link>()
  best[0].push(Partial { repaired: 0, cost: 0, text: trie.root, last_link: none })

  var next = 0
  for stop in 0..last {
    partials = replace(edit best[stop], [])
    for partial in partials {
      text = texts.extend(partial.text, scan[stops[stop]..stops[stop + 1]])
      keep_best(edit best[stop + 1], Partial { ..partial, text }, max_plans)
    }

    while @candidates.get(next) is some(candidate) and candidate.change.start == stops[stop] {
      change = candidate.change

      // Two changes that touched could run their words together, so the next starts past the end.
      target = min(stops.partition_point(at => at <= change.end), last)
      for partial in partials {
        changed = texts.extend(partial.text, change.reading)
        links.push(Link { candidate: next, previous: partial.last_link })
        longer = Partial {
          repaired: partial.repaired + candidate.repaired,
          cost: partial.cost + change.cost,
          text: texts.extend(changed, scan[change.end..stops[target]]),
          last_link: links.size - 1,
        }

        keep_best(edit best[target], longer, max_plans)
      }

      next += 1
    }
  }

  most = best[last][0].repaired
  best[last].filter(partial => partial.repaired == most).map(partial => @plan_of(partial, links))
}

// Adds a partial plan to a ranked list, which keeps the best few that have different texts.
fn keep_best(edit ranked: List<Partial>, partial: Partial, limit: Int) {
  if ranked.find_where(other => other.text == partial.text) is some(at) {
    if not partial.beats(ranked[at]) { return }
    ranked.remove(at)
  }

  ranked.insert(ranked.partition_point(other => not partial.beats(other)), partial)
  ranked.truncate(limit)
}

fn Partial.beats(self, other: Partial) -> Bool {
  @repaired > other.repaired or (@repaired == other.repaired and @cost < other.cost)
}

fn Stretch.plan_of(self, partial: Partial, links: [Link]) -> Plan {
  var changes = List<Change>(), next = partial.last_link
  while next is some(link) {
    changes.push(@candidates[links[link].candidate].change)
    next = links[link].previous
  }

  changes.reverse()
  Plan { repaired: partial.repaired, cost: partial.cost, changes }
}
