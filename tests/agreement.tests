// Compares the package with the model, on short scans that are dense with doubt.

import random
import scanfix { Confusion, Corrector, Limits, Pattern }
import ./model

const fragments: List<Str> = ["a", "b", "ab", "x", "x", "1", "7", " ", " ", " ", "-"]

const pairs: List<(Str, Str)> = [
  ("x", "a"),
  ("x", "b"),
  ("x", "1"),
  ("x", "7"),
  ("x", ""),
  ("x", " "),
  ("x", "a b"),
  ("xx", "b"),
  ("a", "b"),
  ("b", "1"),
  ("ab", "b"),
  ("1", "a"),
  ("7", "b"),
  ("1", ""),
  ("", "7"),
  ("", "a"),
  ("", " "),
  (" ", ""),
  (" ", "-"),
  ("-", ""),
  ("-", "b"),
  ("x ", "a"),
]

data Tally { changes: Int = 0, across_spaces: Int = 0, ties: Int = 0, near_misses: Int = 0 }

fn compare(
  corrector: Corrector,
  confusions: [Confusion],
  limits: Limits,
  scan: Str,
  edit tally: Tally,
) {
  correction = corrector.correct(scan)
  var text = "", at = 0, calls = 0
  for stretch in model.stretches_of(scan, confusions, limits) {
    best = stretch.readings[0]
    is_tied = stretch.readings.count(reading => reading.cost == best.cost) > 1
    text.add(scan[at..stretch.start])
    text.add(if is_tied { scan[stretch.start..stretch.end] } else { best.text[..] })
    at = stretch.end

    close = stretch.readings.filter(reading => reading.cost <= best.cost + limits.margin)
    if close.size < 2 { continue }

    call = correction.close_calls[calls]
    calls += 1
    expect (call.start, call.end, call.outcome == :tied) == (stretch.start, stretch.end, is_tied)

    // Where the list is cut short among equal costs, either reading may be the one that's left out.
    expect call.readings.map(reading => reading.cost)
      == close.first_items(limits.max_readings).map(reading => reading.cost)
    expect Set.of(call.readings.map(reading => reading.text)).size == call.readings.size
    for reading in call.readings {
      expect close.any(other => other.text == reading.text and other.cost == reading.cost)
    }

    if is_tied { tally.ties += 1 } else { tally.near_misses += 1 }
  }

  expect (scan, correction.text) == (scan, text + scan[at..])
  expect correction.close_calls.size == calls
  tally.changes += correction.changes.size
  tally.across_spaces += correction.changes.count(change => change.seen.has(' '))
}

fn compare_at_random(seed: u64, edit tally: Tally) {
  var rng = random.new(seed), confusions = List<Confusion>()
  for (seen, meant) in pairs {
    if rng.below(5) < 2 {
      confusions.push(Confusion { seen, meant, cost: 1 + rng.below(3) })
    }
  }

  limits = Limits { max_cost: rng.below(5), margin: rng.below(3), max_readings: 2 + rng.below(3) }
  patterns = model.shapes.map(shape => Pattern.code(shape))
  corrector = Corrector.new(model.words, patterns, confusions, limits)
  for _ in 0..5 {
    scan = List.filled_by(1 + rng.below(7), _ => fragments[rng.below(fragments.size)]).join("")
    compare(corrector, confusions, limits, scan, edit tally)
  }
}

test "the package agrees with the model" (seed: u64) {
  set_time_limit(120s)
  var tally = Tally {}
  compare_at_random(seed, edit tally)
}

test "the comparison reaches every kind of outcome" {
  set_time_limit(120s)
  var tally = Tally {}
  for seed in 0..3000 { compare_at_random(u64(seed), edit tally) }
  expect tally.changes > 100
    and tally.across_spaces > 20
    and tally.ties > 50
    and tally.near_misses > 20
}

test "a tie that's too long to list doesn't pass for a tie between codes" {
  confusions = [("x", "1"), ("x", "7"), ("x", "b"), (" ", "-")].map(((seen, meant)) => Confusion {
    seen,
    meant,
    cost: 2,
  })

  limits = Limits { max_cost: 4, margin: 0, max_readings: each(2, 3) }
  corrector =
    Corrector.new(model.words, model.shapes.map(shape => Pattern.code(shape)), confusions, limits)
  expect corrector.correct("7 x").text == "7 b"
}
