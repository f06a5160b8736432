// What must never happen, on messier input than the model's. Every call is also audited, so these
// fail if the search ever offers a change that the audit refuses.

import random
import scanfix { Confusion, Corrector, Decision, Limits }
import ../engine/digits { lines_up, swaps_digits }
import ./helpers/messy

test "any text gets an answer that passes the audit" (seed: u64, scan: Text) {
  var rng = random.new(seed)
  corrector = messy.some_corrector(edit rng)
  expect corrector.correct(scan) succeeds
  for _ in 0..20 {
    messy = messy.some_text(edit rng, 12)
    correction = corrector.correct(messy)
    expect (correction.text == messy) == correction.changes.is_empty()
  }
}

test "so does one whose plain numbers may be repaired" (seed: u64) {
  var rng = random.new(seed)
  corrector = messy.some_corrector(edit rng, [:code(each("[#٣]+", "#+ a?", "[# ]+"))])
  for _ in 0..20 {
    expect corrector.correct(messy.some_text(edit rng, 12)) succeeds
  }
}

test "a text with nothing wrong comes back untouched" (seed: u64) {
  var rng = random.new(seed), scan = ""
  sound = messy.words + ["A17", "1-7", "7/1", "71", "1,117.71", "AÉ"]
  gaps = [" ", ", ", "\n", " - ", ") ("]
  for _ in 0..20 {
    scan.add(sound[rng.below(sound.size)] + gaps[rng.below(gaps.size)])
  }

  correction = messy.some_corrector(edit rng).correct(scan)
  expect correction.text == scan and correction.close_calls.is_empty()
}

// Whether the confusions can read `seen` as `reading` at exactly this cost.
fn can_read(seen: Str, reading: Str, cost: Int, confusions: [Confusion]) -> Bool {
  var reached = Set<(Int, Int, Int)>(), waiting: List<(Int, Int, Int)> = [(0, 0, 0)]
  while waiting.pop() is some((from, to, spent)) {
    if spent > cost or not reached.add((from, to, spent)) { continue }
    if seen.get(from) is some(byte) and reading.get(to) == byte {
      waiting.push((from + 1, to + 1, spent))
    }

    for each in confusions {
      if seen.bytes[from..].starts_with(each.seen) and reading.bytes[to..].starts_with(each.meant) {
        waiting.push((from + each.seen.size, to + each.meant.size, spent + each.cost))
      }
    }
  }

  reached.has((seen.size, reading.size, cost))
}

test "a suggestion is made of listed confusions at its cost, and changes no digit" (seed: u64) {
  set_time_limit(120s)
  var rng = random.new(seed)
  confusions = messy.some_confusions(edit rng)
  limits = Limits { max_cost: rng.below(6), margin: rng.below(3) }
  corrector = Corrector.new(messy.words, messy.patterns + [:code("[#٣]+")], confusions, limits)
  for _ in 0..20 {
    scan = messy.some_text(edit rng, 12)
    for doubt in corrector.review(scan).doubts {
      expect doubt.line == 1 + scan[..doubt.start].count("\n")
      for suggestion in doubt.suggestions {
        expect can_read(doubt.seen, suggestion.text, suggestion.cost, confusions)

        // Elsewhere a suggestion may hold several changes, of which one adds a digit and one drops.
        if doubt.seen != doubt.corrected or doubt.reasons.has(:close_call) { continue }
        expect not swaps_digits(doubt.seen, suggestion.text)
          or lines_up(doubt.seen, suggestion.text)
        expect suggestion.cost <= limits.max_cost
      }
    }
  }
}

test "putting every doubt back leaves just the changes that weren't doubted" (
  seed: u64,
  odd: Text,
) {
  set_time_limit(120s)
  var rng = random.new(seed)
  corrector = messy.some_corrector(edit rng, [:code("[#٣]+")])
  for scan in List.filled_by(20, _ => messy.some_text(edit rng, 12)) + [odd] {
    review = corrector.review(scan)
    expect review.correction == corrector.correct(scan)

    var expected = copy scan
    for change in reverse review.correction.changes {
      if review.doubts.any(doubt => doubt.start < change.end and change.start < doubt.end) {
        continue
      }

      expected = "{expected[..change.start]}{change.reading}{expected[change.end..]}"
    }

    decisions = List.filled_by(review.doubts.size, doubt => Decision { doubt, choice: :scanned })
    expect (scan, review.settle(decisions)) == (scan, expected)
  }
}
