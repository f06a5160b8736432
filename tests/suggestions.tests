// What a doubt's suggestions say and cost, and which of them are listed.

import random
import scanfix { Confusion, Corrector, Limits }
import ../engine/digits { lines_up, swaps_digits }
import ./helpers/messy
import ./helpers/setups { Setup, reports }

test "a close call suggests its readings, cheapest first and then in byte order" {
  expect reports.reviewed("the rnodern Zaphod\nthe oat")
    == "the modern Zaphod\nthe oat [Zaphod: broken] [oat: close_call broken; cat at 4; eat at 4]"
  expect Setup { ..reports, more_words: ["bat"], more_costs: [("o", "b", 5)] }.reviewed("oat")
    == "oat [oat: close_call broken; cat at 4; eat at 4; bat at 5]"
}

test "what the corrected text already has isn't suggested" {
  setup = Setup { ..reports, more_words: ["modem"], more_costs: [("rn", "m", 1)] }
  expect setup.reviewed("rnodern") == "modern [rnodern: close_call; modem at 2]"
}

test "a suggestion keeps the doubt's other changes, and counts their cost" {
  setup = Setup {
    ..reports,
    more_patterns: [:code("#+KG")],
    more_words: ["kg"],
    max_cost: 7,
    margin: 0,
  }

  expect setup.reviewed("$ 1O.50 KG")
    == "$ 10.50 KG [$ 1O.50 KG: near_miss; $ 10.50KG at 7; $10.50 KG at 7]"
}

test "a suggestion that keeps other changes may cost more than the limit" {
  [doubt] = reports.review("$ 1O,31/02/2O24").doubts else panic("expected one")
  expect doubt.suggestions.map(each => "{each.text} at {each.cost}") == ["$10.31/02/2024 at 12"]
}

test "a suggestion that overlaps a part of a change puts the rest of that back" {
  setup = Setup { ..reports, more_patterns: [:code("$#+-@")], more_costs: [("o", "Q", 1)] }
  expect setup.reviewed("$5-o ut") == "$5-out [$5-o ut: near_miss; $5-Q ut at 1]"
}

test "a suggestion that's both a close call's and a near miss's is given once" {
  setup = Setup { ..reports, more_costs: [("B", "8", 2), ("B", "3", 2)] }
  expect setup.reviewed("$1B.00")
    == "$1B.00 [$1B.00: close_call broken near_miss; $13.00 at 2; $18.00 at 2]"
}

test "where there are too many suggestions to list, the first in byte order are kept" {
  setup = Setup {
    ..reports,
    more_words: ["xxx"],
    patterns: [:code("$#+[.:]#")],
    more_costs: [("x", "7", 1), ("x", "1", 1), ("x", "", 1)],
    max_cost: 3,
    margin: 0,
    max_readings: 2,
  }

  expect setup.reviewed("$xxx.5") == "$xxx.5 [$xxx.5: near_miss; $1.5 at 3; $11.5 at 3]"
  expect setup.reviewed("$xxx:5") == "$xxx:5 [$xxx:5: near_miss; $111:5 at 3; $117:5 at 3]"
}

test "no limit is too large for the suggestions" {
  setup = Setup {
    ..reports,
    more_patterns: [:code("#-[a-z]+")],
    more_costs: [("", "a", 1)],
    max_cost: Int.max_value(),
    margin: Int.max_value(),
    max_readings: 2,
  }

  expect setup.reviewed("1 -") == "1 - [1 -: near_miss; 1-a at 6; 1-aa at 7]"
}

// Whether the confusions can read `seen` as `reading` at exactly this cost.
fn can_read(seen: Str, reading: Str, cost: Int, confusions: [Confusion]) -> Bool {
  var reached = Set<(Int, Int, Int)>(), waiting: List<(Int, Int, Int)> = [(0, 0, 0)]
  while waiting.pop() is some((from, to, spent)) {
    if spent > cost or not reached.add((from, to, spent)) { continue }
    if seen.get(from) is some(byte) and reading.get(to) == byte {
      waiting.push((from + 1, to + 1, spent))
    }

    for each in confusions {
      if seen.bytes[from..].starts_with(each.seen) and reading.bytes[to..].starts_with(each.meant) {
        waiting.push((from + each.seen.size, to + each.meant.size, spent + each.cost))
      }
    }
  }

  reached.has((seen.size, reading.size, cost))
}

test "a suggestion is made of listed confusions at its cost, and changes no digit" (seed: u64) {
  set_time_limit(120s)
  var rng = random.new(seed)
  confusions = messy.some_confusions(edit rng)
  limits = Limits { max_cost: rng.below(6), margin: rng.below(3) }
  corrector = Corrector.new(messy.words, messy.patterns + [:code("[#٣]+")], confusions, limits)
  for _ in 0..20 {
    scan = messy.some_text(edit rng, 12)
    for doubt in corrector.review(scan).doubts {
      expect doubt.line == 1 + scan[..doubt.start].count("\n")
      for suggestion in doubt.suggestions {
        expect can_read(doubt.seen, suggestion.text, suggestion.cost, confusions)

        // Elsewhere a suggestion may hold several changes, of which one adds a digit and one drops.
        if doubt.seen != doubt.corrected or doubt.reasons.has(:close_call) { continue }
        expect not swaps_digits(doubt.seen, suggestion.text)
          or lines_up(doubt.seen, suggestion.text)
        expect suggestion.cost <= limits.max_cost
      }
    }
  }
}
