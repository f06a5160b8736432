// What must never happen, on messier input than the model's. Every call is also audited, so these
// fail if the search ever offers a change that the audit refuses.

import random
import scanfix { Confusion, Corrector, Decision, Limits, Pattern }
import ../engine/digits { lines_up, swaps_digits }
import ./helpers/confusion_lists { at_cost, at_random_costs }

const words: List<Str> = ["a", "é", "aé", "a'a", "a a", "a.", ".a", "&", "ß", "a1", "字"]
const patterns: List<Pattern> = [:code("@#+"), :code("#[.-]#?"), :code("a? ?#"), :date("D/M")]

const fragments: List<Str> = [
  "",
  "a",
  "A",
  "é",
  "e\u{301}",
  "s",
  "字",
  "1",
  "7",
  "٣",
  " ",
  "\n",
  "\u{a0}",
  ".",
  ",",
  "'",
  "-",
  "/",
  "&",
]

fn some_text(edit rng: random.Rng, max_fragments: Int) -> Text {
  List.filled_by(1 + rng.below(max_fragments), _ => fragments[rng.below(fragments.size)]).join("")
}

fn some_confusions(edit rng: random.Rng) -> List<Confusion> {
  var confusions = List<Confusion>()
  for _ in 0..40 {
    confusion = Confusion {
      seen: some_text(edit rng, 2),
      meant: some_text(edit rng, 2),
      cost: 1 + rng.below(3),
    }

    _ = Corrector.new([], [], [confusion], Limits { max_cost: 0, margin: 0 }) catch _ { continue }
    confusions.push(confusion)
  }

  confusions
}

fn some_corrector(edit rng: random.Rng, more_patterns: [Pattern] = []) -> Corrector {
  Corrector.new(words, patterns + more_patterns, some_confusions(edit rng), Limits {
    max_cost: rng.below(6),
    margin: rng.below(3),
  })
}

test "any text gets an answer that passes the audit" (seed: u64, scan: Text) {
  var rng = random.new(seed)
  corrector = some_corrector(edit rng)
  expect corrector.correct(scan) succeeds
  for _ in 0..20 {
    messy = some_text(edit rng, 12)
    correction = corrector.correct(messy)
    expect (correction.text == messy) == correction.changes.is_empty()
  }
}

test "so does one whose plain numbers may be repaired" (seed: u64) {
  var rng = random.new(seed)
  corrector = some_corrector(edit rng, [:code(each("[#٣]+", "#+ a?", "[# ]+"))])
  for _ in 0..20 { expect corrector.correct(some_text(edit rng, 12)) succeeds }
}

test "a text with nothing wrong comes back untouched" (seed: u64) {
  var rng = random.new(seed), scan = ""
  sound = words + ["A17", "1-7", "7/1", "71", "1,117.71", "AÉ"]
  gaps = [" ", ", ", "\n", " - ", ") ("]
  for _ in 0..20 {
    scan.add(sound[rng.below(sound.size)] + gaps[rng.below(gaps.size)])
  }

  correction = some_corrector(edit rng).correct(scan)
  expect correction.text == scan and correction.close_calls.is_empty()
}

test "no mix of confusions turns one account number into another" (costs: [u8; 6]) {
  pairs = [("1", ""), ("", "7"), ("1", "-"), ("-", "7"), ("-", ""), ("", "-")]
  confusions = List.filled_by(6, at => Confusion {
    seen: pairs[at].0,
    meant: pairs[at].1,
    cost: 1 + costs[at] % 4,
  })

  corrector = Corrector.new([], [:code("A-72-7")], confusions, Limits { max_cost: 30, margin: 0 })
  scan = each("A-12-7", "A-72-1", "A-12-1")
  expect corrector.correct(scan).text == scan
}

// Only a run of letters has an O, an l or an S here, and only those give a 0, a 1 or a 5. So a
// number with one of those digits was made from such a run.
test "no run of letters ends up in a plain number" (seed: u64) {
  runs = ["O", "l", "lO", "SOS", "SO", "qty", "qtyl", "Oqty", "lOqty", "2", "34", "7B", "qty7B"]
  gaps = [" ", " ", "-", ", "]
  pairs = [
    ("O", "0"),
    ("l", "1"),
    ("S", "5"),
    ("B", "8"),
    ("l", "I"),
    ("lO", "I 0"),
    ("O ", "0"),
    (" ", ""),
    ("-", ""),
    ("", " "),
  ]

  var rng = random.new(seed)
  corrector = Corrector.new(
    ["I", "so", "qty"],
    [:code(each("#+", "###?", "$? ?#+", "#+ ?(KG)?"))],
    at_random_costs(pairs, edit rng),
    Limits { max_cost: 9, margin: 9 },
  )

  for _ in 0..20 {
    scan = List.filled_by(4, _ => runs[rng.below(runs.size)] + gaps[rng.below(gaps.size)]).join("")
    correction = corrector.correct(scan)
    offered = correction.close_calls.flat_map(call => call.readings.map(reading => reading.text))
    for text in offered + [correction.text] {
      numbers = text.split_in(ascii_set(" ,-")).filter(run => run.bytes.all(c => c.is_digit()))
      expect (scan, numbers.filter(run => run.bytes.any(c => c is '0' | '1' | '5'))) == (scan, [])
    }
  }
}

test "digits with no letter among them are never read as a word" (seed: u64) {
  var rng = random.new(seed)
  listed = List.filled_by(200, _ => some_text(edit rng, 4))
  corrector = Corrector.new(listed.map(word => word[..]), [], some_confusions(edit rng), Limits {
    max_cost: 6,
    margin: 6,
  })

  figures = ["1", "7", "٣", "17"]
  gaps = [" ", "-", "/", "\n", "&"]
  for _ in 0..20 {
    scan = List.filled_by(4, _ => figures[rng.below(4)] + gaps[rng.below(5)]).join("")
    correction = corrector.correct(scan)
    expect correction.text == scan and correction.close_calls.is_empty()
  }
}

// No scan here has a 1, or a mark that's read as one. Only a number has a 2, and only a broken
// piece has an O.
test "a digit that the scan has no mark for goes only to a broken piece" (seed: u64) {
  set_time_limit(120s)
  plain = [("O", "0"), ("|", "/"), (" ", ""), (" ", "/"), ("", "/"), ("", "."), ("/", "")]
  hosts = [("", ""), (" ", ""), (" ", " "), ("/", "/"), ("2", "2"), ("|", "/"), ("O.", "0.")]
  var rng = random.new(seed)
  var confusions = at_cost(1, plain.filter(_ => rng.below(3) > 0))
  for (seen, meant) in hosts.filter(_ => rng.below(3) == 0) {
    at = rng.below(meant.size + 1)
    confusions.push(Confusion { seen, meant: "{meant[..at]}1{meant[at..]}", cost: 1 })
  }

  shapes: List<Pattern> = [:code("###"), :code("##/##"), :code("#+.##"), :code("#/#/#+")]
  corrector = Corrector.new([], shapes.filter(_ => rng.below(3) > 0), confusions, Limits {
    max_cost: 4,
    margin: 4,
  })

  runs = ["2", "22", "O", "3O", "O3"]
  gaps = [" ", "/", "|", ".", "/ ", "//"]
  for _ in 0..20 {
    scan = List.filled_by(3, _ => runs[rng.below(runs.size)] + gaps[rng.below(gaps.size)]).join("")
    correction = corrector.correct(scan)
    offered = correction.close_calls.flat_map(call => call.readings.map(reading => reading.text))
    for text in offered + [correction.text] {
      figures = text.split_in(ascii_set(" /|."))
      expect (scan, figures.filter(figure => figure.has('1') and figure.has('2'))) == (scan, [])
    }

    for step in correction.changes.flat_map(change => change.edits) {
      nearby = scan[max(step.at - 1, 0)..min(step.at + step.confusion.seen.size + 1, scan.size)]
      if step.confusion.meant.has('1') { expect nearby.has('O') or nearby.has('3') }
    }
  }
}

test "a lone letter becomes a word unless a point, a comma or a slash joins it to a digit" {
  letter = each("l", "é", "e\u{301}")
  word = each("I", "in", "I in")
  confusions = [Confusion { seen: letter, meant: word, cost: 1 }]
  corrector = Corrector.new(["I", "in"], [], confusions, Limits { max_cost: 1, margin: 0 })

  // Each has the text before the letter, the like of that after it, and whether it joins them.
  var sides: List<(Text, Text, Bool)> = [("", "", false)]
  for gap in [".", ",", "/", "-", ":", " ", "..", ", "] {
    for beyond in ["7", "٣", "in", ""] {
      sides.push((beyond + gap, gap + beyond, gap is "." | "," | "/" and beyond is "7" | "٣"))
    }
  }

  for (before, _, is_joined_before) in sides {
    for (_, after, is_joined_after) in sides {
      review = corrector.review("{before}{letter}{after}")
      is_joined = is_joined_before or is_joined_after
      expect review.correction.text == "{before}{if is_joined { letter } else { word }}{after}"
      expect review.doubts.count(doubt => doubt.seen == letter and doubt.reasons == [:broken])
        == Int(is_joined)
    }
  }
}

// Whether the confusions can read `seen` as `reading` at exactly this cost.
fn can_read(seen: Str, reading: Str, cost: Int, confusions: [Confusion]) -> Bool {
  var reached = Set<(Int, Int, Int)>(), waiting: List<(Int, Int, Int)> = [(0, 0, 0)]
  while waiting.pop() is some((from, to, spent)) {
    if spent > cost or not reached.add((from, to, spent)) { continue }
    if seen.get(from) is some(byte) and reading.get(to) == byte {
      waiting.push((from + 1, to + 1, spent))
    }

    for each in confusions {
      if seen.bytes[from..].starts_with(each.seen) and reading.bytes[to..].starts_with(each.meant) {
        waiting.push((from + each.seen.size, to + each.meant.size, spent + each.cost))
      }
    }
  }

  reached.has((seen.size, reading.size, cost))
}

test "a suggestion is made of listed confusions at its cost, and changes no digit" (seed: u64) {
  set_time_limit(120s)
  var rng = random.new(seed)
  confusions = some_confusions(edit rng)
  limits = Limits { max_cost: rng.below(6), margin: rng.below(3) }
  corrector = Corrector.new(words, patterns + [:code("[#٣]+")], confusions, limits)
  for _ in 0..20 {
    scan = some_text(edit rng, 12)
    for doubt in corrector.review(scan).doubts {
      expect doubt.line == 1 + scan[..doubt.start].count("\n")
      for suggestion in doubt.suggestions {
        expect can_read(doubt.seen, suggestion.text, suggestion.cost, confusions)

        // Elsewhere a suggestion may hold several changes, of which one adds a digit and one drops.
        if doubt.seen != doubt.corrected or doubt.reasons.has(:close_call) { continue }
        expect not swaps_digits(doubt.seen, suggestion.text)
          or lines_up(doubt.seen, suggestion.text)
        expect suggestion.cost <= limits.max_cost
      }
    }
  }
}

test "no mix of confusions suggests another account number" {
  pairs = [("1", ""), ("", "7"), ("1", "-"), ("-", "7"), ("-", ""), ("", "-")]
  confusions = at_cost(1, pairs)
  corrector =
    Corrector.new(["a"], [:code("A-72-7")], confusions, Limits { max_cost: 30, margin: 0 })
  expect corrector.review(each("A-12-7", "A-72-1", "A-12-1")).doubts == []
}

test "putting every doubt back leaves just the changes that weren't doubted" (
  seed: u64,
  odd: Text,
) {
  set_time_limit(120s)
  var rng = random.new(seed)
  corrector = some_corrector(edit rng, [:code("[#٣]+")])
  for scan in List.filled_by(20, _ => some_text(edit rng, 12)) + [odd] {
    review = corrector.review(scan)
    expect review.correction == corrector.correct(scan)

    var expected = copy scan
    for change in reverse review.correction.changes {
      if review.doubts.any(doubt => doubt.start < change.end and change.start < doubt.end) {
        continue
      }

      expected = "{expected[..change.start]}{change.reading}{expected[change.end..]}"
    }

    decisions = List.filled_by(review.doubts.size, doubt => Decision { doubt, choice: :scanned })
    expect (scan, review.settle(decisions)) == (scan, expected)
  }
}
