// What must make no difference to an answer. The model can't show this, since it may share a rule's
// mistake, so these compare the package with itself.

import random
import scanfix { Confusion, Corrector, Cost, Limits, Pattern }
import ./helpers/confusion_lists { Costs, at_cost, at_random_costs, with_costs }
import ./helpers/setups { Setup, invoice_patterns, invoices }

const words: List<Str> = ["I", "on", "ref"]

// Many of these fit a part of what another one does.
const patterns: List<Pattern> = [
  :date("DD/MM/YYYY"),
  :date("MM/YYYY"),
  :date("D/M"),
  :code("REF-####"),
  :code("$#+,###.##"),
  :code("$#+.##"),
  :code("#+.##"),
  :code("$#+"),
  :code("#+"),
]

const values: List<Str> = ["15/10/2018", "5/11", "REF-1811", "$1,150.50", "$10.50", "10.05", "20"]

const mistakes: List<(Str, Str)> = [
  ("O", "0"),
  ("l", "1"),
  ("l", "7"),
  ("l", "I"),
  ("S", "5"),
  ("|", "/"),
  ("|", "1"),
  ("O ", "0"),
  (" ", ""),
  ("", "0"),
]

data Scanner { patterns: List<Pattern>, confusions: List<Confusion>, max_cost: Int }

fn Scanner.at_random(edit rng: random.Rng) -> Scanner {
  Scanner {
    patterns: patterns.filter(_ => rng.below(2) == 0),
    confusions: at_random_costs(mistakes.filter(_ => rng.below(4) > 0), edit rng),
    max_cost: 4 + rng.below(6),
  }
}

fn Scanner.corrector(self, margin: Int = 2, max_readings: Int = 5) -> Corrector {
  Corrector.new(words, @patterns, @confusions, Limits { max_cost: @max_cost, margin, max_readings })
}

fn Scanner.some_scan(self, edit rng: random.Rng) -> Text {
  var scan = copy values[rng.below(values.size)]
  for _ in 0..5 {
    at = rng.below(scan.size)
    fitting = @confusions.filter(confusion => scan[at..].starts_with(confusion.meant))
    mistake = rng.choice(fitting) else continue
    scan = "{scan[..at]}{mistake.seen}{scan[at + mistake.meant.size..]}"
  }

  scan
}

// The corrected text, and each stretch that's tied.
fn decisions(corrector: Corrector, scan: Str) -> (Text, List<Text>) {
  correction = corrector.correct(scan)
  ties = correction.close_calls.filter(call => call.outcome == :tied)
  (correction.text, ties.map(call => call.seen))
}

test "a line is read the same whatever the other lines hold" (seed: u64) {
  set_time_limit(120s)
  var rng = random.new(seed)
  scanner = Scanner.at_random(edit rng)
  corrector = scanner.corrector()
  lines = List.filled_by(20, _ => scanner.some_scan(edit rng))
  alone = lines.map(line => decisions(corrector, line))
  expect decisions(corrector, lines.join("\n"))
    == (alone.map(each => each.0).join("\n"), alone.flat_map(each => each.1))
}

test "the margin and max_readings say only what's reported" (seed: u64) {
  set_time_limit(120s)
  var rng = random.new(seed)
  scanner = Scanner.at_random(edit rng)
  terse = scanner.corrector(margin: 0, max_readings: 2)
  wordy = scanner.corrector(margin: 1 + rng.below(9), max_readings: 2 + rng.below(20))
  for _ in 0..40 {
    scan = scanner.some_scan(edit rng)
    expect (scan, decisions(wordy, scan)) == (scan, decisions(terse, scan))
  }
}

test "the order of the confusions makes no difference" (seed: u64) {
  set_time_limit(120s)
  var rng = random.new(seed), scanner = Scanner.at_random(edit rng)

  // These give several ways to one text at the same cost.
  scanner.confusions.append(at_cost(1, [("x", "/"), ("x", "."), ("x", ""), ("|", "/"), ("|", "")]))

  listed = scanner.corrector()
  rng.shuffle(edit scanner.confusions)
  shuffled = scanner.corrector()
  for _ in 0..40 {
    scan = scanner.some_scan(edit rng)
    expect (scan, decisions(shuffled, scan)) == (scan, decisions(listed, scan))
  }
}

fn with_lost(lost: Str, lost_cost: Cost, pattern: Pattern, limits: Limits) -> Corrector {
  costs: Costs = [("O", "0", 2), (" ", "", 1), ("", lost, lost_cost)]
  confusions = with_costs(costs)
  Corrector.new([], [pattern], confusions, limits)
}

// A number can gain a lost letter, though not a lost digit, so the code's readings have more
// rivals.
fn some_loss() -> (Str, Pattern) {
  each(("0", Pattern.date("MM/YYYY")), ("X", Pattern.code("##/[#X][#X][#X][#X]")))
}

test "a wider margin doesn't put the cheapest reading out of the running" {
  (lost, pattern) = some_loss()
  corrector = with_lost(lost, 2, pattern, Limits { max_cost: 9, margin: each(0, 3) })
  expect corrector.correct("10/20 1 8").text == "10/2018"
}

test "a tie is left alone, however many readings a close call may list" {
  limits = Limits { max_cost: 8, margin: 2, max_readings: each(30, 5, 2) }
  expect with_lost("0", 1, :code("#+.##"), limits).correct("1O .0   5").text == "10.05"

  correction = with_lost("X", 1, :code("#[#X]+.[#X][#X]"), limits).correct("1O .0   5")
  expect correction.text == "1O .0   5"
  expect correction.close_calls.map(call => call.outcome) == [:tied]
}

test "the next line doesn't choose between two equal ways to mend a date" {
  (lost, pattern) = some_loss()
  confusions = with_costs([(" ", "", 3), ("", lost, 2)])
  corrector = Corrector.new([], [pattern], confusions, Limits { max_cost: 8, margin: 2 })
  expect corrector.correct("10/ 21 8\n20").text == corrector.correct("10/ 21 8").text + "\n20"
}

test "a number further on doesn't settle a tie over where a character was lost" {
  setup = Setup {
    ..invoices,
    patterns: invoice_patterns(plain: []),
    more_costs: [("", "0", 3), ("", "X", 3)],
    margin: 0,
  }

  after = each("", " paid", " 20", "\n20")
  expect setup.corrected("$1O.5{after}") == "$1O.5{after}"
  expect Setup { ..setup, patterns: invoice_patterns("$#+.[#X][#X]", plain: []) }.corrected(
    "$1O.5{after}"
  ) == "$1O.5{after} tied: $10.5X or $10.X5"
}

test "an amount is read the same at the very start of a text" {
  setup = Setup { ..invoices, patterns: invoice_patterns("$#+"), more_patterns: [:code("#+.##")] }
  before = each("paid ", "")
  expect setup.corrected("{before}$48O .00") == "{before}$480 .00 [2]"
}

test "a misread sign at the end is mended, whatever comes after it" {
  setup = Setup {
    ..invoices,
    patterns: invoice_patterns("$#+,###.##", plain: []),
    more_costs: [("|", "1", 2)],
  }

  after = each("", " paid", " 20")
  expect setup.corrected("$1O,000.||{after}") == "$10,000.11{after} [6]"
  expect setup.corrected("31/O1/202|{after}") == "31/01/2021{after} [4]"
}
