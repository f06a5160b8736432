// What must make no difference to an answer. The model can't show this, since it may share a rule's
// mistake, so these compare the package with itself.

import random
import scanfix { Confusion, Corrector, Limits, Pattern }
import ./helpers/confusion_lists { at_cost, at_random_costs }

const words: List<Str> = ["I", "on", "ref"]

// Many of these fit a part of what another one does.
const patterns: List<Pattern> = [
  :date("DD/MM/YYYY"),
  :date("MM/YYYY"),
  :date("D/M"),
  :code("REF-####"),
  :code("$#+,###.##"),
  :code("$#+.##"),
  :code("#+.##"),
  :code("$#+"),
  :code("#+"),
]

const values: List<Str> = ["15/10/2018", "5/11", "REF-1811", "$1,150.50", "$10.50", "10.05", "20"]

const mistakes: List<(Str, Str)> = [
  ("O", "0"),
  ("l", "1"),
  ("l", "7"),
  ("l", "I"),
  ("S", "5"),
  ("|", "/"),
  ("|", "1"),
  ("O ", "0"),
  (" ", ""),
  ("", "0"),
]

data Scanner { patterns: List<Pattern>, confusions: List<Confusion>, max_cost: Int }

fn Scanner.at_random(edit rng: random.Rng) -> Scanner {
  Scanner {
    patterns: patterns.filter(_ => rng.below(2) == 0),
    confusions: at_random_costs(mistakes.filter(_ => rng.below(4) > 0), edit rng),
    max_cost: 4 + rng.below(6),
  }
}

fn Scanner.corrector(self, margin: Int = 2, max_readings: Int = 5) -> Corrector {
  Corrector.new(words, @patterns, @confusions, Limits { max_cost: @max_cost, margin, max_readings })
}

fn Scanner.some_scan(self, edit rng: random.Rng) -> Text {
  var scan = copy values[rng.below(values.size)]
  for _ in 0..5 {
    at = rng.below(scan.size)
    fitting = @confusions.filter(confusion => scan[at..].starts_with(confusion.meant))
    mistake = rng.choice(fitting) else continue
    scan = "{scan[..at]}{mistake.seen}{scan[at + mistake.meant.size..]}"
  }

  scan
}

// The corrected text, and each stretch that's tied.
fn decisions(corrector: Corrector, scan: Str) -> (Text, List<Text>) {
  correction = corrector.correct(scan)
  ties = correction.close_calls.filter(call => call.outcome == :tied)
  (correction.text, ties.map(call => call.seen))
}

test "a line is read the same whatever the other lines hold" (seed: u64) {
  set_time_limit(120s)
  var rng = random.new(seed)
  scanner = Scanner.at_random(edit rng)
  corrector = scanner.corrector()
  lines = List.filled_by(20, _ => scanner.some_scan(edit rng))
  alone = lines.map(line => decisions(corrector, line))
  expect decisions(corrector, lines.join("\n"))
    == (alone.map(each => each.0).join("\n"), alone.flat_map(each => each.1))
}

test "the margin and max_readings say only what's reported" (seed: u64) {
  set_time_limit(120s)
  var rng = random.new(seed)
  scanner = Scanner.at_random(edit rng)
  terse = scanner.corrector(margin: 0, max_readings: 2)
  wordy = scanner.corrector(margin: 1 + rng.below(9), max_readings: 2 + rng.below(20))
  for _ in 0..40 {
    scan = scanner.some_scan(edit rng)
    expect (scan, decisions(wordy, scan)) == (scan, decisions(terse, scan))
  }
}

test "the order of the confusions makes no difference" (seed: u64) {
  set_time_limit(120s)
  var rng = random.new(seed), scanner = Scanner.at_random(edit rng)

  // These give several ways to one text at the same cost.
  scanner.confusions.append(at_cost(1, [("x", "/"), ("x", "."), ("x", ""), ("|", "/"), ("|", "")]))

  listed = scanner.corrector()
  rng.shuffle(edit scanner.confusions)
  shuffled = scanner.corrector()
  for _ in 0..40 {
    scan = scanner.some_scan(edit rng)
    expect (scan, decisions(shuffled, scan)) == (scan, decisions(listed, scan))
  }
}
