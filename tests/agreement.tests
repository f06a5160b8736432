// Compares the package with the model, on short scans that are dense with doubt.

import random
import scanfix { Confusion, Correction, Corrector, Limits, Reason }
import ./doubt_model
import ./model { Stretch }
import ./helpers/confusion_lists { at_cost }

// What scans are made of, and the confusions that may be listed. Random characters seldom come near
// a date or an amount, so most themes start from whole ones, and then make mistakes in them.
data Theme {
  fragments: List<Str>,
  max_fragments: Int = 3,
  mistakes: Int = 3,
  dearest: Int = 3,
  confusions: List<(Str, List<Str>)>,
}

const lowercase = Theme {
  fragments: ["a", "b", "ab", "x", "x", "1", "7", " ", " ", " ", "-"],
  max_fragments: 7,
  mistakes: 0,
  confusions: [
    ("x", ["a", "b", "1", "7", "", " ", "a b"]),
    ("xx", ["b"]),
    ("a", ["b"]),
    ("b", ["1"]),
    ("ab", ["b"]),
    ("1", ["a"]),
    ("7", ["b"]),
    ("1", [""]),
    ("", ["7", "a", " "]),
    (" ", ["", "-"]),
    ("-", ["", "b"]),
    ("x ", ["a"]),
  ],
}

const capitals = Theme {
  fragments: [
    "a ", "B", "Ab ", "AB", "aB ", "A b", "B AB", "Bab ", "bab", "BAB", "ABBA", "AB1", " ",
  ],
  confusions: [
    ("X", ["A", "B", "a", "b", "1", ""]),
    ("a", ["A"]),
    ("b", ["B"]),
    ("B", ["b", "8"]),
    ("1", ["A", "b"]),
    ("", ["B", " "]),
    (" ", ["", "B"]),
  ],
}

const possessives = Theme {
  fragments: ["a's", "ab's ", "B'S", "b's ", "x's", "'s", "as", "ab", "5's", " "],
  confusions: [
    ("x", ["a", "b", "s", "'", ""]),
    ("s", ["a", "b", "5"]),
    ("S", ["B"]),
    ("5", ["s"]),
    ("'", ["", "b", " "]),
    ("", ["'", " "]),
    (" ", ["", "'"]),
  ],
}

const amounts = Theme {
  fragments: ["$1.7", "$17.1", "1.7", "1,7", "1,117.7", "1.7,1", "117", "7", ".", " ", " "],
  confusions: [
    ("x", ["1", "7", "$", "a", ""]),
    ("x.", ["1."]),
    ("$", ["5"]),
    (",", [".", ""]),
    (".", [",", ""]),
    ("7", ["b"]),
    ("", [".", "$", " "]),
    (" ", ["", "."]),
  ],
}

const dates = Theme {
  fragments: ["31/1", "31/2", "29/02", "1/12", "0/1", "3 May", "31 MAY", "2", " ", " "],
  confusions: [
    ("x", ["0", "1", "2", "/", "a", "A", ""]),
    ("|", ["/", "1"]),
    ("/", ["1", ""]),
    ("Y", ["y"]),
    ("1", ["/"]),
    ("", ["/", " "]),
    (" ", ["", "/"]),
  ],
}

const figures = Theme {
  fragments: ["1/11", "11/1", "$11.1", "$1", "117", "1,1", "b 11", "a1", "17", " ", " ", " "],
  confusions: [
    ("x", ["1", "7", "a", ""]),
    ("|", ["1", "/", ""]),
    ("/", ["/1"]),
    (".", ["1."]),
    ("", ["1", "/", "."]),
    (" ", ["", "1", "."]),
  ],
}

// Figures that signs join to each other, as in a comma-separated row.
const rows = Theme {
  fragments: ["1/11,", "17,", "$1.7,", "1.", "17-", "1-7", "21/1", "117", "17", "a1,", "b 11"],
  confusions: [
    ("x", ["1", "7", "a", ""]),
    ("|", ["/", "1", ""]),
    (",", [".", "-", ""]),
    (".", [",", "/", ""]),
    ("-", [".", "/", ""]),
    ("", ["/", " "]),
    (" ", [""]),
  ],
}

// Any of these marks may be a sign, a digit or nothing, so many ways to one text cost the same.
const equal_ways = Theme {
  fragments: ["1/1", "21/2", "1/11", "$11.1"],
  max_fragments: 1,
  mistakes: 4,
  dearest: 1,
  confusions: [
    ("x", ["/", "1", "a", ""]),
    ("|", ["/", "1", ".", ""]),
    ("/", ["1", ""]),
    (" ", ["", "/"]),
    ("", ["/"]),
  ],
}

data Tally { changes: Int = 0, across_spaces: Int = 0, ties: Int = 0, corrected_calls: Int = 0 }

fn Tally.add(edit self, correction: Correction) {
  @changes += correction.changes.size
  @across_spaces += correction.changes.count(change => change.seen.has(' '))
  @ties += correction.close_calls.count(call => call.outcome == :tied)
  @corrected_calls += correction.close_calls.count(call => call.outcome == :corrected)
}

// Says how a correction differs from what these stretches call for, if it does.
fn difference(correction: Correction, stretches: [Stretch], scan: Str, limits: Limits) -> Text? {
  var text = "", at = 0, calls = 0
  for stretch in stretches {
    best = stretch.readings[0]
    is_tied = stretch.readings.count(reading => reading.cost == best.cost) > 1
    text.add(scan[at..stretch.start])
    text.add(if is_tied { scan[stretch.start..stretch.end] } else { best.text[..] })
    at = stretch.end

    close = stretch.readings.filter(reading => reading.cost <= best.cost + limits.margin)
    if close.size < 2 { continue }

    call = correction.close_calls.get(calls) else return "no close call for {stretch}"
    calls += 1

    // Where the list is cut short among equal costs, either reading may be the one that's left out.
    is_right = (call.start, call.end, call.outcome == :tied)
        == (stretch.start, stretch.end, is_tied)
      and call.readings.map(reading => reading.cost)
        == close.first_items(limits.max_readings).map(reading => reading.cost)
      and Set.of(call.readings.map(reading => reading.text)).size == call.readings.size
      and call.readings.all(reading => {
        close.any(other => other.text == reading.text and other.cost == reading.cost)
      })

    if not is_right { return "{call} for {stretch}" }
  }

  text.add(scan[at..])
  if correction.text != text { return "\"{correction.text}\" for \"{text}\"" }
  if correction.close_calls.size != calls { return "an extra close call" }
  none
}

// The mistakes are drawn from the listed confusions, which may or may not be able to undo them.
fn Theme.some_scan(self, listed: [Confusion], edit rng: random.Rng) -> Text {
  count = 1 + rng.below(@max_fragments)
  var scan = List.filled_by(count, _ => @fragments[rng.below(@fragments.size)]).join("")
  for _ in 0..@mistakes {
    at = rng.below(scan.size + 1)
    fitting = listed.filter(confusion => scan[at..].starts_with(confusion.meant))
    mistake = rng.choice(fitting) else continue
    scan = "{scan[..at]}{mistake.seen}{scan[at + mistake.meant.size..]}"
  }

  scan
}

fn Theme.some_confusions(self, edit rng: random.Rng) -> List<Confusion> {
  var confusions = List<Confusion>()
  for (seen, meanings) in @confusions {
    for meant in meanings {
      if rng.below(5) < 2 {
        confusions.push(Confusion { seen, meant, cost: 1 + rng.below(@dearest) })
      }
    }
  }

  confusions
}

fn some_limits(edit rng: random.Rng) -> Limits {
  Limits { max_cost: rng.below(5), margin: rng.below(3), max_readings: 2 + rng.below(3) }
}

fn Theme.compare_at_random(self, seed: u64, edit tally: Tally) {
  var rng = random.new(seed)
  confusions = @some_confusions(edit rng)
  limits = some_limits(edit rng)
  corrector = Corrector.new(model.words, model.patterns, confusions, limits)
  for _ in 0..5 {
    scan = @some_scan(confusions, edit rng)
    correction = corrector.correct(scan)
    stretches = model.stretches_of(scan, confusions, limits)
    expect (scan, difference(correction, stretches, scan, limits)) == (scan, none)
    tally.add(correction)
  }
}

test "the package agrees with the model" (seed: u64) {
  set_time_limit(480s)
  var tally = Tally {}
  each(lowercase, capitals, possessives, amounts, dates, figures, rows, equal_ways)
    .compare_at_random(seed, edit tally)
}

fn Theme.reach_every_outcome(self, seeds: Int) {
  var tally = Tally {}
  for seed in 0..seeds { @compare_at_random(u64(seed), edit tally) }
  expect tally.changes > 100
    and tally.across_spaces > 20
    and tally.ties > 50
    and tally.corrected_calls > 20
}

test "comparing lowercase text with the model reaches every kind of outcome" {
  set_time_limit(480s)
  lowercase.reach_every_outcome(3000)
}

test "comparing capitals with the model reaches every kind of outcome" {
  set_time_limit(480s)
  capitals.reach_every_outcome(1500)
}

test "comparing possessives with the model reaches every kind of outcome" {
  set_time_limit(480s)
  possessives.reach_every_outcome(600)
}

test "comparing amounts with the model reaches every kind of outcome" {
  set_time_limit(480s)
  amounts.reach_every_outcome(600)
}

test "comparing dates with the model reaches every kind of outcome" {
  set_time_limit(480s)
  dates.reach_every_outcome(600)
}

test "comparing figures with the model reaches every kind of outcome" {
  set_time_limit(480s)
  figures.reach_every_outcome(600)
}

test "comparing rows with the model reaches every kind of outcome" {
  set_time_limit(480s)
  rows.reach_every_outcome(1000)
}

test "comparing equal ways to a text with the model reaches every kind of outcome" {
  set_time_limit(480s)
  equal_ways.reach_every_outcome(600)
}

test "a tie that's too long to list doesn't pass for a tie between codes" {
  confusions = at_cost(2, [("x", "1"), ("x", "7"), ("x", "b"), (" ", "-")])

  limits = Limits { max_cost: 4, margin: 0, max_readings: each(2, 3) }
  corrector = Corrector.new(model.words, model.patterns, confusions, limits)
  expect corrector.correct("7 x").text == "7 b"
}

// Much of this is sound as scanned, or a run of letters, so that only the list has it.
const near_misses = Theme {
  fragments: ["$1.7", "$17.1", "117", "1-7", "a1", "AB1", "1 May", "ab", "b", "-", " ", " "],
  dearest: 2,
  confusions: [
    ("a", ["1", "7", ""]),
    ("b", ["1", "7", "a"]),
    ("x", ["1", "7", "b", ""]),
    ("|", ["1", "-"]),
    (",", [".", "-"]),
    ("1", ["a", ""]),
    ("", ["1", "$", " "]),
    (" ", ["", ".", "-"]),
  ],
}

// Returns the reasons of all the doubts.
fn Theme.compare_doubts(self, seed: u64) -> List<Reason> {
  var rng = random.new(seed), reasons = List<Reason>()
  confusions = @some_confusions(edit rng)
  limits = some_limits(edit rng)
  corrector = Corrector.new(model.words, model.patterns, confusions, limits)
  for _ in 0..5 {
    scan = @some_scan(confusions, edit rng)
    review = corrector.review(scan)
    expect (scan, review.doubts)
      == (scan, doubt_model.doubts_of(scan, review.correction, confusions, limits))
    reasons.append(review.doubts.flat_map(doubt => doubt.reasons))
  }

  reasons
}

const themes = [
  lowercase,
  capitals,
  possessives,
  amounts,
  dates,
  figures,
  rows,
  equal_ways,
  near_misses,
]

test "the list of doubts agrees with the model" (seed: u64) {
  set_time_limit(480s)
  for theme in themes { _ = theme.compare_doubts(seed) }
}

test "comparing doubts with the model reaches every reason" {
  set_time_limit(480s)
  var reasons = List<Reason>()
  for seed in 0..150 {
    for theme in themes { reasons.append(theme.compare_doubts(u64(seed))) }
  }

  for reason in Reason.all { expect reasons.count(each => each == reason) > 30 }
}
