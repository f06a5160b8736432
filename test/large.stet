// Corrects a book's worth of text against a dictionary's worth of words, with confusions learned
// from another book, and then tries a long ledger and inputs that are one long doubtful stretch.
// Each is also reviewed and settled, doubt by doubt and throughout.

import random
import scanfix { Corrector, Decision, Limits, Pattern, Review, Sample }
import ../tests/helpers/confusion_lists { at_cost, with_costs }

data Mismatch { what: Text }

// Letters, about as often as English has them.
const letters = "eeeeeeeeeeeetttttttttaaaaaaaaoooooooiiiiiiinnnnnnnsssssshhhhhhrrrrrrddddllllcccuuummwwffggyyppbvk"

const mistakes: List<(Str, Str)> = [
  ("m", "rn"),
  ("l", "1"),
  ("o", "0"),
  ("d", "cl"),
  ("e", "c"),
  ("h", "b"),
  ("te", "t e"),
  ("0", "O"),
]

fn made_up_word(edit rng: random.Rng) -> Text {
  var word = ""
  for _ in 0..4 + rng.below(8) {
    at = rng.below(letters.size)
    word.add(letters[at..at + 1])
  }

  word
}

fn book(words: [Text], word_count: Int, edit rng: random.Rng) -> Sample {
  var sample = Sample { scanned: "", corrected: "" }
  for _ in 0..word_count {
    word = if rng.below(50) == 0 {
      "INV-{10_000 + rng.below(90_000)}"
    } else {
      words[rng.below(words.size)]
    }

    (meant, seen) = mistakes[rng.below(mistakes.size)]
    gap = if rng.below(12) == 0 { ".\n" } else { " " }
    sample.scanned.add(if rng.below(4) == 0 { word.replace_first(meant, seen) } else { word })
    sample.scanned.add(gap)
    sample.corrected.add(word + gap)
  }

  sample
}

fn timed<T: Owned>(what: Str, work: fn() -> T) -> T {
  start = Clock.monotonic()
  answer = work()
  Console.print("{what}: {(Clock.monotonic() - start).ms()} ms")
  answer
}

// Lists the doubts, and settles each by its first suggestion, or else as scanned.
fn proofread(corrector: Corrector, scan: Str, corrected: Str) -> Text {
  review = timed("  listing its doubts", () => corrector.review(scan))
  if review.correction.text != corrected { fail Mismatch { what: "the text under review" } }

  settle_throughout(review)
  decisions = List.filled_by(review.doubts.size, doubt => Decision {
    doubt,
    choice: if review.doubts[doubt].suggestions.is_empty() { :scanned } else { :suggestion(0) },
  })

  timed("  settling {decisions.size}", () => review.settle(decisions) catch e { panic("{e}") })
}

// Deciding each scanned text once has to give what deciding every doubt does.
fn settle_throughout(review: Review) {
  var once = List<Decision>(), each_time = List<Decision>(), decided = Set<Text>()
  for at, doubt in review.doubts {
    decision = Decision { doubt: at, choice: :typed("<{doubt.seen}>") }
    each_time.push(decision)
    if decided.add(doubt.seen) { once.push(Decision { ..decision, is_throughout: true }) }
  }

  text =
    timed("  settling {once.size} throughout", () => review.settle(once) catch e { panic("{e}") })
  if text != review.settle(each_time) { fail Mismatch { what: "the text settled throughout" } }
}

fn wrong_lines(text: Str, corrected: Str) -> Int {
  expected = corrected.lines()
  var wrong = 0
  for at, line in text.lines() { wrong += Int(line != expected[at]) }
  wrong
}

fn correct_a_book() {
  var rng = random.new(1)
  words = List.filled_by(100_000, _ => made_up_word(edit rng))
  training = book(words, 120_000, edit rng)
  scan = book(words, 120_000, edit rng)

  learned = timed("learning from {training.scanned.size} bytes", () => scanfix.learn([training]))
  corrector = timed("indexing {words.size} words", () => {
    Corrector.new(
      words.map(word => word[..]),
      [:code("INV-#####"), :date("DD/MM/YYYY")],
      learned,
      Limits { max_cost: 50, margin: 3 },
    ) catch e {
      panic("{e}")
    }
  })

  correction = timed("correcting {scan.scanned.size} bytes", () => corrector.correct(scan.scanned))
  before = wrong_lines(scan.scanned, scan.corrected)
  after = wrong_lines(correction.text, scan.corrected)
  Console.print("wrong lines: {before} before, and {after} after")
  if after * 100 > before { fail Mismatch { what: "the book" } }
  _ = proofread(corrector, scan.scanned, correction.text)
}

// Every entry has two kinds of mistake, or no digit left, or letters beside a number.
fn correct_a_ledger() {
  listed = with_costs([("O", "0", 2), ("l", "1", 2), (" ", "", 5)])

  patterns: List<Pattern> = [:date("DD/MM/YYYY"), :code("REF-####"), :code("$#+.##"), :code("#+")]
  corrector = Corrector.new(["ref", "qty"], patterns, listed, Limits { max_cost: 10, margin: 2 })
  digits = "1".repeat(20_000)
  cases = [
    (
      "a ledger",
      "31/O1/20 24 REF-l2 34 qty lO 20 $lO.OO $4 83.O0\n".repeat(20_000),
      "31/01/2024 REF-1234 qty lO 20 $10.00 $483.00\n".repeat(20_000),
    ),
    ("dates in one stretch", "3l/01/20 24 ".repeat(20_000), "31/01/2024 ".repeat(20_000)),
    ("a row of figures", "$1O.OO 2O 3l ".repeat(20_000), "$10.00 20 31 ".repeat(20_000)),
    ("one amount", "${digits} 83.O0", "${digits}83.00"),
  ]

  for (what, scan, expected) in cases {
    if timed(what, () => corrector.correct(scan)).text != expected { fail Mismatch { what } }
    _ = proofread(corrector, scan, expected)
  }
}

// A doubt in every entry, and then single doubts with a great many suggestions to choose from.
fn proofread_a_ledger() {
  listed = with_costs([("O", "0", 2), ("l", "1", 2), (",", ".", 3), (" ", "", 5), ("", ".", 6)])
  patterns: List<Pattern> = [:date("DD/MM/YYYY"), :code("$#+.##"), :code("A#|#A"), :code("#+")]
  corrector = Corrector.new(["qty", "a"], patterns, listed, Limits { max_cost: 10, margin: 2 })
  digits = "1".repeat(200_000)
  cases = [
    (
      "a doubtful ledger",
      "31/O2/2024 qty lO $880,O0 $ 483.00\n".repeat(30_000),
      "31/O2/2024 qty 10 $880.00 $483.00\n".repeat(30_000),
    ),
    ("a chain of near misses", "A 1 ".repeat(100_000), "{"A 1 ".repeat(99_999)}A1 "),
    ("one amount with no point", "${digits}", "${digits[2..]}.11"),
  ]

  for (what, scan, expected) in cases {
    corrected = timed(what, () => corrector.correct(scan)).text
    if proofread(corrector, scan, corrected) != expected { fail Mismatch { what } }
  }
}

// Tens of thousands of names that aren't listed, most of them several times.
fn proofread_a_directory() {
  var rng = random.new(2)
  names = List.filled_by(50_000, _ => made_up_word(edit rng))
  scan = List.filled_by(200_000, _ => names[rng.below(names.size)]).join("\n")
  corrector = Corrector.new([], [], [], Limits { max_cost: 10, margin: 2 })
  Console.print("a directory of {scan.size} bytes")
  if proofread(corrector, scan, scan) != scan { fail Mismatch { what: "the directory" } }
}

fn correct_long_stretches() {
  listed = at_cost(1, [(" ", ""), ("", " "), ("O", "0"), ("0", "O")])

  corrector = Corrector.new(["ab", "ba"], [:code("#+")], listed, Limits { max_cost: 3, margin: 0 })
  count = 200_000
  cases = [
    ("one unknown word", "x".repeat(count), "x".repeat(count)),
    ("one number", "{"1".repeat(count)}O", "{"1".repeat(count)}0"),
    ("punctuation", "-".repeat(count) + "a b", "-".repeat(count) + "ab"),
    ("overlapping joins", "a b ".repeat(count / 4), "ab ".repeat(count / 4)),
  ]

  for (what, scan, expected) in cases {
    if timed(what, () => corrector.correct(scan)).text != expected { fail Mismatch { what } }
    _ = proofread(corrector, scan, expected)
  }
}

fn main() {
  correct_a_book()
  correct_a_ledger()
  proofread_a_ledger()
  proofread_a_directory()
  correct_long_stretches()
}
