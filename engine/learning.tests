import random
import ./confusions { ConfusionIndex }

fn learned(pairs: [(Str, Str)], min_count: Int = 1) -> Text {
  samples = pairs.map(((scanned, corrected)) => Sample { scanned, corrected })
  learn(samples, min_count).map(each => "{each.seen}>{each.meant} {each.cost}").join(", ")
}

test cost_of {
  1, 1     => 3
  1, 9     => 10
  1, 999   => 30
  10, 999  => 20
  500, 500 => 1
}

test "a confusion costs less the more often its seen text is wrong" {
  // Of four rn, three are wrong, and of four 1, one is.
  pairs = [("rnoon rnap", "moon map"), ("rnail 111", "mail 111"), ("1ull corn", "lull corn")]
  expect learned(pairs) == "rn>m 2, 1>l 7"
  expect learned(pairs, min_count: 2) == "rn>m 2"
}

test "the commoner of two mistakes is cheaper, even if the other letter is always misread" {
  expect learned([("ln lt ls l", "in it is I"), ("it is in", "it is in")]) == "l>i 2, l>I 7"
}

expect learned([]) == ""
expect learned([("he11o", "hello")]) == "1>l 2"
expect learned([("mo on", "moon"), ("ofthe", "of the")]) == " > 3, >  11"
expect learned([("1O5", "705")]) == "O>0 3"
expect learned([("dog", "cat")]) == "d>c 3, g>t 3, o>a 3"
expect learned([("a big cat", "a cat")]) == ""

test "a doubled mistake isn't learned, and a short line that's left out is" {
  expect learned([("surnrner", "summer")]) == ""
  expect learned([("cat\n12\nwill", "cat\nwill")]) == "\n12> 3"
}

test "whatever is learned can be used" (samples: List<Sample>) {
  expect ConfusionIndex.new(learn(samples, 1)) succeeds
}

test "what's learned from any short mistake among digits, letters and spaces can be used" {
  parts = ["", "1", "7", "l", " "]
  sides = parts.flat_map(a => parts.flat_map(b => parts.map(c => "{a}{b}{c}")))
  samples = sides.flat_map(seen => {
    sides.map(meant => Sample { scanned: "A-{seen}.", corrected: "A-{meant}." })
  })

  expect ConfusionIndex.new(learn(samples, 1)) succeeds
}

// Words of four to nine letters, which recur as they do in prose. Each has a space after it.
fn prose(count: Int, edit rng: random.Rng) -> List<Text> {
  letters = "eeettaaooiinnsshhrdllcummwfgypb"
  vocabulary = List.filled_by(300, _ => {
    places = List.filled_by(4 + rng.below(6), _ => rng.below(letters.size))
    places.map(at => letters[at..at + 1]).join("") + " "
  })

  List.filled_by(count, _ => vocabulary[rng.below(vocabulary.size)])
}

test "a paragraph that the proofreader took out teaches nothing" {
  var rng = random.new(1)
  words = prose(1120, edit rng)
  scanned = "the rnoon {words.join("")}"
  corrected = "the moon {words[..500].join("")}{words[620..].join("")}"
  confusions = learn([Sample { scanned, corrected }], 1)
  expect confusions.size == 1
  expect confusions[0].seen == "rn"
}

test "only real mistakes are learned, whatever one of the texts lacks" (seed: u64) {
  set_time_limit(120s)
  var rng = random.new(seed), sample = Sample { scanned: "", corrected: "" }
  mistakes = [("rn", "m"), ("1", "l"), ("0", "o")]
  lacking = each(30, 120, 600)
  is_scan_short = each(false, true)
  from = rng.below(800)
  for at, word in prose(800 + lacking, edit rng) {
    (seen, meant) = mistakes[rng.below(mistakes.size)]
    scanned = if rng.below(4) == 0 { word.replace_first(meant, seen) } else { word }
    is_in_both = not (from <= at < from + lacking)
    if is_in_both or not is_scan_short { sample.scanned.add(scanned) }
    if is_in_both or is_scan_short { sample.corrected.add(word) }
  }

  expect learn([sample], 1).map(found => "{found.seen}>{found.meant}").sorted()
    == ["0>o", "1>l", "rn>m"]
}
