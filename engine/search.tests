import ./confusions { ConfusionIndex }
import ./lexicon { Lexicon }
import ./matches { Patterns }
import ./pieces { find_pieces }
import ../tests/helpers/confusion_lists { Costs, with_costs }

const words: List<Str> = [
  "a", "I", "in", "of", "so", "the", "them", "corn", "form", "like", "modem", "modern", "moon",
  "computer", "information",
]

const costs: Costs = [
  ("rn", "m", 1),
  ("m", "rn", 2),
  ("|", "l", 1),
  ("l", "I", 1),
  (" ", "", 1),
  ("", " ", 2),
  (".", "", 1),
  ("-", "", 1),
  ("O", "0", 1),
  ("0", "O", 1),
  ("0", "o", 1),
  ("5", "s", 1),
  ("S", "5", 1),
  ("1", "", 1),
  ("", "7", 1),
]

fn candidates(scan: Str, shape: Str = "XX", max_cost: Int = 4) -> Text {
  lexicon = Lexicon.new(words, [:code(shape)])
  index = ConfusionIndex.new(with_costs(costs))
  found_pieces = find_pieces(scan, lexicon)
  patterns = Patterns.new([:code(shape)])
  context = Context { scan, pieces: found_pieces, lexicon, patterns, index, max_cost }
  var search = Search.new(context, 5)
  var found = List<Text>()
  for start in 0..scan.size {
    for Candidate { change, .. } in search.candidates_from(start) {
      found.push("{change.seen}={change.reading} {change.cost}")
    }
  }

  found.join("; ")
}

test "a broken word is read as each word within the limit, cheapest first" {
  expect candidates("rnodern") == "rnodern=modern 1; rnodern=modem 2"
  expect candidates("rnodern", max_cost: 1) == "rnodern=modern 1"
  expect candidates("rnodern", max_cost: 0) == ""
  expect candidates("l") == "l=I 1"
}

test "punctuation can be a misread letter, but isn't dropped from around a word" {
  expect candidates("(|ike)") == "|ike=like 1"
  expect candidates(".rnoon.") == "rnoon=moon 1"
  expect candidates("mo.on") == "mo.on=moon 1"
}

test "spaces are closed up and put back" {
  expect candidates("mo on") == "mo on=moon 1"
  expect candidates("ofthe") == "ofthe=of the 2"
  expect candidates("th emoon") == "th emoon=the moon 3"
}

test "a known word changes only by joining a broken neighbor" {
  expect candidates("modem in form") == ""
  expect candidates("corn puter") == "corn puter=computer 2"
  expect candidates("in form ation") == ""
  expect candidates("them oon") == ""
}

test "letters alone aren't read as a number, nor digits as a word" {
  expect candidates("5O", "##", 1) == "5O=50 1"
  expect candidates("SO5", "###", 2) == "SO5=505 2"
  expect candidates("SOS", "###") == ""
  expect candidates("50 5-0") == ""
}

test "two confusions can't combine to change a digit" {
  expect candidates("B1", "B7") == ""
  expect candidates("0RD-1O5", "ORD-###", 2) == "0RD-1O5=ORD-105 2"
}

test "a code with a billion readings offers only the cheapest few" {
  found = candidates("A{"O".repeat(30)}S", "A[O0]+#", 100).split_text("; ")
  expect found.map(text => text.cut(' ').1 else "") == ["1", "2", "2", "2", "2"]
}
