import ./confusions { ConfusionIndex }
import ./lexicon { Lexicon }
import ./matches { Patterns }
import ./pieces { find_pieces }
import ../tests/helpers/confusion_lists { Costs, with_costs }

const costs: Costs = [
  ("S", "5", 1),
  ("O", "0", 1),
  ("5", "S", 1),
  ("|", "1", 1),
  (",", ".", 1),
  (" ", "", 1),
  (" ", ".", 2),
  (" ", "/", 2),
  ("!", "", 1),
  ("", "1", 1),
  ("7", "", 1),
  ("", "-B", 1),
]

fn near_misses(shape: Str, scan: Str) -> Text {
  lexicon = Lexicon.new(["so"], [:code(shape)])
  patterns = Patterns.new([:code(shape)])
  pieces = find_pieces(scan, lexicon)
  index = ConfusionIndex.new(with_costs(costs))
  var search =
    NearMissSearch.new(Context { scan, pieces, lexicon, patterns, index, max_cost: 4 }, 5)
  var found = List<Text>()
  for start in 0..scan.size {
    scope = Scope.starting_at(scan, pieces, start) else continue
    for NearMiss { range, reading } in search.misses_from(scope) {
      found.push("{scan[range.start..range.end]}={reading.text} {reading.cost}")
    }
  }

  found.join("; ")
}

test "the search for near misses doesn't protect known words and numbers" {
  expect near_misses("$#+.##", "$15,SO") == "$15,SO=$15.50 3"
  expect near_misses("$#+.##", "$SO.SO") == "$SO.SO=$50.50 4"
  expect near_misses("$#+.##", "$ 48.00, $48.00") == "$ 48.00=$48.00 1"
  expect near_misses("##/##", "12 SO") == "12 SO=12/50 4"
}

test "the search for near misses puts in no digit without a mark" {
  expect near_misses("$#+.##", "$15.0") == ""
  expect near_misses("$#+.##", "$15.0|") == "$15.0|=$15.01 1"
}

test "the search for near misses closes no space between digits, or beside their point" {
  expect near_misses("$#+(.##)?", each("$15 20", "$15 SO", "$15. 20", "$15 .20", "$15 !20")) == ""
}

// The other rules for readings still hold.
test near_misses {
  "$#.#", "$1.25"    => ""
  "$#.#", "a$1,2"    => ""
  "$#.#", "$1.2! "   => ""
  "$#.#", "!$1.2"    => ""
  "$#.#", "$|.|"     => ""
  "#/#", "S O"       => ""
  "@-@", "5-5"       => ""
  "$#", "$7S"        => ""
  "A-#-B", "A-2-2"   => ""
  "A-#-B", "A-2 - 2" => "A-2=A-2-B 1"
}
