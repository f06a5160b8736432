import ./confusions { Table }

fn learned(pairs: [(Str, Str)], min_count: Int = 1) -> Text {
  samples = pairs.map(((scanned, corrected)) => Sample { scanned, corrected })
  learn(samples, min_count).map(each => "{each.seen}>{each.meant} {each.cost}").join(", ")
}

test cost_of {
  1, 1     => 3
  1, 9     => 10
  1, 999   => 30
  10, 999  => 20
  500, 500 => 1
}

test "a mistake costs less the more often it's made" {
  // There are four chances to misread m, and four to misread l.
  pairs = [("rnoon rnap", "moon map"), ("rnail", "mail"), ("1ull me", "lull me")]
  expect learned(pairs) == "rn>m 2, 1>l 7"
  expect learned(pairs, min_count: 2) == "rn>m 2"
}

expect learned([]) == ""
expect learned([("he11o", "hello")]) == "1>l 2"
expect learned([("mo on", "moon"), ("ofthe", "of the")]) == ">  3,  > 11"
expect learned([("1O5", "705")]) == "O>0 3"
expect learned([("a big cat", "a cat")]) == ""

test "whatever is learned can be used" (samples: List<Sample>) {
  expect Table.new(learn(samples, 1)) succeeds
}
