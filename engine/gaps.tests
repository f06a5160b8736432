import ../tests/helpers/edited { change_of }

// What's put back in a figure, for spaces and then for signs, if this is read between a 5 and a 7.
fn read_right(seen: Str, meant: Str) -> List<Text> {
  change = change_of([("5", "5"), (seen, meant), ("7", "7")])
  GapKind.all.map(kind => reopened(change, kind))
}

test read_right {
  " ", ""    => ["5 7", "5 7"]
  " ", "."   => ["5 7", "5 7"]
  "O ", "0"  => ["50 7", "50 7"]
  "|", ""    => ["57", "5|7"]
  ".O", "0"  => ["507", "5.07"]
  ". 1", "1" => ["51 7", "5. 17"]
  ".x", "A"  => ["5A7", "5A7"]
  "|", "1"   => ["517", "517"]
  "|", "/"   => ["5/7", "5/7"]
  "()", "0"  => ["507", "507"]
}
