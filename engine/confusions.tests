import ../tests/helpers/confusion_lists { at_cost }

fn matches(pairs: [(Str, Str)], rest: Str) -> List<Text> {
  index = ConfusionIndex.new(at_cost(1, pairs))
  var found = List<Text>()
  index.each_match(rest, id => found.push(index.entries[id].confusion.meant))
  found
}

test "a confusion matches where its seen text begins, and an insertion matches anywhere" {
  pairs = [("rn", "m"), ("r", "t"), ("ri", "n"), ("", " ")]
  expect matches(pairs, "rnan") == [" ", "m", "t"]
  expect matches(pairs, "") == [" "]
}

expect matches([("é", "e"), ("è", "c")], "è") == ["c"]
expect matches([("a", "a"), ("", "")], "a").is_empty()
expect matches([("O", "0"), ("1", "7")], "") fails DigitSwap { seen: "1", meant: "7" }
