import ../tests/helpers/edited { change_of }

test "a change's parts are its edits and the text that it keeps, with their places in the reading" {
  change =
    change_of([("co", "co"), ("rn", "m"), ("p", "p"), (" ", ""), ("uters", "uters")], start: 2)
  var parts = List<Text>()
  change.each_part(part => parts.push("{part.offset}:{part.seen}>{part.meant}"))
  expect parts == ["0:co>co", "2:rn>m", "3:p>p", "4: >", "4:uters>uters"]
}
