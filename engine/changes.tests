test "a change's parts are its edits and the text that it keeps, with their places in the reading" {
  change = Change.of("a cornp uters", 2, 13, [
    Edit { at: 4, confusion: Confusion { seen: "rn", meant: "m", cost: 1 } },
    Edit { at: 7, confusion: Confusion { seen: " ", meant: "", cost: 1 } },
  ])

  var parts = List<Text>()
  change.each_part(part => parts.push("{part.offset}:{part.seen}>{part.meant}"))
  expect parts == ["0:co>co", "2:rn>m", "3:p>p", "4: >", "4:uters>uters"]
}
