import ../tests/helpers/edited { change_of }

fn halves(parts: [(Str, Str)], halving: Halving) -> [Text; 2] {
  halves_of(change_of(parts), halving)
}

test "a gap is any stray space, or any space or sign between digits" {
  parts = [
    ("R", "R"),
    (" ", ""),
    ("EF-", "EF-"),
    ("l", "1"),
    ("|", "/"),
    ("3", "3"),
    (" ", ""),
    ("4", "4"),
  ]
  expect halves(parts, :spaces) == ["R EF-1/3 4", "REF-l|34"]
  expect halves(parts, :between_digits) == ["REF-1|3 4", "R EF-l/34"]
}

test "a confusion with both kinds of mistake is divided" {
  halving = each(Halving.all)
  expect halves([("2", "2"), ("O ", "0"), ("24", "24")], halving) == ["20 24", "2O24"]
  expect halves([("2", "2"), ("l O", "10"), ("4", "4")], halving) == ["21 04", "2lO4"]
  expect halves([("2", "2"), ("l ", "1 "), ("4", "4")], halving) == ["21 4", "2l 4"]
}
