test "a ranking keeps the best way to reach each text, and only the best few texts" {
  var ranked = List<Partial>()
  for (text, repaired, cost) in [(1, 1, 5), (2, 1, 4), (1, 1, 3), (2, 1, 9), (3, 0, 0), (4, 2, 8)] {
    keep_best(edit ranked, Partial { repaired, cost, text, last_link: none }, 3)
  }

  expect ranked.map(partial => (partial.text, partial.cost)) == [(4, 8), (1, 3), (2, 4)]
}
