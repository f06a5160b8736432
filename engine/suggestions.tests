import random

fn some_text(edit rng: random.Rng) -> Text {
  List.filled_by(rng.below(4), _ => if rng.below(2) == 0 { "a" } else { "b" }).join("")
}

test "the suggestions that are chosen are the same as if every offer were spelled out" (seed: u64) {
  var rng = random.new(seed), offers = List<Offer>()
  corrected = some_text(edit rng) + some_text(edit rng)
  for _ in 0..rng.below(12) {
    end = rng.below(corrected.size + 1)
    start = rng.below(end + 1)
    offers.push(Offer { start, end, text: some_text(edit rng), cost: rng.below(3) })
  }

  var expected = List<Reading>()
  spelled =
    offers.map(each => (each.cost, corrected[..each.start] + each.text + corrected[each.end..]))
  for (cost, text) in spelled.sorted() {
    if text != corrected and expected.all(earlier => earlier.text != text) {
      expected.push(Reading { text, cost })
    }
  }

  limit = 2 + rng.below(6)
  expect best_of(offers, corrected, limit) == expected.first_items(limit)
}
