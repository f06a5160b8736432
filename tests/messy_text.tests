// Corrects messier text than the model's. Every call is audited, so these fail if the search ever
// offers a change that the audit refuses.

import random
import ./helpers/messy

test "any text gets an answer that passes the audit" (seed: u64, scan: Text) {
  var rng = random.new(seed)
  corrector = messy.some_corrector(edit rng)
  expect corrector.correct(scan) succeeds
  for _ in 0..20 {
    text = messy.some_text(edit rng, 12)
    correction = corrector.correct(text)
    expect (correction.text == text) == correction.changes.is_empty()
  }
}

test "any text gets an answer that passes the audit, even if plain numbers may be repaired" (
  seed: u64,
) {
  var rng = random.new(seed)
  corrector = messy.some_corrector(edit rng, [:code(each("[#٣]+", "#+ a?", "[# ]+"))])
  for _ in 0..20 {
    expect corrector.correct(messy.some_text(edit rng, 12)) succeeds
  }
}

test "a text with nothing wrong comes back untouched" (seed: u64) {
  var rng = random.new(seed), scan = ""
  sound = messy.words + ["A17", "1-7", "7/1", "71", "1,117.71", "AÉ"]
  gaps = [" ", ", ", "\n", " - ", ") ("]
  for _ in 0..20 {
    scan.add(sound[rng.below(sound.size)] + gaps[rng.below(gaps.size)])
  }

  correction = messy.some_corrector(edit rng).correct(scan)
  expect correction.text == scan and correction.close_calls.is_empty()
}
