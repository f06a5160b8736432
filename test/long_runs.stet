// Times lines that a pattern's + can match from end to end. Each has to be reviewed, which includes
// correcting it, in under ten seconds.

import scanfix { Corrector, Limits }
import ../tests/helpers/confusion_lists { Costs, with_costs }

data Mismatch { what: Text }
data TooSlow { what: Text }

const learned: Costs = [
  ("rn", "m", 2),
  ("1", "l", 3),
  ("O", "0", 3),
  ("l", "1", 7),
  ("o", "c", 10),
  ("o", "e", 10),
  (" ", "", 12),
  ("-", "", 12),
  (".", "", 12),
  ("", " ", 20),
]

fn check(what: Str, shape: Str, scan: Str, expected: Str, margin: Int = 3) {
  confusions = with_costs(learned)
  corrector =
    Corrector.new(["the", "cat"], [:code(shape)], confusions, Limits { max_cost: 40, margin })

  start = Clock.monotonic()
  review = corrector.review(scan)
  time = Clock.monotonic() - start
  Console.print("{scan.size} bytes of {what}, with {shape}: {time.ms()} ms")
  if review.correction.text != expected { fail Mismatch { what } }
  if time > 10s { fail TooSlow { what } }
}

fn main() {
  for words in ["ZAPHOD TRILLIAN FORD ", "THE CAT "] {
    line = words.repeat(16_000 / words.size)
    check("capitals", "[@ ]+ LTD", line, line)

    name = words.repeat(500 / words.size)
    check("one name", "[@ ]+ LTD", "{name}L TD", "{name}LTD")
  }

  for shape in ["#[# -]+", "[# -]+", "#[# -]+#", `(\+## )?#[# -]+`] {
    for gap in [" ", "-", " - "] {
      row = List.filled_by(100, at => "{at + 1}").join(gap)
      check("numbers", shape, row.replace("0", "O"), row)
    }
  }

  // Here thousands of readings that run figures together have to be tried, and refused.
  row = List.filled_by(100, at => "{at + 1}").join(" ")
  check("numbers and a wide margin", "#[# -]+", row.replace("0", "O"), row, margin: 12)
  pointed = row.replace("50 ", "50.")
  check("numbers and a point", "#[# -]+", pointed.replace("0", "O"), pointed)

  // Here the search for near misses has to put long texts in order.
  sound = List.filled_by(2000, at => "{at + 1}").join(" ")
  check("numbers that were scanned right", "#[# -]+", sound, sound)
}
