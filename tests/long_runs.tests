// Patterns whose + can match a whole line. test/long_runs.stet times more such lines.

import scanfix { Corrector, Limits }
import ./helpers/confusion_lists { Costs, with_costs }
import ./helpers/setups { Setup, reports }

const learned: Costs = [
  ("rn", "m", 2),
  ("1", "l", 3),
  ("O", "0", 3),
  ("l", "1", 7),
  ("o", "c", 10),
  ("o", "e", 10),
  (" ", "", 12),
  ("", " ", 20),
]

test "a row of numbers is mended with a pattern for phone numbers" {
  confusions = with_costs(learned)
  corrector = Corrector.new([], [:code("#[# -]+")], confusions, Limits { max_cost: 40, margin: 2 })
  row = List.filled_by(100, at => "{at + 1}").join(" ")
  review = corrector.review(row.replace("0", "O"))
  expect review.correction.text == row and review.doubts.is_empty()
}

test "a line of capitals is left alone, and doesn't hide a company's name after it" {
  line = "ZAPHOD TRILLIAN FORD ".repeat(200)
  expect Setup { ..reports, patterns: [:code("[@ ]+ LTD")] }.text("{line}, ACME L TD")
    == "{line}, ACME LTD"
}
