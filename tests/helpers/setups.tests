// Describes a corrector by how it differs from a usual one, and writes its answers as one text.

import scanfix { Correction, Corrector, Limits, Pattern, Review }
import ./confusion_lists { Costs, with_costs }

// By default it has no words and no patterns. The `more_` fields add to a setup that's copied.
pub data Setup {
  words: List<Str> = [],
  more_words: List<Str> = [],
  patterns: List<Pattern> = [],
  more_patterns: List<Pattern> = [],
  costs: Costs = [("O", "0", 2), ("l", "1", 2), ("S", "5", 2), (" ", "", 5)],
  more_costs: Costs = [],
  max_cost: Int = 10,
  margin: Int = 2,
  max_readings: Int = 5,
}

pub fn invoice_patterns(amount: Str = "$#+.##", plain: [Pattern] = [:code("#+")]) -> List<Pattern> {
  [Pattern.date("DD/MM/YYYY"), :code("REF-####"), :code(amount)] + plain
}

// Dates, references, amounts and quantities, with few words among them.
pub const invoices = Setup {
  words: ["paid", "on", "ref", "total", "qty"],
  patterns: invoice_patterns(),
}

// Words as well as figures, with mistakes in both.
pub const reports = Setup {
  words: ["the", "cat", "eat", "out", "side", "I", "so", "qty", "total", "modern"],
  patterns: [:date("DD/MM/YYYY"), :code("$#+.##"), :code("#+")],
  costs: [
    ("O", "0", 2),
    ("l", "1", 2),
    ("l", "I", 2),
    ("S", "5", 2),
    ("rn", "m", 3),
    (",", ".", 3),
    ("o", "c", 4),
    ("o", "e", 4),
    (" ", "", 5),
    ("", " ", 6),
  ],
}

// Reports with just these codes, on a page where a speck may be scanned as a sign.
pub fn with_specks(shapes: [Str]) -> Setup {
  Setup {
    ..reports,
    patterns: shapes.map(shape => Pattern.code(shape)),
    more_costs: [(".", "", 4), (",", "", 4), ("-", "", 4), ("|", "", 4)],
  }
}

pub fn Setup.corrector(self) -> Corrector {
  Corrector.new(
    @words + @more_words,
    @patterns + @more_patterns,
    with_costs(@costs + @more_costs),
    Limits { max_cost: @max_cost, margin: @margin, max_readings: @max_readings },
  )
}

pub fn Setup.review(self, scan: Str) -> Review { @corrector().review(scan) }

pub fn Setup.text(self, scan: Str) -> Text { @review(scan).correction.text }

// The corrected text, then the cost of each change, and then each close call.
pub fn Setup.corrected(self, scan: Str) -> Text {
  Correction { text, changes, close_calls } = @corrector().correct(scan)
  costs = changes.map(change => " [{change.cost}]")
  calls = close_calls.map(call => {
    " {call.outcome}: {call.readings.map(reading => reading.text).sorted().join(" or ")}"
  })

  text + costs.join("") + calls.join("")
}

// The corrected text, and then what each doubt saw, with its reasons and its suggestions.
pub fn Setup.reviewed(self, scan: Str) -> Text {
  review = @review(scan)
  doubts = review.doubts.map(doubt => {
    reasons = doubt.reasons.map(reason => reason.name).join(" ")
    suggestions = doubt.suggestions.map(reading => "; {reading.text} at {reading.cost}").join("")
    " [{doubt.seen}: {reasons}{suggestions}]"
  })

  review.correction.text + doubts.join("")
}
