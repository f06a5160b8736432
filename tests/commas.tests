// Dates and codes that a comma joins to a number, as in a comma-separated row.

import random
import ./helpers/damage { damage, round_values }
import ./helpers/setups { Setup, invoice_patterns, invoices, reports, with_specks }

test "a date that a comma joins to a number is mended" {
  setup = Setup { ..reports, more_costs: [("|", "/", 3)] }
  expect setup.reviewed(each("31/O1/20 24,10:30", "31/01/20 24,10:30")) == "31/01/2024,10:30"
  expect setup.reviewed("7,31|O1/2024") == "7,31/01/2024"
  expect setup.reviewed("12|05|2024,10:30") == "12/05/2024,10:30"
  expect setup.reviewed("12|05|2024|17") == "12/05/2024|17"
}

test "a date or an amount beside a comma is mended with no pattern for plain numbers" {
  setup = Setup { ..reports, patterns: [:date("DD/MM/YYYY"), :code("$#+.##")] }
  expect setup.reviewed("31/O1/2024,10:30") == "31/01/2024,10:30"
  expect setup.reviewed("7,31/O1/2024,$1O.50,3") == "7,31/01/2024,$10.50,3"
}

test "an amount beside a comma is a near miss if a known word holds it up" {
  expect reports.reviewed("$SO.50,3") == "$SO.50,3 [$SO.50: near_miss; $50.50 at 4]"
}

test "a date doesn't end at a comma that's before three digits, or within a match" {
  setup = Setup { ..reports, more_costs: [("|", "/", 3)] }
  expect setup.reviewed("12|05|2024,250") == "12|05|2024,250"
  expect Setup { ..setup, more_patterns: [:code("#+,##")] }.reviewed("12|05|2024,10")
    == "12|05|2024,10"
}

test "a comma beside a broken piece may be read as a point, at less cost than a date before it" {
  setup = Setup {
    ..reports,
    patterns: [:date("DD/MM/YYYY"), :code("#+.##")],
    more_costs: [("|", "/", 3)],
  }

  expect setup.reviewed("12|05|2O24,10")
    == "12|05|2024.10 [12|05|2O24,10: near_miss; 12/05/2024,10 at 8]"
  expect Setup { ..setup, max_cost: 10, margin: 5 }.reviewed("12|05|2O24,10")
    == "12|05|2024.10 [12|05|2O24,10: close_call near_miss; 12/05/2024,10 at 8]"
}

test "no space is closed to make a code of a part of what may be an amount" {
  setup = Setup {
    ..reports,
    patterns: [:code("REF-####"), :code("#+.##"), :code("#+"), :code("####-#")],
  }

  scan =
    each("REF-12 34,50", "REF-12 3O,50", "REF-12 34,5O", "12,50 3.00", "1,234 5.00", "7,12 34-5")
  expect setup.text(scan) == scan.replace("O", "0")
}

test "no sign is dropped from inside a figure to make a code that ends at a comma" {
  expect with_specks(["$#+"]).text("$1O.50,3") == "$10.50,3"
  expect with_specks(["REF-####"]).text("REF-1O,34,5") == "REF-1O,34,5"
}

test "a date or a code between commas is mended as it is with a space after each" (seed: u64) {
  set_time_limit(120s)
  values = round_values + ["31/01/2024", "REF-1205", "$483.00", "15 Jan 2021"]
  var rng = random.new(seed)
  corrector = Setup {
    ..invoices,
    patterns: if rng.below(2) == 0 { invoice_patterns(plain: []) } else { invoice_patterns() },
    more_patterns: [:date("DD MMM YYYY")],
    more_costs: [("|", "/", 2)],
    max_cost: 15,
  }.corrector()

  for _ in 0..20 {
    damaged = damage(values[rng.below(values.size)], edit rng)

    // Only a date may have its stray spaces closed there.
    scan = if damaged.value[0].is_digit() { damaged.both } else { damaged.misread }
    row = ["", "7,", "2.50,", "10:30,"][rng.below(4)]
      + scan
      + ["", ",3", ",10:30", ",1250"][rng.below(4)]
    spaced = corrector.correct(row.replace(",", ", ")).text
    expect (row, corrector.correct(row).text) == (row, spaced.replace(", ", ","))
  }
}
