// Rule 11: a misread character never makes two figures run together, across a space or a sign.

import random
import scanfix { Corrector, Limits, Pattern }
import unicode
import ./helpers/confusion_lists { at_random_costs }
import ./helpers/damage { read_right }
import ./helpers/setups { Setup, invoices, reports, with_specks }

const prices_and_weights: List<Pattern> = [:code("$#+"), :code("#+KG")]

test "a misread character doesn't run a price and a quantity together" {
  with_plain = Setup { patterns: prices_and_weights + [:code("#+")] }
  expect with_plain.corrected("$15 lO") == "$15 lO"
  expect with_plain.corrected("lO 15KG") == "lO 15KG"
  expect with_plain.corrected("$1S 2O") == "$15 20 [2] [2]"

  without = Setup { patterns: prices_and_weights }
  expect without.corrected("$15 2O") == "$15 2O"
  expect without.corrected("2O 15KG") == "2O 15KG"
  expect without.corrected("$1S 2O") == "$15 2O [2]"
}

test "a space is closed only if it could be with nothing misread" {
  setup = Setup { patterns: [:code("$#+(.##)?")] }
  expect setup.corrected("$15 20.00") == "$15 20.00"
  expect setup.corrected("$15 2O.00") == "$15 2O.00"
  expect setup.corrected("$15.0 0") == "$15.00 [5]"
  expect setup.corrected("$15.0 O") == "$15.00 [7]"
}

test "a space stays if it would have stayed with nothing misread" {
  expect invoices.corrected("1O 20") == "10 20 [2]"
  expect invoices.corrected("REF- l234") == "REF- 1234 [2]"
  expect invoices.corrected("REF-12 3O.00") == "REF-12 30.00 [2]"
  expect Setup { ..invoices, more_patterns: [:date("D MMM YYYY")] }.corrected("1 2 Jan 2O24")
    == "1 2 Jan 2024 [2]"
}

test "a stray space in a date or a code is closed, even beside a misread character" {
  setup = Setup { patterns: [:date("DD/MM/YYYY"), :code("REF-####"), :code("$#+.##"), :code("#+")] }

  expect setup.corrected("31/01/202 O") == "31/01/2020 [7]"
  expect setup.corrected("REF-12 O5") == "REF-1205 [7]"
  expect setup.corrected("$11 5O.O5") == "$1150.05 [9]"
  expect Setup { ..setup, more_costs: [("-\n", "", 1)] }.corrected("REF-1O-\n24") == "REF-1024 [3]"
  expect Setup { ..setup, more_costs: [("", "1", 1)] }.corrected("15/l/20 24") == "15/11/2024 [8]"
}

test "sound numbers are joined, with no doubt, if that makes an amount or a date" {
  expect reports.reviewed("$15 20.00") == "$1520.00"
  expect reports.reviewed("2 1/01/2024") == "21/01/2024"
}

test "figures aren't run together by a longer confusion, or by a space that's read as a point" {
  (seen, meant) = each((" 2O", "20"), ("5 ", "5"), (" ", "."), (" 2", "2 "))
  setup = Setup { patterns: [:code("$#+(.##)?")], more_costs: [(seen, meant, 1), ("", " ", 9)] }
  expect setup.corrected("$15 2O") == "$15 2O"
}

test "figures aren't run together across a space beside a point, or across a line break" {
  setup = Setup { patterns: [:code("$#+(.##)?")], more_costs: [("\n", "", 1)] }
  scan = each("$15. 2O", "$15 .2O", "$15\n2O")
  expect setup.corrected(scan) == scan
}

test "a code doesn't take in the start of a date that's sound once it's read right" {
  setup = Setup { patterns: [:code("REF-####"), :date("DD/MM/YYYY"), :date("DD MMM YYYY")] }
  rest = each("/02/2024", " Jan 2024")
  expect setup.corrected("REF-1O O1{rest}") == "REF-1O 01{rest} [2]"
}

test "a misread character further on in a figure doesn't let a code take in its start" {
  setup = Setup { patterns: [:code("REF-####"), :code("#+"), :date("DD MMM YYYY")] }
  expect setup.corrected("REF-12 30.50") == "REF-12 30.50"
  expect setup.corrected("REF-12 30.5O") == "REF-12 30.50 [2]"
  expect setup.corrected("REF-12 3O.5O") == "REF-12 30.50 [2] [2]"
  expect setup.corrected("REF-lO O1 Jan 2O24") == "REF-lO 01 Jan 2024 [4]"
}

test "whether a space could be closed is judged with all of the figure beside it" {
  setup = Setup { patterns: [:code("A-##")], more_costs: [("x", "A", 1)] }
  expect setup.corrected("x-1 2.17") == "x-1 2.17"
  expect setup.corrected("x-1 2.17.7") == "A-12.17.7 [6]"
  expect setup.corrected("A-l 2.17.7") == "A-12.17.7 [7]"
}

test "figures that are run together are no rival in a close call" {
  setup = Setup { patterns: prices_and_weights + [:code("#+")], margin: 10 }
  expect setup.corrected("$1S 2O") == "$15 20 [2] [2]"
  expect setup.corrected("1O 2O") == "10 20 [2] [2]"
}

test "readings that run figures together don't crowd out a believable one" {
  setup = Setup {
    patterns: [:code("$#+(-###)?")],
    more_costs: [("B", "8", 1), ("B", "3", 2), (" ", "-", 9)],
    max_cost: 12,
  }

  expect setup.corrected("$15 BBB") == "$15-888 [12]"
}

test "the search for a reading that keeps figures apart ends, whatever the limit" {
  setup = Setup { patterns: [:code("$#+")], more_costs: [("", "0", 1)], max_cost: Int.max_value() }
  expect setup.corrector().correct("$1O 2O").text == "$10 2O"
}

test "millions of ways to drop the same spaces are judged as one" {
  setup = Setup {
    patterns: [:code("REF-####"), :code("$#+")],
    more_costs: [("  ", "", 10)],
    max_cost: 300,
  }

  spaces = " ".repeat(50)
  expect setup.corrected("REF-12{spaces}34") == "REF-1234 [250]"
  expect setup.corrected("$15{spaces}2O") == "$15{spaces}2O"
}

test "characters that can't be mended are taken as scanned, and may let figures join" {
  setup = Setup { patterns: [:code("REF-####")] }
  expect setup.corrected("REF-12 30.OO") == "REF-1230.OO [5]"
  expect setup.corrected("REF-12 30.00") == "REF-12 30.00"
}

test "a tie holds up a whole row of numbers, though they can't be run together" {
  setup = Setup { patterns: [:code("#+")], more_costs: [("B", "8", 2), ("B", "3", 2)] }
  expect setup.corrected("1O 2O 4B 5O") == "1O 2O 4B 5O tied: 10 20 43 50 or 10 20 48 50"
}

test "a misread character doesn't run two figures together across a sign" {
  setup = with_specks(["$#+", "#+", "REF-####"])
  expect setup.reviewed("total $15.OO")
    == "total $15.OO [$15.OO: broken near_miss; $15.00 at 4; $1500 at 8]"
  expect setup.reviewed("$15,OO") == "$15,OO [$15,OO: broken near_miss; $15,00 at 4; $1500 at 8]"

  scan = each("$15-2O", "$15|2O")
  expect with_specks(["$#+"]).reviewed(scan) == "{scan} [{scan}: broken near_miss; $1520 at 6]"
}

test "a sign is dropped if it would be with nothing misread" {
  setup = with_specks(["$#+", "#+", "REF-####"])
  expect setup.reviewed(each("REF-12|30", "REF-12|3O")) == "REF-1230"
}

test "whether a sign is dropped goes by all of the figure after it, once that's read right" {
  setup = with_specks(["#+", "REF-####"])
  expect setup.text(each("REF-12|30.50", "REF-12|30.5O")) == "REF-12|30.50"
}

test "signs that are read as a digit or as another sign aren't dropped" {
  setup = Setup {
    ..reports,
    patterns: [:code("$#+(.##)?")],
    more_costs: [("|", "1", 2), ("()", "0", 2)],
  }

  expect setup.reviewed("$1|O $1()O $15,OO") == "$110 $100 $15.00"
}

test "a sign that's read as a digit mends a broken piece, but only suggests joining numbers" {
  setup = Setup { ..reports, patterns: [:code("$#+")], more_costs: [("|", "1", 2)] }
  expect setup.reviewed("$1|O") == "$110"
  expect setup.reviewed("$1|0") == "$1|0 [$1|0: near_miss; $110 at 2]"
}

test "figures that stay apart do so whichever of their digits are misread" (seed: u64) {
  set_time_limit(120s)
  shapes = ["$#+", "$#+(.##)?", "$#+.##", "#+KG", "#+", "#+.##", "REF-####", "REF-#+"]
  formats = ["DD/MM/YYYY", "D/M", "D MMM YYYY"]
  figures = [
    "$15", "$10.50", "10", "5", "150", "20.05", "15KG", "REF-1015", "15/10/2015", "1/10",
    "15 Jan 2015",
  ]

  var rng = random.new(seed)
  all: List<Pattern> =
    shapes.map(shape => Pattern.code(shape)) + formats.map(format => Pattern.date(format))
  pairs = [("O", "0"), ("l", "1"), ("S", "5"), (" ", "")]
  corrector = Corrector.new(
    ["ref", "jan"],
    all.filter(_ => rng.below(2) == 0),
    at_random_costs(pairs, edit rng),
    Limits { max_cost: 30, margin: 30 },
  )

  for _ in 0..20 {
    printed = List.filled_by(3, _ => figures[rng.below(figures.size)]).join(" ")
    sound = corrector.correct(printed)
    if sound.text != printed or not sound.close_calls.is_empty() { continue }

    var scan = ""
    for c in printed.chars {
      (seen, _) = pairs.first_where(pair => pair.1 == "{c}" and rng.below(3) == 0) else ("{c}", "")
      scan.add(seen)
    }

    correction = corrector.correct(scan)
    expect (scan, correction.text.count(" ")) == (scan, scan.count(" "))
    expect (scan, correction.close_calls) == (scan, [])
  }
}

// Each run keeps its first digit, since a run of letters alone can't be known for a number.
test "a code that's cut short doesn't take in part of the figure after it" (seed: u64) {
  short = ["REF-10", "15/10/20", "$10."]
  figures = ["10.50", "15,000", "15.10", "10/10/2015", "15 Jan 2015"]
  kinds: List<Pattern> = [
    :code("REF-####"),
    :code("$#+.##"),
    :code("#+"),
    :date("DD/MM/YYYY"),
    :date("DD MMM YYYY"),
  ]

  var rng = random.new(seed), scan = ""
  pairs = [("O", "0"), ("S", "5"), (" ", "")]
  confusions = at_random_costs(pairs, edit rng)
  corrector = Corrector.new([], kinds, confusions, Limits { max_cost: 30, margin: 30 })
  printed = "{short[rng.below(short.size)]} {figures[rng.below(figures.size)]}"
  for at, c in printed.char_list() {
    is_misread = at > 0 and printed[at - 1].is_digit() and rng.below(2) == 0
    scan.add(pairs.first_where(pair => is_misread and pair.1 == "{c}")?.0 else "{c}")
  }

  expect corrector.correct(printed).text == printed
  correction = corrector.correct(scan)
  expect (scan, correction.text, correction.close_calls) == (scan, printed, [])
}

fn digit_runs(text: Str) -> List<Text> {
  right = read_right(text)
  unicode
    .split_where(right, c => not c.is_digit())
    .filter(run => not run.is_empty())
    .map(run => copy run)
}

// The confusions here can drop a sign or a space, but can't change one or put one in.
test "figures that a sign keeps apart stay so whichever of their digits are misread" (seed: u64) {
  set_time_limit(120s)
  shapes = ["$#+", "$#+(.##)?", "$#+.##", "#+KG", "#+.##", "REF-####", "REF-#+"]
  figures = ["$15", "$10.50", "10", "150", "20.50", "15KG", "REF-1015", "REF-10"]
  gaps = [".", ",", "-", "|", "/", "·", "--", "-\n", ". "]

  var rng = random.new(seed), pairs: List<(Text, Text)> = [("O", "0"), ("S", "5"), (" ", "")]
  for gap in gaps {
    spellings: List<(Text, Text)> = [(gap, ""), ("5{gap}", "5"), ("O{gap}", "0"), ("{gap}1", "1")]
    pairs.append(spellings.filter(_ => rng.below(2) == 0))
  }

  corrector = Corrector.new(
    ["ref"],
    (shapes.filter(_ => rng.below(2) == 0) + ["#+"]).map(shape => Pattern.code(shape)),
    at_random_costs(pairs.map(((seen, meant)) => (seen[..], meant[..])), edit rng),
    Limits { max_cost: 30, margin: 30 },
  )

  for _ in 0..20 {
    printed =
      List.filled_by(2, _ => figures[rng.below(figures.size)]).join(gaps[rng.below(gaps.size)])
    sound = corrector.correct(printed)
    if sound.text != printed or not sound.close_calls.is_empty() { continue }

    var scan = ""
    chars = printed.char_list()
    for at, c in chars {
      is_misread = at > 0 and chars[at - 1].is_digit() and rng.below(2) == 0
      scan.add(pairs[..2].first_where(pair => is_misread and pair.1 == "{c}")?.0 else "{c}")
    }

    correction = corrector.correct(scan)
    expect (scan, digit_runs(correction.text)) == (scan, digit_runs(printed))
    for call in correction.close_calls {
      expect call.readings.filter(each => digit_runs(each.text) != digit_runs(call.seen)) == []
    }
  }
}
