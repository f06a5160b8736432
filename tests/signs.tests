// Figures that have points, commas, hyphens and other signs in them.

import scanfix { Pattern }
import ./helpers/setups { Setup, reports, with_specks }

test "a misread character doesn't run two figures together across a sign" {
  setup = with_specks(["$#+", "#+", "REF-####"])
  expect setup.reviewed("total $15.OO")
    == "total $15.OO [$15.OO: broken near_miss; $15.00 at 4; $1500 at 8]"
  expect setup.reviewed("$15,OO") == "$15,OO [$15,OO: broken near_miss; $15,00 at 4; $1500 at 8]"

  scan = each("$15-2O", "$15|2O")
  expect with_specks(["$#+"]).reviewed(scan) == "{scan} [{scan}: broken near_miss; $1520 at 6]"
}

test "a sign is still dropped if it would be with nothing misread" {
  setup = with_specks(["$#+", "#+", "REF-####"])
  expect setup.reviewed(each("REF-12|30", "REF-12|3O")) == "REF-1230"
}

test "that goes by all of the figure after it, once that's read right" {
  setup = with_specks(["#+", "REF-####"])
  expect setup.text(each("REF-12|30.50", "REF-12|30.5O")) == "REF-12|30.50"
}

test "signs that are read as a digit or as another sign aren't dropped" {
  setup = Setup {
    ..reports,
    patterns: [:code("$#+(.##)?")],
    more_costs: [("|", "1", 2), ("()", "0", 2)],
  }

  expect setup.reviewed("$1|O $1()O $15,OO") == "$110 $100 $15.00"
}

test "a comma isn't changed to make an amount of part of a figure" {
  scan = each("total $12,34,567.00", "$1,00,000.00", "$12,34.50")
  expect reports.reviewed(scan) == scan
  expect reports.reviewed("$12,3O,567.00") == "$12,30,567.00"
  expect reports.reviewed("$880,00") == "$880,00 [$880,00: near_miss; $880.00 at 3]"
}

test "nor a point, so an impossible date stays in the list" {
  setup = Setup {
    ..reports,
    patterns: [:date("DD.MM.YYYY"), :code("#+,##"), :code("#+")],
    more_costs: [(".", ",", 3)],
  }

  scan = each("31.02.2024", "12.13.2024", "31.O2.2024")
  expect setup.reviewed(scan) == "{scan.replace("O", "0")} [{scan}: impossible_date]"
  expect setup.reviewed("1.10.2024") == "1.10.2024"
}

fn with_hyphens(take more_patterns: List<Pattern> = []) -> Setup {
  Setup {
    ..reports,
    patterns: [:date("DD-MM-YYYY"), :code("#+.##")],
    more_patterns,
    more_costs: [("-", ".", 3)],
  }
}

test "nor a hyphen" {
  expect with_hyphens().reviewed("31-02-2024") == "31-02-2024 [31-02-2024: impossible_date]"
  expect with_hyphens().reviewed("10-20") == "10.20"
}

test "the further digit may be misread" {
  expect with_hyphens([:code("#+")]).text("31-02-l999") == "31-02-1999"
  expect with_hyphens([:code("#+KG")]).text("10-20-lOKG") == "10-20-10KG"
  expect with_hyphens([:code("A##")]).text("A1O-20-30") == "A10-20-30"
  expect with_hyphens().text("31-02-l999") == "31-02-l999"
  expect reports.text("$1,OO,OOO.OO") == "$1,OO,OOO.OO"
}

test "a sign is still changed if a word comes next, or another sign joins the digit" {
  rest = each("-SO", "-Sam", ",5", "/5", "- 5")
  expect with_hyphens().text("10-2O{rest}") == "10.20{rest}"
}

test "a lone letter that a sign joins to a digit isn't read as a word" {
  expect reports.reviewed(each("$l.00", "$ l,00")) == "$1.00"
  scan = each("$l,250.00", "3.l", "15/l/2024")
  expect reports.reviewed(scan) == "{scan} [l: broken near_miss; 1 at 2]"
}

test "it's still mended as a part of a code or of a longer word" {
  setup = Setup { ..reports, patterns: [:code("$#,###.##")] }
  expect setup.reviewed("$l,250.00") == "$1,250.00"
  expect setup.reviewed("$l,6 54.03") == "$1,654.03"
  expect reports.reviewed("tota l,12") == "total,12"
}

test "longer words, and other lone letters, are mended as ever" {
  expect reports.reviewed("rnodern,12") == "modern,12"
  scan = each("so l eat", "3. l", "3..l", "3-l", "l,cat")
  expect reports.text(scan) == scan.replace("l", "I")
}

test "a date that a comma joins to a number is mended" {
  setup = Setup { ..reports, more_costs: [("|", "/", 3)] }
  expect setup.reviewed(each("31/O1/20 24,10:30", "31/01/20 24,10:30")) == "31/01/2024,10:30"
  expect setup.reviewed("7,31|O1/2024") == "7,31/01/2024"
  expect setup.reviewed("12|05|2024,10:30") == "12/05/2024,10:30"
  expect setup.reviewed("12|05|2024|17") == "12/05/2024|17"
}

test "so is an amount, and with no pattern for plain numbers" {
  setup = Setup { ..reports, patterns: [:date("DD/MM/YYYY"), :code("$#+.##")] }
  expect setup.reviewed("31/O1/2024,10:30") == "31/01/2024,10:30"
  expect setup.reviewed("7,31/O1/2024,$1O.50,3") == "7,31/01/2024,$10.50,3"
}

test "one that a known word holds up is a near miss" {
  expect reports.reviewed("$SO.50,3") == "$SO.50,3 [$SO.50: near_miss; $50.50 at 4]"
}

test "a comma still holds before three digits, or within a match" {
  setup = Setup { ..reports, more_costs: [("|", "/", 3)] }
  expect setup.reviewed("12|05|2024,250") == "12|05|2024,250"
  expect Setup { ..setup, more_patterns: [:code("#+,##")] }.reviewed("12|05|2024,10")
    == "12|05|2024,10"
}

test "no space is closed to make a code of a part of what may be an amount" {
  setup = Setup {
    ..reports,
    patterns: [:code("REF-####"), :code("#+.##"), :code("#+"), :code("####-#")],
  }

  scan =
    each("REF-12 34,50", "REF-12 3O,50", "REF-12 34,5O", "12,50 3.00", "1,234 5.00", "7,12 34-5")
  expect setup.text(scan) == scan.replace("O", "0")
}

test "the rules on dropping and changing signs come first" {
  expect with_specks(["$#+"]).text("$1O.50,3") == "$10.50,3"
  expect with_specks(["REF-####"]).text("REF-1O,34,5") == "REF-1O,34,5"
}

test "a sign that's read as a digit mends a broken piece, but only suggests joining numbers" {
  setup = Setup { ..reports, patterns: [:code("$#+")], more_costs: [("|", "1", 2)] }
  expect setup.reviewed("$1|O") == "$110"
  expect setup.reviewed("$1|0") == "$1|0 [$1|0: near_miss; $110 at 2]"
}

test "sound numbers are joined, with no doubt, if that makes an amount or a date" {
  expect reports.reviewed("$15 20.00") == "$1520.00"
  expect reports.reviewed("2 1/01/2024") == "21/01/2024"
}

test "a lone letter may become a word if the digit beyond its comma was misread too" {
  expect reports.reviewed("$l,S50.00") == "$I,550.00 [l: near_miss; 1 at 2]"
}

test "a comma isn't read as a point if another one joins the amount to a digit before it" {
  expect reports.reviewed("$1O,OO") == "$10.00"
  expect reports.reviewed("7,$1O,OO") == "7,$10,OO [OO: broken near_miss; 00 at 4]"
}

test "a comma beside a broken piece may be read as a point, at less cost than a date before it" {
  setup = Setup {
    ..reports,
    patterns: [:date("DD/MM/YYYY"), :code("#+.##")],
    more_costs: [("|", "/", 3)],
  }

  expect setup.reviewed("12|05|2O24,10")
    == "12|05|2024.10 [12|05|2O24,10: near_miss; 12/05/2024,10 at 8]"
  expect Setup { ..setup, max_cost: 10, margin: 5 }.reviewed("12|05|2O24,10")
    == "12|05|2024.10 [12|05|2O24,10: close_call near_miss; 12/05/2024,10 at 8]"
}
