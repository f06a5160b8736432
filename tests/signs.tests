// Figures that have points, commas, hyphens and other signs in them.

import scanfix { Cost }
import ./proofreading { Setup }

const strays: List<(Str, Str, Cost)> = [(".", "", 4), (",", "", 4), ("-", "", 4), ("|", "", 4)]

fn with_specks(shapes: [Str]) -> Setup {
  Setup { patterns: shapes.map(shape => scanfix.Pattern.code(shape)), more_costs: strays }
}

test "a misread character doesn't run two figures together across a sign" {
  setup = with_specks(["$#+", "#+", "REF-####"])
  expect setup.answer("total $15.OO")
    == "total $15.OO [$15.OO: broken near_miss; $15.00 at 4; $1500 at 8]"
  expect setup.answer("$15,OO") == "$15,OO [$15,OO: broken near_miss; $15,00 at 4; $1500 at 8]"

  scan = each("$15-2O", "$15|2O")
  expect with_specks(["$#+"]).answer(scan) == "{scan} [{scan}: broken near_miss; $1520 at 6]"
}

test "a sign is still dropped if it would be with nothing misread" {
  setup = with_specks(["$#+", "#+", "REF-####"])
  expect setup.answer(each("REF-12|30", "REF-12|3O")) == "REF-1230"
}

test "that goes by all of the figure after it, once that's read right" {
  setup = with_specks(["#+", "REF-####"])
  expect setup.review(each("REF-12|30.50", "REF-12|30.5O")).correction.text == "REF-12|30.50"
}

test "signs that are read as a digit or as another sign aren't dropped" {
  setup = Setup { patterns: [:code("$#+(.##)?")], more_costs: [("|", "1", 2), ("()", "0", 2)] }
  expect setup.answer("$1|O $1()O $15,OO") == "$110 $100 $15.00"
}
