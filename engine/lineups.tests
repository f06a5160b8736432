// Writes each pair as two characters, with _ for none.
fn written(pairs: [Pair]) -> Text {
  pairs.map(pair => "{pair.seen else '_'}{pair.meant else '_'}").join("|")
}

fn in_order(seen: Str, meant: Str) -> Text { written(pairs_in_order(seen, meant)) }

test in_order {
  "O ", "0"   => "O0| _"
  "l O", "10" => "l1| _|O0"
  " ", "1"    => " _|_1"
  "l ", "1 "  => "l1|  "
  "-", " "    => "-_|_ "
}

fn by_likeness(seen: Str, meant: Str) -> Text { written(pairs_by_likeness(seen, meant)) }

test by_likeness {
  ",", "."    => ",."
  ".O", "0"   => "._|O0"
  "O.", "0"   => "O0|._"
  "O,", "0."  => "O0|,."
  "rn.", "m." => "rm|n_|.."
  "5,.", "5." => "55|,_|.."
  ".", "1."   => "_1|.."
  "! ", "1"   => "!1| _"
  "-", " "    => "_ |-_"
}

// Each place is the offset of the digit in `meant`, and then where it goes in `seen`.
fn lost_places(seen: Str, meant: Str) -> Text {
  lost_digits(seen, meant).map(lost => "{lost.offset}:{lost.start}-{lost.end}").join(" ")
}

test lost_places {
  "", "1"       => "0:0-0"
  " ", "1"      => "0:0-1"
  "\u{a0}", "1" => "0:0-2"
  "/", "/1"     => "1:1-1"
  "/", "1/"     => "0:0-0"
  " ", " 1"     => "1:1-1"
  "é/", "é/٣"   => "3:3-3"
  "|", "/1"     => "1:1-1"
  "x/", "/1"    => "1:2-2"
  "l", "71"     => "0:0-0 1:1-1"
  "O.5", "0.50" => "3:3-3"
  "|", "1"      => ""
  "| ", "1"     => ""
  "|", "1 "     => ""
  "|5|", "15/"  => ""
  "", "/"       => ""
}

test "the three ways to line up a confusion give different answers" {
  expect in_order(". 1", "1") == ".1| _|1_"
  expect by_likeness(". 1", "1") == "._| _|11"

  expect in_order("|", "1 1") == "|1|_ |_1" and by_likeness("|", "1 1") == "_1|_ ||1"
  expect lost_places("|", "1 1") == "0:0-0 2:1-1"
}
