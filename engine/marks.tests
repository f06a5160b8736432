// Each place is the offset of the digit in `meant`, and then where it goes in `seen`.
fn places(seen: Str, meant: Str) -> Text {
  lost_digits(seen, meant).map(lost => "{lost.offset}:{lost.start}-{lost.end}").join(" ")
}

test places {
  "", "1"       => "0:0-0"
  " ", "1"      => "0:0-1"
  "\u{a0}", "1" => "0:0-2"
  "/", "/1"     => "1:1-1"
  "/", "1/"     => "0:0-0"
  " ", " 1"     => "1:1-1"
  "é/", "é/٣"   => "3:3-3"
  "|", "/1"     => "1:1-1"
  "x/", "/1"    => "1:2-2"
  "l", "71"     => "0:0-0 1:1-1"
  "O.5", "0.50" => "3:3-3"
  "|", "1"      => ""
  "| ", "1"     => ""
  "|", "1 "     => ""
  "|5|", "15/"  => ""
  "", "/"       => ""
}
