// Writes each pair as two characters, with _ for none.
fn lined_up(seen: Str, meant: Str) -> Text {
  pairs_of(seen, meant).map(pair => "{pair.seen else '_'}{pair.meant else '_'}").join("|")
}

test lined_up {
  ",", "."    => ",."
  ".O", "0"   => "._|O0"
  "O.", "0"   => "O0|._"
  "O,", "0."  => "O0|,."
  "rn.", "m." => "rm|n_|.."
  "5,.", "5." => "55|,_|.."
  ".", "1."   => "_1|.."
  "! ", "1"   => "!1| _"
  "-", " "    => "_ |-_"
}
