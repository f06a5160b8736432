fn listed(scanned: Str, corrected: Str) -> Text {
  differences(scanned, corrected).map(found => "{found.seen}>{found.meant}").join(", ")
}

test listed {
  "", ""                                     => ""
  "same", "same"                             => ""
  "", "ab"                                   => ">ab"
  "he1lo", "hello"                           => "1>l"
  "cornmon comrnon", "common common"         => "rn>m, rn>m"
  "colunnn ennnesh", "column enmesh"         => "nn>m, nn>m"
  "bum", "burn"                              => "m>rn"
  "inf ormation ofthe", "information of the" => " >, > "
  "caf6 → 0", "café → O"                     => "6>é, 0>O"
  "wil1 go over the hill and 1look", "will go over the hill and look" => "1>l, 1>"
}

test "a passage that was left out teaches nothing, and what's around it still does" {
  expect listed(
    "the rnoon is up. {"x".repeat(2000)} It is very c1ear",
    "the moon is up.  It is very clear",
  ) == "rn>m, 1>l"
}

test "the differences account for the change in size" (scanned: Text, corrected: Text) {
  found = differences(scanned.first_chars(500), corrected.first_chars(500))
  expect found.sum(each => each.meant.size - each.seen.size)
    == corrected.first_chars(500).size - scanned.first_chars(500).size
  expect found.all(each => each.seen != each.meant)
}
