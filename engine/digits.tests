test lines_up {
  "0RD-1O5", "ORD-105" => true
  "1 O5", "105"        => true
  "105", "705"         => false
  "rn", "m"            => false
  "12a", "a12"         => false
}

test swaps_digits {
  "1", "7"   => true
  "12", "21" => true
  "1l", "11" => false
  "٣", "3"   => true
  "1.", "1," => false
  "13", "B"  => false
  "", "7"    => false
}

test "a digit can't be dropped in the same change that inserts one" {
  expect DigitEffect.of("1", "").is_safe() and DigitEffect.of("", "7").is_safe()
  expect not DigitEffect.of("1", "").plus(DigitEffect.of("", "7")).is_safe()
}

test "digits and letters can trade places while nothing shifts" {
  both_ways = DigitEffect.of("0", "O").plus(DigitEffect.of("O", "0"))
  expect both_ways.is_safe() and both_ways.plus(DigitEffect.of(" ", "")).is_safe()
  expect not both_ways.plus(DigitEffect.of("rn", "m")).is_safe()
}
