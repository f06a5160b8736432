// From "a rnan, x$5!" to "a man, $5.0!"
const mended = Mapping.new([
  (Range { start: 2, end: 4 }, 1),
  (Range { start: 8, end: 9 }, 0),
  (Range { start: 11, end: 11 }, 2),
])

fn after(start: Size, end: Size) -> Text {
  image = mended.image(Range { start, end })
  "a man, $5.0!"[image.start..image.end]
}

test after {
  0, 2   => "a "
  0, 3   => "a m"
  3, 6   => "man"
  4, 7   => "an,"
  8, 9   => ""
  8, 11  => "$5"
  10, 12 => "5.0!"
  11, 12 => "!"
}

expect mended.inverse().image(Range { start: 2, end: 5 }) == Range { start: 2, end: 6 }
