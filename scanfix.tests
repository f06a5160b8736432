import ./tests/helpers/confusion_lists { Costs, at_cost, with_costs }

const word_list = """
  a I am in is of on so the them to bat cat eat close dose corn form like modem modern
  moon mother computer information invoice paid will café theme me
  """

const usual: Costs = [
  ("rn", "m", 2),
  ("m", "rn", 3),
  ("cl", "d", 2),
  ("1", "l", 1),
  ("|", "l", 1),
  ("!", "l", 2),
  ("l", "I", 1),
  ("l", "1", 1),
  ("0", "o", 1),
  ("0", "O", 2),
  ("O", "0", 1),
  ("S", "5", 1),
  ("5", "s", 1),
  ("B", "8", 1),
  ("B", "3", 2),
  ("o", "c", 2),
  ("o", "e", 2),
  ("6", "é", 2),
  ("|", "/", 2),
  (" ", "", 2),
  ("", " ", 3),
]

fn corrector(
  limits: Limits = Limits { max_cost: 6, margin: 1 },
  costs: [(Str, Str, Cost)] = usual,
) -> Corrector {
  patterns: List<Pattern> = [
    :date("DD/MM/YYYY"),
    :date("D MMM YYYY"),
    :code("ORD-####"),
    :code("$#+.##"),
  ]
  listed = with_costs(costs)
  Corrector.new(word_list.words().list(), patterns, listed, limits)
}

fn fixed(scan: Str) -> Text { corrector().correct(scan).text }

test fixed {
  ""                            => ""
  "The rnoon, (c0rn)\r\n\t|ike" => "The moon, (corn)\r\n\tlike"
  "M0ON Mo0n"                   => "MOON Moon"
  "l am wi|| wil! cat!"         => "I am will will cat!"
  "caf6 → rnother's"            => "café → mother's"
  "inf orrnat ion"              => "information"
  "corn puter"                  => "computer"
  "ofthe rnoon"                 => "of the moon"
  "0RD-l2O4 paid $1O.5O"        => "ORD-1204 paid $10.50"
  "l2/O5/2O24 12|05|2024"       => "12/05/2024 12/05/2024"
  "12/05/20 24, l Jan 2O24"     => "12/05/2024, 1 Jan 2024"
  "3B/01/2024 2B/01/2024"       => "3B/01/2024 28/01/2024"
  "modem close the me"          => "modem close the me"
  "Zaphod 50 15 3.14"           => "Zaphod 50 15 3.14"
  "comp\nuter"                  => "comp\nuter"
}

test "numbers are joined into a date or a code, but not into another number" {
  listed = at_cost(1, [(" ", ""), ("-", ""), (".", "/"), ("|", "/"), ("5", "s"), ("l", "1")])
  patterns: List<Pattern> = [
    :code("#+"),
    :code("$#+"),
    :code("REF-####"),
    :date("M/D"),
    :date("D MMM YYYY"),
  ]
  numbers = Corrector.new(["ref", "jan", "table", "tables"], patterns, listed, Limits {
    max_cost: 5,
    margin: 0,
  })

  expect numbers.correct("REF-12 34, REF-1 2 34 56").text == "REF-1234, REF-1234 56"
  expect numbers.correct("100 12|25, 12 Jan 20 24").text == "100 12/25, 12 Jan 2024"
  expect numbers.correct("$l5 20 30").text == "$15 20 30"

  sound = each("10 20", "10-15", "3.14", "table 5 6")
  expect numbers.correct(sound).text == sound
}

test "numbers are joined into a listed word only if there's a letter among them" {
  listed = at_cost(1, [(" ", ""), (" ", "/"), ("-", "x")])
  numbers = Corrector.new(["24/7", "4x4", "COVID-19", "covid"], [], listed, Limits {
    max_cost: 1,
    margin: 0,
  })

  expect numbers.correct("COVID-1 9").text == "COVID-19"
  sound = each("24 7", "4-4")
  expect numbers.correct(sound).text == sound
}

test "a change says where it is, and which confusions it's made of" {
  [change] = corrector().correct("é: c0rn puter").changes else panic("expected one change")
  expect (change.start, change.end, change.cost) == (4, 14, 5)
  expect change.seen == "c0rn puter" and change.reading == "computer"
  expect change.edits.map(step => "{step.at}:{step.confusion.seen}") == ["5:0", "6:rn", "8: "]
}

test "the limit applies to each change by itself" {
  expect corrector(Limits { max_cost: 3, margin: 0 }).correct("rn0on rn0on rn00n").text
    == "moon moon rn00n"
}

test "a tie is reported, and the text around it is still corrected" {
  correction = corrector(Limits { max_cost: 6, margin: 0 }).correct("rnoon oat c0rn")
  expect correction.text == "moon oat corn"
  [call] = correction.close_calls else panic("expected one close call")
  expect (call.start, call.end, call.outcome) == (6, 9, :tied) and call.seen == "oat"
  expect call.readings.map(reading => "{reading.text} {reading.cost}").sorted()
    == ["cat 2", "eat 2"]
}

test "a reading with a rival is used, and reported if that's within the margin" {
  correction = corrector().correct("c1ose 0f")
  expect correction.text == "close of"
  readings: List<Reading> = [Reading { text: "of", cost: 1 }, Reading { text: "Of", cost: 2 }]
  expect correction.close_calls
    == [CloseCall { start: 6, end: 8, seen: "0f", readings, outcome: :corrected }]
  expect corrector(Limits { max_cost: 6, margin: 0 }).correct("0f").close_calls.is_empty()
}

test "a word that could join either neighbor is a tie" {
  both = Corrector.new(
    ["on", "moon", "only"],
    [],
    [Confusion { seen: " ", meant: "", cost: 1 }],
    Limits { max_cost: 1, margin: 0 },
  )
  tied = both.correct("mo on ly")
  expect tied.text == "mo on ly"
  expect tied.close_calls.flat_map(call => call.readings.map(reading => reading.text)).sorted()
    == ["mo only", "moon ly"]
}

test "two ways to reach the same text aren't a tie" {
  correction = corrector(costs: [("", "o", 1), ("", "o", 1)]).correct("mon")
  expect correction.text == "moon" and correction.close_calls.is_empty()
}

test "a reading that leaves a piece broken loses to one that doesn't" {
  // "corn puter" costs 1, and "computer" costs 5.
  expect fixed("c0rn puter") == "computer"
  expect fixed("c0rn xuter") == "corn xuter"
}

test "a line break is crossed only by a confusion that lists it" {
  expect corrector(costs: [("-\n", "", 1)]).correct("com-\nputer\nmo\non").text
    == "computer\nmo\non"
}

test "no limit is too large" {
  huge = Limits { max_cost: Int.max_value(), margin: Int.max_value() }
  expect corrector(huge, [("", "0", 1_000_000_000), ("O", "0", 1)]).correct("$1O.00").text
    == "$10.00"
}

expect corrector(costs: [("1", "7", 1)]) fails DigitSwap { seen: "1", meant: "7" }

expect Corrector.new([], [:code("(")], [], Limits { max_cost: 1, margin: 0 }) fails BadPattern {
  pattern: "(",
  flaw: :unbalanced,
}

test "confusions learned from samples correct other words" {
  learned = learn([
    Sample { scanned: "The rnail came 1ate on 17 May", corrected: "The mail came late on 11 May" },
    Sample { scanned: "Re ply to ORD-1O22", corrected: "Reply to ORD-1022" },
  ])

  taught = Corrector.new(word_list.words().list(), [:code("ORD-1###")], learned, Limits {
    max_cost: 25,
    margin: 3,
  })

  expect taught.correct("rnoth er wi1l ORD-1O4O ORD-7O40").text == "mother will ORD-1040 ORD-7O40"
}

test "a refusal says what's wrong" {
  expect "{DigitSwap { seen: "1", meant: "7" }}"
    == `reading "1" as "7" would change one digit into another`
  expect "{BadPattern { pattern: "(", flaw: :unbalanced }}"
    == `can't use the pattern "(": its brackets don't match`
}
