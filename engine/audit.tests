// Each check is tried on a right answer and on wrong ones, since a claim doesn't say that a
// check accepts anything, and the one on runs of letters has no claim.

import ./changes { Edit }
import ./corrections { CloseCall, Outcome, Reading }
import ./pieces { Status }
import ../tests/helpers/edited { change_of }

const rn = Confusion { seen: "rn", meant: "m", cost: 2 }
const scan = "a rnan!"

const man = Change {
  start: 2,
  end: 6,
  seen: "rnan",
  reading: "man",
  cost: 2,
  edits: [Edit { at: 2, confusion: rn }],
}

test "the text may differ from the scan only by the changes" {
  right = Correction { text: "a man!", changes: [man], close_calls: [] }
  expect is_explained(scan, right)
  expect not is_explained(scan, Correction {
    ..right,
    text: each("a man", "A man!", "a men!", "a man!!"),
  })

  expect not is_explained(scan, Correction { ..right, changes: [] })
  expect not is_explained(scan, Correction { ..right, changes: [man, man] })
  expect not is_explained(scan, Correction { ..right, changes: [Change { ..man, seen: "man" }] })
}

test "a reading may differ from what was seen only by listed confusions" {
  listed = Set.of([rn])
  expect is_made_of(man, listed)
  expect not is_made_of(man, Set.of([Confusion { ..rn, cost: 3 }]))
  expect not is_made_of(Change { ..man, reading: each("men", "nan", "many") }, listed)
  expect not is_made_of(Change { ..man, edits: [] }, listed)
  expect not is_made_of(
    Change { ..man, edits: [Edit { at: each(1, 3, 9), confusion: rn }] },
    listed,
  )
}

test "the cost has to be the true one, and within the limit" {
  expect is_within_limit(man, 2) and not is_within_limit(man, 1)
  expect not is_within_limit(Change { ..man, cost: 1 }, 2)
}

fn has_digits_kept(seen: Str, reading: Str) -> Bool {
  keeps_digits(Change { ..man, seen, reading })
}

test has_digits_kept {
  "1O 5", "105"        => true
  "c1ose", "dose"      => true
  "0RD-1S5", "ORD-155" => true
  "A1-1", "A7-1"       => false
  "A12", "A21"         => false
  "x1", "7"            => false
}

test "a known piece may be edited only beside a broken one" {
  known = Piece { start: 2, end: 6, status: :known }
  gap = Piece { start: 7, end: 8, status: :known }
  broken = Piece { start: 9, end: 10, status: :broken }
  expect spares_known_pieces(man, [Piece { ..known, status: :broken }])
  expect spares_known_pieces(Change { ..man, end: 10 }, [known, broken])
  expect spares_known_pieces(Change { ..man, start: 0 }, [
    Piece { ..broken, start: 0, end: 1 },
    known,
  ])
  expect not spares_known_pieces(man, [known, broken])
  expect not spares_known_pieces(Change { ..man, end: 10 }, [known, gap, broken])
  expect not spares_known_pieces(man, [Piece { start: 2, end: 7, status: :broken }])
}

test "the gap between two numbers may be edited, but not the one between two words" {
  space = Edit { at: 2, confusion: Confusion { seen: " ", meant: "", cost: 1 } }
  joined = Change { start: 0, end: 5, seen: "12 34", reading: "1234", cost: 1, edits: [space] }
  left = Piece { start: 0, end: 2, status: each(Status.known, :number) }
  right = Piece { start: 3, end: 5, status: each(Status.known, :number) }
  expect spares_known_pieces(joined, [left, right])
    == (left.status == :number and right.status == :number)
  expect not spares_known_pieces(Change { ..joined, edits: [Edit { ..space, at: each(1, 3) }] }, [
    left,
    right,
  ])
}

test "a change may cover a part of a piece only as far as a number's loose comma" {
  broken = Piece { start: 4, end: 5, status: :broken }
  comma = each(0..10)
  part = Piece { start: 0, end: 3, status: each(Status.all), loose_comma: comma }
  is_number = part.status == :number
  expect spares_known_pieces(man, [part, broken]) == (is_number and comma == 1)
  expect spares_known_pieces(Change { ..man, end: 7 }, [broken, Piece { ..part, start: 6, end: 9 }])
    == (is_number and comma == 7)
}

fn has_letters_kept_out(parts: [(Str, Str)]) -> Bool {
  lexicon = Lexicon.new(["qty", "I"], [:code("#+"), :code("## ##"), :code("$#+"), :code("#+ KG")])
  keeps_letters_out_of_numbers(change_of(parts, start: 1), lexicon)
}

test has_letters_kept_out {
  [("l", "1"), ("O", "0")]                            => false
  [("é", "٣")]                                        => false
  [("3", "3"), (" ", ""), ("O", "0")]                 => false
  [("x", ""), (" ", ""), ("7", "7")]                  => false
  [("7", "7"), (" ", ""), ("x", "")]                  => false
  [("10", "10"), (" x ", ""), ("20", "20")]           => false
  [("qty", "qty"), ("", " "), ("lO", "10")]           => false
  [("lO", "I 0")]                                     => false
  [("1", "1"), ("O", "0")]                            => true
  [("qty", "qty"), ("", " "), ("1", "1"), ("O", "0")] => true
  [("q", "q"), ("   ", ""), ("ty", "ty"), ("", " "), ("7", "7")] => true
  [("7", "7"), ("", " "), ("q", "q"), (" ", ""), ("ty", "ty")] => true
  [("$", "$"), ("lO", "10")]                          => true
  [("lO", "10"), (" 20", " 20")]                      => true
  [("lO", "10"), (" KG", " KG")]                      => true
}

fn with_call(changes: List<Change>, second_cost: Int, outcome: Outcome) -> Correction {
  readings: List<Reading> = [
    Reading { text: "man", cost: 2 },
    Reading { text: "ran", cost: second_cost },
  ]
  Correction {
    text: "",
    changes,
    close_calls: [CloseCall { start: 2, end: 6, seen: "rnan", readings, outcome }],
  }
}

test "a tie has to be marked, and left alone" {
  expect leaves_ties_alone(with_call([], 2, :tied))
    and leaves_ties_alone(with_call([man], 3, :corrected))
  expect not leaves_ties_alone(with_call([man], 2, each(Outcome.all)))
  expect not leaves_ties_alone(with_call([], 3, :tied))
}

const rnan = Doubt {
  start: 2,
  end: 6,
  seen: "rnan",
  line: 1,
  corrected_start: 2,
  corrected_end: 5,
  corrected: "man",
  reasons: [:close_call],
  suggestions: [],
}

test "doubts have to be in order, and say what stands in each text" {
  expect places_doubts(scan, "a man!", [rnan])
  expect not places_doubts(scan, "a man!", [rnan, rnan])
  expect not places_doubts(scan, "a man!", [Doubt { ..rnan, end: each(5, 7, 9) }])
  expect not places_doubts(scan, "a men!", [rnan])
}

test "a close call or a piece has to lie within a doubt" {
  call = CloseCall { start: 2, end: 6, seen: "rnan", readings: [], outcome: :corrected }
  expect lists_close_call([rnan], call) and not lists_close_call([], call)
  expect not lists_close_call(
    [rnan],
    each(CloseCall { ..call, start: 1 }, CloseCall { ..call, end: 7 }),
  )

  piece = Piece { start: 2, end: 5, status: :broken }
  expect lists_piece([rnan], piece) and not lists_piece([], piece)
  expect not lists_piece([rnan], each(Piece { ..piece, start: 1 }, Piece { ..piece, end: 6 }))
}
