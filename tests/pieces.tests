// The search and the audit divide a scan into the same pieces, so those are compared with the
// model's by themselves.

import ../engine/lexicon { Lexicon }
import ../engine/pieces { find_pieces }
import ./model

const fragments: List<Str> = [
  "", "a", "B", "ab", "s", "'", "1", "2", "317", ".", ",", "/", "$", "-", " ",
]

test "every short scan has the model's pieces" {
  set_time_limit(120s)
  lexicon = Lexicon.new(model.words, model.patterns)
  var scans: List<Text> = [each("", "1.", "1,317", "$1")]
  for _ in 0..4 {
    scans = scans.flat_map(scan => fragments.map(fragment => scan + fragment))
  }

  for scan in scans {
    found = find_pieces(scan, lexicon).map(piece => model.Piece {
      start: piece.start,
      end: piece.end,
      is_known: not piece.is_broken(),
      is_number: piece.status == :number,
    })

    expect (scan, found) == (scan, model.pieces_of(scan))
  }
}
