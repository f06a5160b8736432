import random
import ./codes { CodeSearch }
import ./confusions { Confusion, ConfusionIndex }
import ./contexts { Context }
import ./matches { Patterns }
import ./pieces { find_pieces }
import ./search { Search }
import ./spans { Span }

const fragments: List<Str> = [
  "ZAPHOD BEEBLEBROX ", "THE CAT ", "F0RD ", "A-", "L TD", "LT0 ", "LTD ", "7,11 22 33 44 ", "1O ",
  "K G",
]

test "a search that remembers its dead ends finds what a new one does" (seed: u64) {
  set_time_limit(120s)
  var rng = random.new(seed)
  scan = List.filled_by(12, _ => fragments[rng.below(1 + rng.below(fragments.size))]).join("")
  pairs = [("0", "O"), ("0", "D"), ("O", "0"), (" ", ""), ("-", " ")]
  index = ConfusionIndex.new(pairs.map(((seen, meant)) => Confusion {
    seen,
    meant,
    cost: 1 + rng.below(2),
  }))

  patterns = Patterns.new([:code("[@ ]+ LTD"), :code("[@# ]+KG")])
  lexicon = patterns.all
  pieces = find_pieces(scan, lexicon)
  context = Context { scan, pieces, lexicon, patterns, index, max_cost: 1 + rng.below(3) }

  new_search = Search.new(context, 2)
  new_codes = CodeSearch.new(context, 2)
  var search = copy new_search, codes = copy new_codes
  for start in 0..scan.size {
    span = Span.starting_at(scan, pieces, start) else continue
    var fresh_search = copy new_search, fresh_codes = copy new_codes
    expect search.candidates_from(start).map(each => each.change)
      == fresh_search.candidates_from(start).map(each => each.change)
    expect codes.codes_from(span) == fresh_codes.codes_from(span)
  }
}
