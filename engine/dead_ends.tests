import random
import ./near_miss_search { NearMissSearch }
import ./confusions { ConfusionIndex }
import ./contexts { Context }
import ./matches { Patterns }
import ./pieces { find_pieces }
import ./search { Search }
import ./scopes { Scope }
import ../tests/helpers/confusion_lists { at_random_costs }

const fragments: List<Str> = [
  "ZAPHOD BEEBLEBROX ", "THE CAT ", "F0RD ", "A-", "L TD", "LT0 ", "LTD ", "7,11 22 33 44 ", "1O ",
  "K G",
]

test "a search that remembers its dead ends finds what a new one does" (seed: u64) {
  set_time_limit(120s)
  var rng = random.new(seed)
  scan = List.filled_by(12, _ => fragments[rng.below(1 + rng.below(fragments.size))]).join("")
  pairs = [("0", "O"), ("0", "D"), ("O", "0"), (" ", ""), ("-", " ")]
  index = ConfusionIndex.new(at_random_costs(pairs, edit rng, dearest: 2))

  patterns = Patterns.new([:code("[@ ]+ LTD"), :code("[@# ]+KG")])
  lexicon = patterns.all
  pieces = find_pieces(scan, lexicon)
  context = Context { scan, pieces, lexicon, patterns, index, max_cost: 1 + rng.below(3) }

  new_search = Search.new(context, 2)
  new_misses = NearMissSearch.new(context, 2)
  var search = copy new_search, misses = copy new_misses
  for start in 0..scan.size {
    scope = Scope.starting_at(scan, pieces, start) else continue
    var fresh_search = copy new_search, fresh_misses = copy new_misses
    expect search.candidates_from(start).map(each => each.change)
      == fresh_search.candidates_from(start).map(each => each.change)
    expect misses.misses_from(scope) == fresh_misses.misses_from(scope)
  }
}
