// Generates text and confusions that are messier than the model's, in several scripts.

import random
import scanfix { Confusion, Corrector, Limits, Pattern }

pub const words: List<Str> = ["a", "é", "aé", "a'a", "a a", "a.", ".a", "&", "ß", "a1", "字"]
pub const patterns: List<Pattern> = [:code("@#+"), :code("#[.-]#?"), :code("a? ?#"), :date("D/M")]

const fragments: List<Str> = [
  "",
  "a",
  "A",
  "é",
  "e\u{301}",
  "s",
  "字",
  "1",
  "7",
  "٣",
  " ",
  "\n",
  "\u{a0}",
  ".",
  ",",
  "'",
  "-",
  "/",
  "&",
]

pub fn some_text(edit rng: random.Rng, max_fragments: Int) -> Text {
  List.filled_by(1 + rng.below(max_fragments), _ => fragments[rng.below(fragments.size)]).join("")
}

pub fn some_confusions(edit rng: random.Rng) -> List<Confusion> {
  var confusions = List<Confusion>()
  for _ in 0..40 {
    confusion = Confusion {
      seen: some_text(edit rng, 2),
      meant: some_text(edit rng, 2),
      cost: 1 + rng.below(3),
    }

    _ = Corrector.new([], [], [confusion], Limits { max_cost: 0, margin: 0 }) catch _ { continue }
    confusions.push(confusion)
  }

  confusions
}

pub fn some_corrector(edit rng: random.Rng, more_patterns: [Pattern] = []) -> Corrector {
  Corrector.new(words, patterns + more_patterns, some_confusions(edit rng), Limits {
    max_cost: rng.below(6),
    margin: rng.below(3),
  })
}
