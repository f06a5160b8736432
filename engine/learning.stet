// Learns confusions and their costs from corrected samples.

import ./alignment { Difference, differences }
import ./confusions { Confusion, Cost }
import ./digits { is_digit_swap }
import ./rules

// The same passage as it was scanned and as it should read. It can be a word or many pages.
pub data Sample { scanned: Text, corrected: Text }

// A mistake of shape takes in a few characters at most, as iii for m does. More is a rewording.
const max_confusion_chars = 3

pub fn learn(samples: [Sample], min_count: Int) -> List<Confusion> {
  claim every each in result { not rules.is_digit_swap(each.seen, each.meant) }

  var counts = Map<Difference, Int>()
  for sample in samples {
    for difference in differences(sample.scanned, sample.corrected) {
      for mistake in mistakes_in(difference) { counts.increment(mistake) }
    }
  }

  var learned = List<Confusion>(), chances = Map<Text, Int>()
  for Difference { seen, meant }, count in counts {
    if count < min_count or is_digit_swap(seen, meant) { continue }
    chance_count = chances.get_or_insert_by(seen, () => times_scanned(samples, seen))
    learned.push(Confusion { seen, meant, cost: cost_of(count, chance_count) })
  }

  learned.sort_by(confusion => (confusion.cost, confusion.seen[..], confusion.meant[..]))
  learned
}

// Splits a difference such as 1O for l0 into a mistake for each character.
fn mistakes_in(difference: Difference) -> List<Difference> {
  seen = difference.seen.char_list()
  meant = difference.meant.char_list()
  if seen.size == meant.size {
    return List.filled_by(seen.size, at => Difference { seen: "{seen[at]}", meant: "{meant[at]}" })
  }

  if max(seen.size, meant.size) <= max_confusion_chars { [difference] } else { [] }
}

// Mistakes are weighed against how often their `seen` was scanned, and not how often their `meant`
// was printed. A word list has no frequencies, so only this can favor "in" over "In" for "ln".
// Something can have been lost between any two characters, or at either end.
fn times_scanned(samples: [Sample], seen: Str) -> Int {
  samples.sum(sample => {
    if seen.is_empty() { sample.scanned.char_count() + 1 } else { sample.scanned.count(seen) }
  })
}

// A cost is -10 log10 of how often the mistake is made, so that adding costs multiplies the odds.
// The extra chance keeps a mistake that was seen once from counting as certain.
fn cost_of(count: Int, chances: Int) -> Cost {
  cost = 10.0 * (F64(chances + 1) / F64(count)).log10()
  max(1, cost.round().to_int(-1000, 1000) else panic("the log of a ratio of two counts is small"))
}
