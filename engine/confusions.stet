// The caller's confusions, checked and indexed for the search.

import ./digits { DigitEffect, is_digit_swap }
import ./lineups { LostDigit, lost_digits }
import ./rules

// Nothing is free, so that the text as it stands is always its own cheapest reading. The upper
// limit keeps a total over any text within an Int.
pub type Cost = Int where 1 <= it <= 1_000_000_000

// The scan has `seen` where the page had `meant`. An empty `seen` is something that the scan lost,
// and an empty `meant` is something that it added.
pub data Confusion { seen: Text, meant: Text, cost: Cost }

pub data DigitSwap { seen: Text, meant: Text }

DigitSwap is Shown {
  fn text(self) -> Text {
    "reading \"{@seen}\" as \"{@meant}\" would change one digit into another"
  }
}

pub data Entry { confusion: Confusion, effect: DigitEffect, lost: List<LostDigit> }

pub type ConfusionIndex {
  pub readonly entries: List<Entry>,
  insertions: List<Size>,
  by_first_byte: List<List<Size>>,
}

pub fn ConfusionIndex.new(confusions: [Confusion]) -> ConfusionIndex fails DigitSwap {
  claim fails == confusions.any(each => rules.is_digit_swap(each.seen, each.meant))

  for Confusion { seen, meant, .. } in confusions {
    if is_digit_swap(seen, meant) { fail DigitSwap { seen, meant } }
  }

  // Where the search has room for only some of the readings that tie, it takes the first. So
  // they're sorted, or the caller's order would choose.
  var index = ConfusionIndex {
    entries: [],
    insertions: [],
    by_first_byte: List.filled(256, List<Size>()),
  }

  for confusion in confusions.sorted_by(each => (each.meant[..], each.seen[..], each.cost)) {
    Confusion { seen, meant, .. } = confusion
    if seen == meant { continue }

    id = index.entries.size
    effect = DigitEffect.of(seen, meant)
    index.entries.push(Entry { confusion, effect, lost: lost_digits(seen, meant) })
    if seen.is_empty() { index.insertions.push(id) } else { index.by_first_byte[seen[0]].push(id) }
  }

  index
}

// Calls `visit` with the position in `entries` of each confusion that could explain how `rest`
// begins.
pub fn ConfusionIndex.each_match(self, rest: Str, visit: fn(Size)) {
  for id in @insertions { visit(id) }
  first = rest.get(0) else return
  for id in @by_first_byte[first] {
    if rest.starts_with(@entries[id].confusion.seen) { visit(id) }
  }
}
