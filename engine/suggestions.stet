// Chooses a doubt's suggestions. A whole row of figures can be one doubt with thousands on offer,
// so only those that are chosen are spelled out.

import ./corrections { Reading }
import ./limits { ReadingCount }

// A doubt's corrected text, with `text` in the place of bytes `start..end`. The cost is that of the
// whole doubt, from the scan.
pub data Offer { start: Size, end: Size, text: Text, cost: Int }

// Returns the first few different texts other than `corrected`, cheapest first and then in byte
// order.
pub fn best_of(take offers: List<Offer>, corrected: Str, limit: ReadingCount) -> List<Reading> {
  offers.sort_with((a, b) => a.comes_before(b, corrected))

  var best = List<Reading>(), taken = Set<Text>.of([corrected])
  for offer in offers {
    if best.size == limit { break }
    text = "{corrected[..offer.start]}{offer.text}{corrected[offer.end..]}"
    if taken.add(text) { best.push(Reading { text, cost: offer.cost }) }
  }

  best
}

fn Offer.comes_before(self, other: Offer, corrected: Str) -> Bool {
  if @cost != other.cost { return @cost < other.cost }

  var at = min(@start, other.start)
  loop {
    theirs = other.byte_at(at, corrected) else return false
    mine = @byte_at(at, corrected) else return true
    if mine != theirs { return mine < theirs }
    at += 1
  }
}

fn Offer.byte_at(self, at: Int, corrected: Str) -> u8? {
  if at < @start { return corrected[at] }
  @text.get(at - @start) else corrected.get(@end + (at - @start - @text.size))
}
