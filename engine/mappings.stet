// Says where a part of one text stands in another, which was made from it by replacing some parts.

import ./ranges { Range }

// A part that was replaced, and what took its place.
data Replacement { from: Range, to: Range }

pub type Mapping { replacements: List<Replacement> }

// Takes each part that was replaced, in order, with the size of what took its place.
pub fn Mapping.new(replaced: [(Range, Size)]) -> Mapping {
  var mapping = Mapping { replacements: [] }
  for count, (from, size) in replaced {
    start = mapping.shifted(from.start, count)
    mapping.replacements.push(Replacement { from, to: Range { start, end: start + size } })
  }

  mapping
}

pub fn Mapping.inverse(self) -> Mapping {
  Mapping { replacements: @replacements.map(each => Replacement { from: each.to, to: each.from }) }
}

// Returns what became of the range, with the whole of each replacement that it overlaps. What's
// inserted at either end is left out. The range can't be empty.
pub fn Mapping.image(self, range: Range) -> Range {
  (first, last) = @overlapping(range)
  start = min(range.start, @replacements.get(first)?.from.start else range.start)
  end = max(range.end, @replacements.get(last - 1)?.from.end else range.end)
  Range { start: @shifted(start, first), end: @shifted(end, last) }
}

// Returns the positions, as `first..last`, of the replacements that the range overlaps.
pub fn Mapping.overlapping(self, range: Range) -> (Size, Size) {
  first = @replacements.partition_point(each => each.from.end <= range.start)
  (first, @replacements.partition_point(each => each.from.start < range.end))
}

// Where an offset ends up that has `count` replacements before it.
fn Mapping.shifted(self, at: Size, count: Size) -> Size {
  previous = @replacements.get(count - 1) else return at
  previous.to.end + (at - previous.from.end)
}
