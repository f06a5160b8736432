// A change to a scan, with the confusions that it's made of.

import ./characters { has_word_char, is_word_char }
import ./confusions { Confusion }
import ./ranges { Range }

// One use of a confusion, whose `seen` text begins at byte `at` of the scan.
pub data Edit { at: Size, confusion: Confusion }

pub fn Edit.end(self) -> Int { @at + @confusion.seen.size }

// Replaces `seen`, which is bytes `start..end` of the scan, with `reading`.
pub data Change { start: Size, end: Size, seen: Text, reading: Text, cost: Int, edits: List<Edit> }

internal fn Change.range(self) -> Range { Range { start: @start, end: @end } }

// The edits have to be in order, and inside `start..end`.
pub fn Change.of(scan: Str, start: Size, end: Size, take edits: List<Edit>) -> Change {
  var reading = "", at = start
  for step in edits {
    reading.add(scan[at..step.at])
    reading.add(step.confusion.meant)
    at = step.end()
  }

  reading.add(scan[at..end])
  cost = edits.sum(step => step.confusion.cost)
  Change { start, end, seen: scan[start..end], reading, cost, edits }
}

// A change that edits only letters and digits closes no gap, cuts no figure and has no halves.
internal fn Change.edits_space_or_sign(self) -> Bool {
  @edits.any(step => step.confusion.seen.chars.any(c => not is_word_char(c)))
}

// What one edit of a change saw and what it means, or else text that the change keeps, which is the
// same on both sides. `meant` begins at byte `offset` of the reading.
pub data Part { seen: Str, meant: Str, offset: Int = 0 }

pub fn Part.is_kept(self) -> Bool { @seen == @meant }

pub fn Part.has_word_char(self) -> Bool { has_word_char(@seen) or has_word_char(@meant) }

// Calls `visit` with each part of the change, in order.
internal fn Change.each_part(self, visit: fn(Part)) {
  var at = @start, offset = 0
  for step in @edits {
    kept = @seen[at - @start..step.at - @start]
    if not kept.is_empty() { visit(Part { seen: kept, meant: kept, offset }) }
    offset += kept.size

    Confusion { seen, meant, .. } = step.confusion
    visit(Part { seen, meant, offset })
    (at, offset) = (step.end(), offset + meant.size)
  }

  rest = @seen[at - @start..]
  if not rest.is_empty() { visit(Part { seen: rest, meant: rest, offset }) }
}

// Returns bytes `start..end` of the scan with the changes made. They have to be in order, and
// inside that range.
pub fn apply(scan: Str, start: Size, end: Size, changes: [Change]) -> Text {
  var text = "", at = start
  for change in changes {
    text.add(scan[at..change.start])
    text.add(change.reading)
    at = change.end
  }

  text.add(scan[at..end])
  text
}
