// A change to a scan, with the confusions that it's made of.

import ./confusions { Confusion }

// One use of a confusion, whose `seen` text begins at byte `at` of the scan.
pub data Edit { at: Size, confusion: Confusion }

pub fn Edit.end(self) -> Int { @at + @confusion.seen.size }

// Replaces `seen`, which is bytes `start..end` of the scan, with `reading`.
pub data Change { start: Size, end: Size, seen: Text, reading: Text, cost: Int, edits: List<Edit> }

// The edits have to be in order, and inside `start..end`.
pub fn Change.of(scan: Str, start: Size, end: Size, take edits: List<Edit>) -> Change {
  var reading = "", at = start
  for step in edits {
    reading.add(scan[at..step.at])
    reading.add(step.confusion.meant)
    at = step.at + step.confusion.seen.size
  }

  reading.add(scan[at..end])
  cost = edits.sum(step => step.confusion.cost)
  Change { start, end, seen: scan[start..end], reading, cost, edits }
}

// Returns bytes `start..end` of the scan with the changes made. They have to be in order, and
// inside that range.
pub fn apply(scan: Str, start: Size, end: Size, changes: [Change]) -> Text {
  var text = "", at = start
  for change in changes {
    text.add(scan[at..change.start])
    text.add(change.reading)
    at = change.end
  }

  text.add(scan[at..end])
  text
}
