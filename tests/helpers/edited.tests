import ../../engine/changes { Change, Edit }
import ../../engine/confusions { Confusion }

// Each part is what was seen and what was meant, and those that differ are the change's edits.
pub fn change_of(parts: [(Str, Str)], start: Size = 0) -> Change {
  var text = "", edits = List<Edit>()
  for (seen, meant) in parts {
    if seen != meant {
      edits.push(Edit { at: start + text.size, confusion: Confusion { seen, meant, cost: 1 } })
    }

    text.add(seen)
  }

  reading = parts.map(part => part.1).join("")
  Change { start, end: start + text.size, seen: text, reading, cost: edits.size, edits }
}
