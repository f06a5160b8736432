// What it takes to judge a stretch's candidates. The rules that do so ask the search about other
// text, so that they needn't repeat its own rules.

import ./contexts { Context }
import ./cut_figures { Joints }
import ./limits { ReadingCount }
import ./ranges { Range }
import ./search { Candidate, Search }
import ./stretches { Stretch }

// A tie among more codes than this is no whole repair, and doesn't count as mended. The search may
// have left some out, and any of those could change the answer.
pub const max_tied_codes = 5

// How many readings of a range a judgment looks at, however many the caller wants to hear about.
pub const breadth: ReadingCount = max_tied_codes + 1

pub data Judge { context: Context, joints: read Joints }

pub fn Judge.search(self, max_readings: ReadingCount = breadth) -> Search {
  Search.new(@context, max_readings)
}

// Returns the wanted candidates inside the range as one stretch, if there are any.
pub fn Judge.candidates_in(
  self,
  range: Range,
  max_readings: ReadingCount,
  is_wanted: fn(Candidate) -> Bool,
) -> Stretch? {
  var search = @search(max_readings), found: Stretch? = none
  for at in range.start..range.end {
    inside =
      search.candidates_from(at).filter(each => each.change.end <= range.end and is_wanted(each))
    stretches.gather(edit found, inside)
  }

  found
}
