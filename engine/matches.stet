// Finds where a text matches the caller's patterns, whatever words are listed.

import unicode
import ./characters { is_word_char }
import ./dates
import ./lexicon { Lexicon, Pattern }
import ./pieces { is_word_edge }
import ./ranges { Range }

// None of these lexicons has words.
pub type Patterns { pub readonly all: Lexicon, real_dates: Lexicon, date_forms: Lexicon }

pub fn Patterns.new(patterns: [Pattern]) -> Patterns {
  claim if patterns.is_empty() { succeeds }

  var real_dates = List<Pattern>(), date_forms = List<Pattern>()
  for pattern in patterns {
    :date(format) = pattern else continue
    real_dates.push(pattern)
    date_forms.push(:code(dates.form_of(format)))
  }

  Patterns {
    all: Lexicon.new([], patterns),
    real_dates: Lexicon.new([], real_dates),
    date_forms: Lexicon.new([], date_forms),
  }
}

pub fn Patterns.is_date(self, text: Str) -> Bool { @real_dates.fits_pattern(text) }

// Returns each part of the text that has a date's form, and isn't within a real date of any format.
pub fn Patterns.impossible_dates(self, text: Str) -> List<Range> {
  real = Matches.find(text, @real_dates)
  Matches.find(text, @date_forms).ranges.filter(form => not real.has_around(form))
}

// The matches that no letter or digit touches, in order. None lies within another.
pub type Matches { ranges: List<Range> }

pub fn Matches.find(text: Str, lexicon: Lexicon) -> Matches {
  var ranges = List<Range>(), is_after_word = false
  for (start, c) in unicode.char_indices(text) {
    if replace(edit is_after_word, is_word_char(c)) or c.is_space() { continue }
    size = lexicon.longest_term(text[start..], end => is_word_edge(text, start + end)) else continue
    if start + size > (ranges.last()?.end else 0) {
      ranges.push(Range { start, end: start + size })
    }
  }

  Matches { ranges }
}

// Whether the range is a match, or lies within one.
pub fn Matches.has_around(self, range: Range) -> Bool {
  next = @ranges.partition_point(found => found.end < range.end)
  @ranges.get(next) is some(found) and found.start <= range.start
}
