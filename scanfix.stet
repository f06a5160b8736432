// Repairs character recognition mistakes, such as rn for m and 0 for O, by weighted confusions, a
// word list and the expected shapes of dates and codes.
//
// Build a Corrector once, and call `correct` for each text, or `review` to get its doubts too.
// Every offset counts bytes, of the scan unless its name says otherwise.

pub module

import unicode
import ./engine/audit
import ./engine/changes
import ./engine/confusions { ConfusionIndex }
import ./engine/contexts { Context }
import ./engine/corrections
import ./engine/doubts { find_doubts }
import ./engine/learning
import ./engine/lexicon { Lexicon }
import ./engine/limits
import ./engine/matches { Patterns }
import ./engine/near_misses { find_near_misses }
import ./engine/pieces { Piece, find_pieces, has_word_at }
import ./engine/rankings { rank }
import ./engine/reviews
import ./engine/rules
import ./engine/shapes

pub type Confusion = confusions.Confusion
pub type Cost = confusions.Cost
pub type Sample = learning.Sample
pub type Pattern = lexicon.Pattern
pub type Limits = limits.Limits
pub type Allowance = limits.Allowance
pub type ReadingCount = limits.ReadingCount

pub type Correction = corrections.Correction
pub type Change = changes.Change
pub type Edit = changes.Edit
pub type CloseCall = corrections.CloseCall
pub type Outcome = corrections.Outcome
pub type Reading = corrections.Reading

pub type Review = reviews.Review
pub type Doubt = doubts.Doubt
pub type Reason = doubts.Reason
pub type Decision = reviews.Decision
pub type Choice = reviews.Choice

pub type DigitSwap = confusions.DigitSwap
pub type BadPattern = shapes.BadPattern
pub type Flaw = shapes.Flaw
pub type BadDecision = reviews.BadDecision
pub type Fault = reviews.Fault

// `listed` is the confusions as they were given, which the audit trusts over the search's index.
pub type Corrector {
  lexicon: Lexicon,
  patterns: Patterns,
  index: ConfusionIndex,
  listed: Set<Confusion>,
  limits: Limits,
}

// Each word is also known capitalized and in capitals. Spaces around a word and blank words are
// ignored, so the lines of a file will do.
pub fn Corrector.new(
  words: [Str],
  patterns: [Pattern],
  confusions: [Confusion],
  limits: Limits,
) -> Corrector fails BadPattern | DigitSwap {
  claim if confusions.any(each => rules.is_digit_swap(each.seen, each.meant)) { fails }
  claim if patterns.is_empty()
      and confusions.all(each => not rules.is_digit_swap(each.seen, each.meant)) {
    succeeds
  }

  claim if succeeds { result.limits == limits }
  claim if succeeds {
    every line in words {
      unicode.trim(line).is_empty() or result.lexicon.has_word(unicode.trim(line))
    }
  }

  claim if succeeds {
    every confusion: Confusion { result.listed.has(confusion) == confusions.has(confusion) }
  }

  Corrector {
    lexicon: Lexicon.new(words, patterns),
    patterns: Patterns.new(patterns),
    index: ConfusionIndex.new(confusions),
    listed: Set.of(confusions),
    limits,
  }
}

// Gives each doubtful stretch its cheapest believable reading, unless two of them tie.
pub fn Corrector.correct(self, scan: Str) -> Correction {
  // The answer passes the audit. That covers rule 7, as far as the audit's check of it is right.
  claim @follows_rules(scan, find_pieces(scan, @lexicon), result)

  // Rules 1, 2 and 3.
  claim rules.explains(scan.bytes, result.changes, result.text.bytes)
  claim every change in result.changes {
    rules.is_its_edits(change) and every step in change.edits { @listed.has(step.confusion) }
  }

  claim every change in result.changes {
    change.cost == change.edits.sum(step => step.confusion.cost) and change.cost <= @limits.max_cost
  }

  claim every change in result.changes { rules.changes_no_digit(change.seen, change.reading) }

  // Rule 4, first by pieces, and then by the words that were listed.
  spec scanned = find_pieces(scan, @lexicon)

  claim every change in result.changes { rules.spares_known(change, scanned) }
  claim every start in 0..scan.size {
    every end in start..=scan.size {
      every change in result.changes {
        if has_word_at(scan, @lexicon, start, end) and rules.touches(change, start, end) {
          any at in 0..scanned.size { rules.covers_broken(change, scanned, at) }
        }
      }
    }
  }

  // Rule 5, and as much of rule 6 as follows from what the search found.
  spec rankings = rank(@context(scan, scanned), @limits.margin, @limits.max_readings)

  claim result.changes == corrections.winning_changes(rankings)
  claim corrections.reports_all(result.close_calls, rankings, @limits.margin)
  claim every ranking in rankings {
    if ranking.has_tie() {
      every change in result.changes { change.end <= ranking.start or ranking.end <= change.start }
    }
  }

  pieces = find_pieces(scan, @lexicon)
  ranked = rank(@context(scan, pieces), @limits.margin, @limits.max_readings)
  correction = corrections.decide(scan, ranked, @limits.margin)
  if not @follows_rules(scan, pieces, correction) { panic("the search broke one of its rules") }
  correction
}

fn Corrector.context(self, scan: Str, pieces: [Piece]) -> Context {
  Context {
    scan,
    pieces,
    lexicon: @lexicon,
    patterns: @patterns,
    index: @index,
    max_cost: @limits.max_cost,
  }
}

fn Corrector.follows_rules(self, scan: Str, pieces: [Piece], correction: Correction) -> Bool {
  audit.is_explained(scan, correction)
    and correction.changes.all(change => audit.is_made_of(change, @listed))
    and correction.changes.all(change => audit.is_within_limit(change, @limits.max_cost))
    and correction.changes.all(change => audit.keeps_digits(change))
    and correction.changes.all(change => audit.spares_known_pieces(change, pieces))
    and correction.changes.all(change => audit.keeps_letters_out_of_numbers(change, @lexicon))
    and audit.leaves_ties_alone(correction)
}

// Returns what `correct` does, together with the parts of it that a proofreader should look at.
// The review's `settle` takes their decisions.
pub fn Corrector.review(self, scan: Str) -> Review {
  // Rule 14.
  claim result.correction == @correct(scan)

  // Rule 13.
  claim rules.places_doubts(scan, result.correction.text, result.doubts)
  claim every call in result.correction.close_calls {
    rules.has_one_doubt_in_scan(result.doubts, call.start, call.end)
  }

  claim every piece in find_pieces(result.correction.text, @lexicon) {
    if piece.is_broken() {
      rules.has_one_doubt_in_text(result.doubts, piece.start, piece.end)
    }
  }

  // A decision made throughout goes by this.
  claim every doubt in result.doubts { rules.tells_touch(scan, doubt) }

  correction = @correct(scan)
  pieces = find_pieces(scan, @lexicon)
  near_misses = find_near_misses(@context(scan, pieces), correction, @limits.max_readings)
  doubts = find_doubts(scan, correction, near_misses, @lexicon, @patterns, @limits.max_readings)
  if not @lists_all(scan, correction, doubts) { panic("the list of doubts broke one of its rules") }
  Review { correction, doubts }
}

fn Corrector.lists_all(self, scan: Str, correction: Correction, doubts: [Doubt]) -> Bool {
  audit.places_doubts(scan, correction.text, doubts)
    and correction.close_calls.all(call => audit.lists_close_call(doubts, call))
    and find_pieces(correction.text, @lexicon)
      .all(piece => not piece.is_broken() or audit.lists_piece(doubts, piece))
}

// Returns the mistakes that the samples make at least `min_count` times, cheapest first. If one
// scanned rn in 10 should be m, that costs 10. One in 100 costs 20, and one in 1,000 costs 30.
// A passage that one text lacks is left out, and so is a digit that was read as another, which no
// change may undo. A rewording can pass for a misreading, so keep those out of the samples.
pub fn learn(samples: [Sample], min_count: Int = 1) -> List<Confusion> {
  claim every each in result { not rules.is_digit_swap(each.seen, each.meant) }

  learning.learn(samples, min_count)
}
