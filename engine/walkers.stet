// The steps that both searches take, as they walk the scan and a lexicon together. A step either
// keeps a character, for free, or uses a confusion.
//
// The cost limit, the rules on digits and how far a change has to reach are kept here. A search
// adds only its own rules, the order in which it takes readings, and what it returns. Most of the
// time is spent here, which is why some of what a step calls is `inline`.

import unicode
import ./confusions { Confusion, Entry }
import ./contexts { Context }
import ./digits { DigitEffect }
import ./lexicon { Lexicon, Spot }
import ./lineups { LostDigit }
import ./scopes { Kinds, Run, Scope }
import ./terms { Term }

// What each search's steps may do. The one for repairs is search.stet, and the other is
// near_miss_search.stet.
pub table Goal | allows_splits: Bool | allows_lost_digits: Bool | lets_letters_be_numbers: Bool {
  repair       | true                | true                     | false
  near_miss    | false               | false                    | true
}

// How far a partial reading has come, with everything that decides which steps it can take. Only
// the cheapest few readings that are alike in this are followed, so a rule that looked at anything
// else could lose the best one. It can't end before `must_reach`, which is 0 once that's passed.
pub data Progress {
  at: Size,
  term: Term = Term {},
  must_reach: Int = 0,
  effect: DigitEffect = DigitEffect {},
  kinds: Kinds = Kinds {},
  run: Run = :neither,
}

pub fn Progress.may_end(self, lexicon: Lexicon) -> Bool {
  @term.may_end(lexicon) and @at >= @must_reach
}

// Reads `seen` as `meant`, which brings the reading's cost to `cost`. `entry` is the confusion's
// position in the index, or none for a character that's kept. It leads to `to` with each of
// `terms` as its term, since several may begin alike.
pub data Step { seen: Str, meant: Str, cost: Int, entry: Size? = none, to: Progress, terms: [Term] }

// The inputs, and working space that's reused from one step to the next.
pub type Walker {
  context: Context,
  lexicon: read Lexicon,
  goal: Goal,
  terms: List<Term> = [],
  next_terms: List<Term> = [],
  spots: List<Spot> = [],
}

pub fn Walker.new(context: Context, lexicon: Lexicon, goal: Goal) -> Walker {
  Walker { context, lexicon, goal }
}

// Calls `visit` with each step that a reading can take, if it has come this far at this cost.
pub fn Walker.each_step(edit self, scope: Scope, from: Progress, cost: Int, visit: fn(Step)) {
  Context { scan, index, .. } = @context
  @keep_character(scope, from, cost, visit)
  index.each_match(scan[from.at..], entry => @use_confusion(scope, from, cost, entry, visit))
}

inline fn Walker.keep_character(
  edit self,
  scope: Scope,
  from: Progress,
  cost: Int,
  visit: fn(Step),
) {
  scan = @context.scan
  (_, size) = scan.bytes.decode_char(from.at) else return
  kept = scan[from.at..from.at + size]
  if not @follow(scope, from, kept, kept, _ => false) { return }
  to = @advance(scope, from, kept, kept, []) else return
  visit(Step { seen: kept, meant: kept, cost, to, terms: @terms })
}

fn Walker.use_confusion(
  edit self,
  scope: Scope,
  from: Progress,
  spent: Int,
  entry: Size,
  visit: fn(Step),
) {
  index = @context.index
  Entry { confusion, effect, lost } = index.entries[entry]
  Confusion { seen, meant, cost } = confusion
  if cost > @context.max_cost - spent { return }

  goal = @goal
  if not goal.allows_lost_digits and not lost.is_empty() { return }
  is_followed = @follow(scope, from, seen, meant, offset => {
    goal.allows_splits and scope.may_split(from.at, confusion, offset)
  })

  if not is_followed { return }

  total_effect = from.effect.plus(effect)
  if not total_effect.is_safe() { return }
  must_reach = max(from.must_reach, scope.reach_for(from.at, confusion) else return)
  edited = Progress { ..from, effect: total_effect, must_reach }
  to = @advance(scope, edited, seen, meant, lost) else return
  visit(Step { seen, meant, cost: spent + cost, entry, to, terms: @terms })
}

// Moves past `seen`, apart from the term. Returns none if a lost digit can't go where it would.
inline fn Walker.advance(
  self,
  scope: Scope,
  from: Progress,
  seen: Str,
  meant: Str,
  lost: [LostDigit],
) -> Progress? {
  var to = Progress { ..from, at: from.at + seen.size, kinds: from.kinds.plus(meant) }
  if to.at >= to.must_reach { to.must_reach = 0 }
  if @goal.allows_lost_digits {
    to.run = try scope.run_after(from.run, from.at, seen, meant, lost)
  }

  to
}

// Sets `terms` to where it leads to read `seen` as `meant`, and returns whether it leads anywhere.
// A space ends one term and starts another if `may_split` accepts its offset.
inline fn Walker.follow(
  edit self,
  scope: Scope,
  from: Progress,
  seen: Str,
  meant: Str,
  may_split: fn(Int) -> Bool,
) -> Bool {
  end = from.at + seen.size
  tracks_letters = not @goal.lets_letters_be_numbers
  @terms.clear()
  @terms.push(from.term.drawing_on(() => tracks_letters and scope.touches_letter_run(from.at, end)))
  for (offset, c) in unicode.char_indices(meant) {
    @next_terms.clear()
    for term in @terms {
      @spots.clear()
      @lexicon.step(term.spot, c, edit @spots)
      for spot in @spots { @next_terms.push_unique(term.plus(c, seen, spot)) }
      if c == ' ' and term.may_end(@lexicon) and may_split(offset) and scope.may_have(term) {
        @next_terms.push_unique(
          term.next().drawing_on(() => tracks_letters and scope.touches_letter_run(from.at, end))
        )
      }
    }

    if @next_terms.is_empty() { return false }
    swap(edit @terms, edit @next_terms)
  }

  true
}
