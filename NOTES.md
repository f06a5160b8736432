# Notes

## Open questions
- SPEC.md doesn't say what the cost limit applies to. Here it's each change by itself, so a page with many mistakes gets as many repairs as a page with one.
- SPEC.md doesn't say whether a number counts as a known word. Here an amount such as 50, 3.14 or 1,000.50 does, because turning 50 into "so" is worse than missing a repair.

## What must always hold
1. Every change is made up of confusions that I listed, and the rest of my text comes back byte for byte.
2. No change costs more than my limit.
3. One digit is never changed into another, by one confusion or by several together.
4. A known word is left alone, unless it joins a broken neighbor.
5. When the best readings tie, I'm told, and that text isn't changed.
6. A doubtful stretch gets its cheapest believable reading, even one that crosses spaces.
