// Makes a scanner's usual mistakes in dates and amounts.

import random

// Each of these digits has a letter that it can be misread as.
pub const round_values: List<Str> = ["$10.00", "$5.50", "$1150.05", "10/11/1505", "01/05/1551"]

pub fn misread(digit: Char) -> Char {
  match digit {
    '0' => 'O'
    '1' => 'l'
    '5' => 'S'
    else => digit
  }
}

// A value as it was printed, and as it was scanned with either kind of mistake and with both.
pub data Damaged {
  value: Str,
  spaced: Text = "",
  misread: Text = "",
  both: Text = "",
  cost: Int = 0,
}

pub fn damage(value: Str, edit rng: random.Rng) -> Damaged {
  var damaged = Damaged { value }
  for c in value.chars {
    if not damaged.both.is_empty() and rng.below(6) == 0 {
      damaged.spaced.add(" ")
      damaged.both.add(" ")
      damaged.cost += 5
    }

    seen = if rng.below(4) > 0 { c } else if c == '/' { '|' } else { misread(c) }
    damaged.spaced.push_char(c)
    damaged.misread.push_char(seen)
    damaged.both.push_char(seen)
    if seen != c { damaged.cost += 2 }
  }

  damaged
}

// Undoes each O for 0 and S for 5.
pub fn read_right(text: Str) -> Text { text.replace("O", "0").replace("S", "5") }
