// Turns a date format such as DD/MM/YYYY into a shape that only real dates fit, or into its form.

import time
import ./shapes { BadPattern }

// Every combination of these days and months is a date, in a leap year at least.
data Season { days: List<Int>, months: List<Int>, needs_leap_year: Bool = false }

const seasons: List<Season> = [
  Season { days: List.filled_by(28, at => at + 1), months: List.filled_by(12, at => at + 1) },
  Season { days: [29, 30], months: [1, 3, 4, 5, 6, 7, 8, 9, 10, 11, 12] },
  Season { days: [31], months: [1, 3, 5, 7, 8, 10, 12] },
  Season { days: [29], months: [2], needs_leap_year: true },
]

// The two-digit multiples of four, apart from 00.
const fours = "(0[48]|[2468][048]|[13579][26])"

pub fn shape_of(format: Str) -> Text fails BadPattern {
  if format.is_empty() or format != format.trim() {
    fail BadPattern { pattern: format, flaw: :blank_edge }
  }

  seasons.map(season => with_fields(format, field => season.choices(field))).join("|")
}

// Returns a shape that has any digits in the fields, whether or not there's such a day.
pub fn form_of(format: Str) -> Text fails BadPattern {
  with_fields(format, field => match field {
    "D" | "M" => ["##?"]
    "DD" | "MM" => ["##"]
    else => seasons[0].choices(field)  // That season has every month and every year.
  })
}

fn with_fields(format: Str, choices_for: fn(Str) -> List<Text>?) -> Text fails BadPattern {
  var shape = "", rest = format
  loop {
    var after = rest
    c = after.next_char() else return shape
    if c is 'a'..='z' | 'A'..='Z' {
      size = rest.bytes.find_where(byte => byte != rest[0]) else rest.size
      choices = choices_for(rest[..size]) else fail BadPattern { pattern: format, flaw: :bad_field }
      shape.add("({choices.join("|")})")
      rest = rest[size..]
    } else {
      shape.add(if c.is_digit() { "{c}" } else { "\\{c}" })
      rest = after
    }
  }
}

fn Season.choices(self, field: Str) -> List<Text>? {
  match field {
    "D" => two_digits(@days, "0?")
    "DD" => two_digits(@days, "0")
    "M" => two_digits(@months, "0?")
    "MM" => two_digits(@months, "0")
    "MMM" => @months.flat_map(month => with_capitals(time.month_names[month - 1][..3]))
    "MMMM" => @months.flat_map(month => with_capitals(time.month_names[month - 1]))
    "YY" => if @needs_leap_year { [fours, "00"] } else { ["##"] }
    "YYYY" => if @needs_leap_year { ["##{fours}", "{fours}00", "0000"] } else { ["####"] }
    else => none
  }
}

// Returns one choice for each tens digit, such as 2[012345678], which keeps the automaton small.
fn two_digits(numbers: [Int], padding: Str) -> List<Text> {
  var choices = List<Text>()
  for tens in 0..4 {
    units = numbers.filter(n => n / 10 == tens).map(n => "{n % 10}").join("")
    if units.is_empty() { continue }
    choices.push(if tens == 0 { "{padding}[{units}]" } else { "{tens}[{units}]" })
  }

  choices
}

fn with_capitals(name: Str) -> List<Text> { [name, name.upper_ascii()] }
