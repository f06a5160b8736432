import ./lexicon { Lexicon }

fn fits(format: Str, text: Str) -> Bool { Lexicon.new([], [:date(format)]).is_term(text) }

test fits {
  "D MMM YYYY", "5 Jan 2024"        => true
  "D MMM YYYY", "05 JAN 2024"       => true
  "D MMM YYYY", "31 Sep 2024"       => false
  "MMMM D, YYYY", "August 31, 1999" => true
  "DD.MM.YY", "5.01.24"             => false
  "DD.MM.YY", "29.02.00"            => true
  "DD.MM.YY", "29.02.23"            => false
  "D/M", "29/2"                     => true
  "YYYYMMDD", "20241301"            => false
  "(MM+20YY)", "(12+2024)"          => true
  "YYYY年M月D日", "2024年3月9日"    => true
}

expect fits("dd/mm/yyyy", "") fails BadPattern { pattern: "dd/mm/yyyy", flaw: :bad_field }
expect fits("YYY", "") fails BadPattern { pattern: "YYY", flaw: :bad_field }
expect fits("", "") fails BadPattern { pattern: "", flaw: :blank_edge }

test "a day and a month fit exactly when the calendar has them" {
  lexicon = Lexicon.new([], [:date("YYYY-MM-DD")])
  for year in [1900, 2000, 2023, 2024] {
    for month in 0..=13 {
      for day in 0..=32 {
        text = "{year}-{month.zero_pad(2)}-{day.zero_pad(2)}"
        expect lexicon.is_term(text) == (time.Date.of(year, month, day) is not none)
      }
    }
  }
}

test "February 29 fits exactly in leap years" {
  lexicon = Lexicon.new([], [:date("DD/MM/YYYY")])
  for year in 0..=9999 {
    expect lexicon.is_term("29/02/{year.zero_pad(4)}") == (time.Date.of(year, 2, 29) is not none)
  }
}
