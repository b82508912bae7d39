// The dates that the puzzle has to show. A puzzle has no year, so February has 29 days.

pub type Month = Int where 1 <= it <= 12
pub type Day = Int where 1 <= it <= 31

pub data Date { month: Month, day: Day } where day <= days_in(month)

Date is Shown {
  fn text(self) -> Text { "{month_name(@month)} {@day}" }
}

pub table days_in(month: Month) -> Day {
  2                 => 29
  4 or 6 or 9 or 11 => 30
  else              => 31
}

pub table month_name(month: Month) -> Str {
  1  => "January"
  2  => "February"
  3  => "March"
  4  => "April"
  5  => "May"
  6  => "June"
  7  => "July"
  8  => "August"
  9  => "September"
  10 => "October"
  11 => "November"
  12 => "December"
}

// Reads MM-DD, with two digits each. Returns none for anything else, or a date that never comes.
pub fn parse(text: Str) -> Date? {
  (month_digits, some(day_digits)) = text.cut('-') else return none
  if month_digits.size != 2 or day_digits.size != 2 { return none }
  month = try Month.of(try month_digits.parse_digits(10))
  day = try Day.of(try day_digits.parse_digits(10))
  if day <= days_in(month) { Date { month, day } } else { none }
}

// Returns every date, from January 1 to December 31.
pub fn dates() -> List<Date> {
  claim every date: Date { result.has(date) }
  claim every date: Date { result.count_of(date) == 1 }

  var all = List<Date>()
  for month in 1..13 {
    for day in 1..days_in(month) + 1 {
      invariant every date: Date {
        all.count_of(date) == Int(date.month < month or (date.month == month and date.day < day))
      }

      all.push(Date { month, day })
    }
  }

  all
}
