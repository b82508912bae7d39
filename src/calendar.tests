import time

test "the dates are those of a leap year, in order" {
  expect dates().size == 366
  new_year = time.parse("2028-01-01T00:00:00Z") else panic("it's a valid time")
  for index, date in dates() {
    expected = time.date(new_year + 24h * index)
    expect date.month == expected.month and date.day == expected.day
  }
}

expect "{Date { month: 2, day: 29 }}" == "February 29"
