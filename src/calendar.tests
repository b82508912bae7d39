import time

test "the dates are those of a leap year, in order" {
  expect dates().size == 366
  new_year = time.parse("2028-01-01T00:00:00Z") else panic("it's a valid time")
  for index, date in dates() {
    expected = time.date(new_year + 24h * index)
    expect date.month == expected.month and date.day == expected.day
  }
}

expect "{Date { month: 2, day: 29 }}" == "February 29"

test "of all the pairs of two digits, just the dates are read" {
  var found = List<Date>()
  for month in 0..100 {
    for day in 0..100 {
      if parse("{month.zero_pad(2)}-{day.zero_pad(2)}") is some(date) { found.push(date) }
    }
  }

  expect found == dates()
}

test "a malformed date isn't read" {
  expect parse(each("", "-", "1-01", "01-1", "001-01", "0101", "01/01", "01-01-", "01--1")) is none
  expect parse(each("+1-01", "01-+1", " 1-01", "01-01 ", "1_-01", "0a-01", "é-01")) is none
}
