// Gives every date two solutions, apart from the lean ones, which get one.
fn tally_with(lean: [Date]) -> Tally {
  var tally = Tally.new()
  for date in calendar.dates() {
    tally.record(date.month, date.day)
    if not lean.has(date) { tally.record(date.month, date.day) }
  }

  tally
}

test "any date can be the cruellest, though February 30 has no solutions" (date: Date) {
  expect tally_with([date]).cruellest() == date
}

test "a tie goes to the earliest date" {
  expect tally_with([]).cruellest() == Date { month: 1, day: 1 }
  tied = [Date { month: 12, day: 1 }, Date { month: 2, day: 29 }, Date { month: 3, day: 1 }]
  expect tally_with(tied).cruellest() == Date { month: 2, day: 29 }
}

test "the total adds up every real date, and no other" {
  var tally = tally_with([])
  tally.add(tally_with([Date { month: 12, day: 31 }]))
  tally.record(2, 30)
  expect tally.total() == 4 * 366 - 1
}
