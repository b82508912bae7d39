import ./columns

fn showing(date: Date) -> Painting {
  Painting.blank().with_row(columns.markers | board.exposed_on(date))
}

test "adding a census keeps the counts and the examples of both" {
  (spring, autumn) = (Date { month: 4, day: 1 }, Date { month: 10, day: 31 })
  var first = Census.new(), second = Census.new()
  first.record(showing(spring))
  second.record(showing(autumn))
  second.record(showing(autumn))
  first.add(second)

  expect (first.tally.solutions_on(spring), first.tally.solutions_on(autumn)) == (1, 2)
  expect first.example(spring) == showing(spring) and first.example(autumn) == showing(autumn)
  expect first.example(Date { month: 1, day: 1 }) is none
}

test "a solution for a day that never comes is given to no date" {
  var found = Census.new()
  for (month, day) in [(2, 30), (2, 31), (4, 31), (6, 31), (9, 31), (11, 31)] {
    bare = board.only(board.month_square(month)) | board.only(board.day_square(day))
    found.record(Painting.blank().with_row(columns.markers | bare))
  }

  expect found.tally.total() == 0
}
