import ./columns

fn showing(date: Date) -> Painting {
  Painting.blank().with_row(columns.markers | board.exposed_on(date))
}

test "adding a census keeps the counts and the examples of both" {
  (spring, autumn) = (Date { month: 4, day: 1 }, Date { month: 10, day: 31 })
  var first = Census.new(), second = Census.new()
  first.record(showing(spring))
  second.record(showing(autumn))
  second.record(showing(autumn))
  first.add(second)

  expect (first.tally.solutions_on(spring), first.tally.solutions_on(autumn)) == (1, 2)
  expect first.example(spring) == showing(spring) and first.example(autumn) == showing(autumn)
  expect first.example(Date { month: 1, day: 1 }) is none
}
