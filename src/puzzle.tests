import random
import ./invent
import ./plain
import ./samples

test "the plain search agrees with the published counts for the classic puzzle" {
  expect plain.solution_counts(samples.classic_pieces(), [(10, 6), (1, 25)]) == [7, 216]
}

test "a date is solved just if the plain search can solve it" {
  puzzle = Puzzle.new(samples.large_pieces())
  counts = plain.counts_for_the_year(puzzle.pieces)
  expect counts.has(0) and counts.has(1)
  for index, date in calendar.dates() {
    expect (puzzle.solve(date) is not none) == (counts[index] > 0)
    expect puzzle.can_expose(date) == (counts[index] > 0)
  }
}

test "a date's list has as many solutions as the plain search counts" (seed: u64, date: Date) {
  var rng = random.new(seed)
  puzzle = Puzzle.new(invent.pieces(edit rng))
  expect puzzle.every_solution(date).size == plain.count_for(puzzle.pieces, date)
}

fn Puzzle.solve_plainly(self, date: Date) -> Layout? {
  squares = List.filled_by(board.square_count, square => board.only(square))
  bare = squares.filter(square => square & board.exposed_on(date) == 0)
  plain.first_solution(@placements, bare)
}

test "of a date's solutions, the one that's chosen is the plain version's" {
  puzzle = Puzzle.new(samples.classic_pieces())
  for date in [Date { month: 10, day: 6 }, Date { month: 1, day: 25 }] {
    expect puzzle.solve(date) == puzzle.solve_plainly(date)
  }
}

test "invented pieces get the plain version's solution too" (seed: u64, date: Date) {
  var rng = random.new(seed)
  puzzle = Puzzle.new(invent.pieces(edit rng))
  expect puzzle.solve(date) == puzzle.solve_plainly(date)
}

test "the check accepts a solution, and refuses each way of cheating" {
  puzzle = Puzzle.new(samples.classic_pieces())
  pieces = puzzle.placements
  date = Date { month: 10, day: 6 }
  layout = puzzle.solve(date) else panic("the classic puzzle exposes every date")
  expect is_solution(pieces, date, layout)

  expect not is_solution(pieces, Date { month: 10, day: 7 }, layout)
  expect not is_solution(pieces, date, layout[1..])  // A piece is left over.
  expect not is_solution(pieces[1..], date, layout[1..])  // Some squares are bare.
  expect not is_solution(pieces + [pieces[0]], date, layout + [layout[0]])  // Two pieces overlap.

  var swapped = copy layout
  swapped.swap(1, 2)
  expect not is_solution(pieces, date, swapped)  // The squares aren't the pieces' shapes.
}
