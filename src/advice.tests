import random
import ./samples

// These solutions are only numbers, where 1 means that the piece is where it lies on the board.
fn to_take_off(solutions: [Layout]) -> List<Int>? {
  placed: Layout = [1, 1, 1, 1]
  taken_off(placed, try best_to_keep(solutions, placed))
}

test "the fewest pieces come off, then those that leave the most ways, then the first" {
  expect to_take_off([[2, 1, 1, 1], [3, 1, 1, 1], [1, 1, 1, 1]]) == []
  expect to_take_off([[2, 2, 1, 1], [3, 3, 1, 1], [1, 1, 1, 2]]) == [3]
  expect to_take_off([[2, 1, 1, 1], [1, 1, 2, 1], [1, 1, 3, 1]]) == [2]
  expect to_take_off([[1, 2, 2, 1], [2, 1, 1, 2]]) == [0, 3]
  expect to_take_off([[2, 1, 1, 2], [1, 2, 2, 1]]) == [0, 3]
}

// Tries taking off every set of the pieces on the board, and returns the best, with its ways to
// finish. The best is the smallest that leaves a way, then the one that leaves the most, and then
// the first alphabetically.
fn plain_advice(solutions: [Layout], placed: Layout) -> (List<Int>, Int) {
  on_board = [0, 1, 2, 3, 4, 5, 6, 7].filter(piece => placed[piece] != 0)
  var choices = List<(List<Int>, Int)>()
  for bits in 0..256 {
    off = on_board.filter(piece => (bits >> piece) & 1 == 1)
    ways =
      solutions.count(way => on_board.all(piece => off.has(piece) or way[piece] == placed[piece]))
    if ways > 0 { choices.push((off, ways)) }
  }

  fewest = choices.map(((off, _)) => off.size).min()
  choices.retain(((off, _)) => off.size == fewest)
  most = choices.map(((_, ways)) => ways).max()
  choices.retain(((_, ways)) => ways == most)
  choices.min() else panic("all of the pieces can come off")
}

test "with some of another day's solution on the board, the advice is the plain rule's" (
  date: Date,
  earlier: Date,
  seed: u64,
) {
  var rng = random.new(seed)
  problem = Puzzle.new(samples.classic_pieces())
  before = problem.every_solution(earlier)
  placed =
    before[rng.below(before.size)].map(squares => if rng.below(4) == 0 { 0 } else { squares })

  given = of(problem, date, placed)
  expect (given.take_off, given.ways_to_finish)
    == plain_advice(problem.every_solution(date), placed)
  expect puzzle.is_solution(problem.placements, date, given.solution)
  for piece, squares in placed {
    stays = squares != 0 and not given.take_off.has(piece)
    expect given.staying[piece] == if stays { squares } else { 0 }
    expect not stays or given.solution[piece] == squares
  }

  // Having done as I was told, I'm shown the same solution.
  expect of(problem, date, given.staying) == Advice { ..given, take_off: [] }
}

test "an empty board gets the solution that a report would draw" (date: Date) {
  problem = Puzzle.new(samples.classic_pieces())
  given = of(problem, date, List.filled(8, Squares(0)))
  expect given.solution == problem.solve(date)
  expect given.take_off == [] and given.ways_to_finish == given.solution_count
}
