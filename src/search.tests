import random
import sim
import ./calendar { Date }
import ./invent
import ./plain
import ./puzzle { Puzzle }
import ./samples

// A few small pieces, on a part of the board that's small enough for the plainest search.
type Problem { placements: List<List<Squares>>, rows: List<Row>, start: Position }

const small_drawings = [
  "#", "##", "##", "###", "##/#.", "##/#.", "#.#", "##/##", "###/#..", "###/##.",
]

// The part is the first few squares of three rows, so it has both months and days.
fn any_problem() -> Problem {
  width = 2 + Sim.below(3)
  part = board.range_of(0, width) | board.range_of(6, 6 + width) | board.range_of(12, 12 + width)
  var placements = List<List<Squares>>(), room = 3 * width - 2
  while room > 0 and placements.size < 4 {
    piece = samples.drawn(sim.one_of(small_drawings))
    if piece.cells.size <= room {
      placements.push(piece.placements().filter(squares => squares & ~part == 0))
      room -= piece.cells.size
    }
  }

  open = columns.all(placements.size) & ~(board.all_squares & ~part)
  marker_rows = List.filled_by(board.square_count, square => {
    board.only(square) | if square < 12 { columns.month_marker } else { columns.day_marker }
  })

  rows = (columns.rows(placements).flatten() + marker_rows).filter(row => row & ~open == 0)
  Problem { placements, rows, start: Position.start(open) }
}

// A small memo often has to write over what it knew.
fn any_memo() -> Memo {
  Memo.new(
    memo.Room {
      dead_ends: sim.one_of([1, 7, 500]),
      entries: sim.one_of([1, 7, 500]),
      solutions: sim.one_of([1, 4, 16, 512]),
    },
    proof_only([]),
  )
}

fn Problem.search(self) -> Search { Search.new(@placements) }

// A solution is compared as its squares for each piece, and then its bare squares.
fn Problem.described(self, solution: Painting) -> List<Squares> {
  solution.layout(@placements.size).map(squares => squares & @start.open) + [solution.bare()]
}

fn Problem.solutions_below(
  self,
  edit own: Search,
  edit memo: Memo,
  prefixes: [Position],
) -> List<List<Squares>> {
  var collector = Collector { wanted: Int.max_value() }
  for prefix in prefixes { own.each_solution(edit memo, prefix, edit collector) }
  collector.found.map(solution => @described(solution)).sorted()
}

// A cover's rows are sorted, which puts the two markers first and the pieces in order.
fn Problem.plain_solutions(self) -> List<List<Squares>> {
  plain.exact_covers(@start.open, @rows)
    .map(rows => (rows[2..] + [rows[0] | rows[1]]).map(row => row & board.all_squares))
    .sorted()
}

test "it finds each of the plain version's solutions once" (_run: u8) {
  problem = any_problem()
  var own = problem.search(), memo = any_memo()
  expect problem.solutions_below(edit own, edit memo, [problem.start]) == problem.plain_solutions()
}

test "a search that's stopped reports no more, and spoils nothing for the next" (wanted: u8) {
  problem = any_problem()
  all = problem.plain_solutions()
  var own = problem.search(), memo = any_memo(), collector = Collector { wanted: Int(wanted) + 1 }
  own.each_solution(edit memo, problem.start, edit collector)

  expect collector.found.size == min(Int(wanted) + 1, all.size)
  expect own.links.hidden_count == 0
  expect problem.solutions_below(edit own, edit memo, [problem.start]) == all
}

test "each solution lies below exactly one prefix" (wanted: u8) {
  problem = any_problem()
  all = problem.plain_solutions()
  var own = problem.search(), memo = any_memo()
  cut = own.prefixes(problem.start, wanted)
  expect problem.solutions_below(edit own, edit memo, cut) == all
  expect cut.size >= min(Int(wanted), all.size)
}

test "the cut is no deeper than it has to be" {
  // Three single squares can go on Jan, Feb and Mar in six ways.
  placements = List.filled(3, samples.drawn("#").placements())
  start = Position.start(columns.all(3) & ~(board.range_of(3, 43) | columns.markers))
  own = Search.new(placements)
  expect [1, 2, 3, 4, 1000].map(wanted => own.prefixes(start, wanted).size) == [1, 3, 3, 6, 6]
}

// Searches the whole board from each prefix in turn, with one memo for them all.
fn Puzzle.solutions_from(self, start: Position, edit memo: Memo) -> List<Painting> {
  var own = copy @search, collector = Collector { wanted: Int.max_value() }
  for prefix in @search.prefixes(start, 8) { own.each_solution(edit memo, prefix, edit collector) }
  expect own.links.hidden_count == 0
  collector.found
}

// The date has as many solutions as the plain search says, and they're all valid and different.
fn Puzzle.expect_solutions(self, found: [Painting], date: Date, plain_count: Int) {
  layouts = found
    .filter(solution => solution.bare() == board.exposed_on(date))
    .map(solution => solution.layout(@pieces.size))
  expect layouts.size == plain_count and Set.of(layouts).size == plain_count
  expect layouts.all(layout => puzzle.is_solution(@placements, date, layout))
}

test "a small memo loses nothing on the whole board, with both markers" {
  set_time_limit(120s)
  whole = Puzzle.new(samples.large_pieces())
  counts = plain.counts_for_the_year(whole.pieces)
  for (dead_ends, entries, solutions) in [(1, 1, 1), (7, 500, 2), (500, 7, 16)] {
    var memo = Memo.new(memo.Room { dead_ends, entries, solutions }, whole.search.rows())
    found = whole.solutions_from(whole.start(), edit memo)
    for index, date in calendar.dates() { whole.expect_solutions(found, date, counts[index]) }
  }
}

// The day is left bare beforehand, and the month by the search, which keeps a run short.
test "a small memo loses nothing with invented pieces" (seed: u64, date: Date) {
  set_time_limit(120s)
  var rng = random.new(seed), memo = any_memo()
  whole = Puzzle.new(invent.pieces(edit rng))
  start = whole.start().after(columns.day_marker | board.only(board.day_square(date.day)))
  plain_count = plain.count_for(whole.pieces, date)
  whole.expect_solutions(whole.solutions_from(start, edit memo), date, plain_count)
}
