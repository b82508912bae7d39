import sim
import ./plain
import ./samples

// A few small pieces, on a part of the board that's small enough for the plainest search.
type Problem { placements: List<List<Squares>>, rows: List<Row>, start: Position }

const small_drawings = [
  "#", "##", "##", "###", "##/#.", "##/#.", "#.#", "##/##", "###/#..", "###/##.",
]

// The part is the first few squares of three rows, so it has both months and days.
fn any_problem() -> Problem {
  width = 2 + Sim.below(3)
  part = board.range_of(0, width) | board.range_of(6, 6 + width) | board.range_of(12, 12 + width)
  var placements = List<List<Squares>>(), room = 3 * width - 2
  while room > 0 and placements.size < 4 {
    piece = samples.drawn(sim.one_of(small_drawings))
    if piece.cells.size <= room {
      placements.push(piece.placements().filter(squares => squares & ~part == 0))
      room -= piece.cells.size
    }
  }

  open = columns.all(placements.size) & ~(board.all_squares & ~part)
  marker_rows = List.filled_by(board.square_count, square => {
    board.only(square) | if square < 12 { columns.month_marker } else { columns.day_marker }
  })

  rows = (columns.rows(placements).flatten() + marker_rows).filter(row => row & ~open == 0)
  Problem { placements, rows, start: Position.start(open) }
}

// A small memo often has to write over what it knew.
fn any_memo() -> Memo {
  Memo.new(
    memo.Room {
      dead_ends: sim.one_of([1, 7, 500]),
      entries: sim.one_of([1, 7, 500]),
      solutions: sim.one_of([1, 4, 16, 512]),
    },
    proof_only([]),
  )
}

fn Problem.search(self) -> Search { Search.new(@placements) }

// A solution is compared as its squares for each piece, and then its bare squares.
fn Problem.described(self, solution: Painting) -> List<Squares> {
  solution.layout(@placements.size).map(squares => squares & @start.open) + [solution.bare()]
}

fn Problem.solutions_below(
  self,
  edit own: Search,
  edit memo: Memo,
  prefixes: [Position],
) -> List<List<Squares>> {
  var collector = Collector { wanted: Int.max_value() }
  for prefix in prefixes { own.each_solution(edit memo, prefix, edit collector) }
  collector.found.map(solution => @described(solution)).sorted()
}

// A cover's rows are sorted, which puts the two markers first and the pieces in order.
fn Problem.plain_solutions(self) -> List<List<Squares>> {
  plain.exact_covers(@start.open, @rows)
    .map(rows => (rows[2..] + [rows[0] | rows[1]]).map(row => row & board.all_squares))
    .sorted()
}

test "it finds each of the plain version's solutions once" (_run: u8) {
  problem = any_problem()
  var own = problem.search(), memo = any_memo()
  expect problem.solutions_below(edit own, edit memo, [problem.start]) == problem.plain_solutions()
}

test "a search that's stopped reports no more, and spoils nothing for the next" (wanted: u8) {
  problem = any_problem()
  all = problem.plain_solutions()
  var own = problem.search(), memo = any_memo(), collector = Collector { wanted: Int(wanted) + 1 }
  own.each_solution(edit memo, problem.start, edit collector)

  expect collector.found.size == min(Int(wanted) + 1, all.size)
  expect own.links.hidden_count == 0
  expect problem.solutions_below(edit own, edit memo, [problem.start]) == all
}

test "each solution lies below exactly one prefix" (wanted: u8) {
  problem = any_problem()
  all = problem.plain_solutions()
  var own = problem.search(), memo = any_memo()
  cut = own.prefixes(problem.start, wanted)
  expect problem.solutions_below(edit own, edit memo, cut) == all
  expect cut.size >= min(Int(wanted), all.size)
}

test "the cut is no deeper than it has to be" {
  // Three single squares can go on Jan, Feb and Mar in six ways.
  placements = List.filled(3, samples.drawn("#").placements())
  start = Position.start(columns.all(3) & ~(board.range_of(3, 43) | columns.markers))
  own = Search.new(placements)
  expect [1, 2, 3, 4, 1000].map(wanted => own.prefixes(start, wanted).size) == [1, 3, 3, 6, 6]
}
