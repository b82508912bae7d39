// A set of pieces on the board, as an exact cover problem.
//
// There's a column for each square and one for each piece. Two more stand for *markers*, which are
// imaginary pieces of one square. One can lie only on a month, and the other only on a day, so the
// squares that they take are the date that shows. That lets one search find the solutions of every
// date, in half the time that a search for each date takes.
import ./board { Squares }
import ./calendar { Date, Day, Month }
import ./links { Columns, Links, Row }
import ./preference
import ./shape { Shape }

const month_marker: Columns = 1 << board.square_count
const day_marker: Columns = month_marker << 1
const first_piece_column = board.square_count + 2

pub type Puzzle {
  pub readonly pieces: List<Shape>,
  pub readonly placements: List<List<Squares>>,  // for each piece, everywhere that it can lie
  pub readonly links: Links,
}

// The squares that each piece covers, in the order of the pieces.
pub type Layout = List<Squares>

pub fn Puzzle.new(take pieces: List<Shape>) -> Puzzle {
  var rows = List<Row>()
  for month in 1..=12 {
    rows.push(month_marker | board.only(board.month_square(month)))
  }

  for day in 1..=31 { rows.push(day_marker | board.only(board.day_square(day))) }
  placements = pieces.map(piece => piece.placements())
  for index, ways in placements {
    for squares in ways { rows.push(piece_column(index) | squares) }
  }

  Puzzle { links: Links.new(first_piece_column + pieces.size, rows), pieces, placements }
}

// Returns a way to expose the date, or none if there isn't one. It's the same one on every run.
pub fn Puzzle.solve(self, date: Date) -> Layout? {
  claim if result is some(layout) { is_solution(@placements, date, layout) }

  layout = try preference.choose(@placements, @solutions(date, Int.max_value()))
  if not is_solution(@placements, date, layout) { panic("the search found a wrong solution") }
  layout
}

// One solution is enough to tell, which is far quicker to find than all of them.
pub fn Puzzle.can_expose(self, date: Date) -> Bool {
  @solutions(date, 1).any(layout => is_solution(@placements, date, layout))
}

fn Puzzle.solutions(self, date: Date, wanted: Int) -> List<Layout> {
  markers = [
    month_marker | board.only(board.month_square(date.month)),
    day_marker | board.only(board.day_square(date.day)),
  ]
  var own_links = copy @links, found = List<Layout>()
  own_links.each_solution(markers, rows => {
    found.push(List.filled_by(@pieces.size, index => squares_of(rows, piece_column(index))))
    if found.size < wanted { :go_on } else { :stop }
  })

  found
}

// The rules of the puzzle. They're checked without the links.
pub fn is_solution(placements: [List<Squares>], date: Date, layout: [Squares]) -> Bool {
  if layout.size != placements.size { return false }
  var taken = board.exposed_on(date)
  for index, squares in layout {
    if squares & taken != 0 or not placements[index].has(squares) { return false }
    taken |= squares
  }

  taken == board.all_squares
}

// Returns the month and the day that a solution leaves showing, which may not be a real date.
pub fn showing(solution: [Row]) -> (Month, Day) {
  month_square = squares_of(solution, month_marker).trailing_zeros()
  day_square = squares_of(solution, day_marker).trailing_zeros()
  (month_square - board.month_square(1) + 1, day_square - board.day_square(1) + 1)
}

fn piece_column(index: Int) -> Columns { u64(1) << (first_piece_column + index) }

// Returns the squares that a piece or a marker covers in a solution.
fn squares_of(solution: [Row], owner: Columns) -> Squares {
  row = solution.first_where(row => row & owner != 0) else panic("a solution covers every column")
  row & board.all_squares
}
