// A set of pieces on the board, and the rules that a solution has to keep.
import ./board { Squares }
import ./calendar { Date }
import ./columns
import ./links { Columns, is_within }
import ./memo { Memo, Room }
import ./painting { Layout }
import ./preference
import ./search { Collector, Position, Search }
import ./shape { Shape }

// A search for one date meets only a few thousand positions, and nearly all are dead ends.
const memo_room = Room { dead_ends: 1024, entries: 1, solutions: 1 }

pub type Puzzle {
  pub readonly pieces: List<Shape>,
  pub readonly placements: List<List<Squares>>,  // for each piece, everywhere that it can lie
  pub readonly search: Search,
}
  claim @search.placements() == @placements and @search.is_at_rest()
  claim @pieces.size == @placements.size

pub fn Puzzle.new(take pieces: List<Shape>) -> Puzzle {
  placements = pieces.map(piece => piece.placements())
  Puzzle { search: Search.new(placements), pieces, placements }
}

// Returns the empty board, from which a search finds the solutions of every date.
pub fn Puzzle.start(self) -> Position { Position.start(columns.all(@pieces.size)) }

// Returns a way to expose the date, or none if there isn't one. It's the same one on every run.
pub fn Puzzle.solve(self, date: Date) -> Layout? {
  claim if result is some(layout) { is_solution(@placements, date, layout) }

  layout = try preference.choose(@placements, @solutions(date, Int.max_value()))
  @check(date, layout)
  layout
}

pub fn Puzzle.check(self, date: Date, layout: [Squares]) {
  if not is_solution(@placements, date, layout) { panic("the search found a wrong solution") }
}

// One solution is enough to tell, which is far quicker to find than all of them.
pub fn Puzzle.can_expose(self, date: Date) -> Bool { not @solutions(date, 1).is_empty() }

fn Puzzle.solutions(self, date: Date, wanted: Int) -> List<Layout> {
  start = @start().after(columns.markers | board.exposed_on(date))
  proof starting_on_a_date(@start().open, board.exposed_on(date))
  var own_search = copy @search, memo = Memo.new(memo_room, @search.rows())
  var collector = Collector { wanted }
  own_search.each_solution(edit memo, start, edit collector)
  collector.found.map(solution => solution.layout(@pieces.size))
}

// The rules of the puzzle. They're checked without the links.
pub fn is_solution(placements: [List<Squares>], date: Date, layout: [Squares]) -> Bool {
  if layout.size != placements.size { return false }
  var taken = board.exposed_on(date)
  for index, squares in layout {
    if squares & taken != 0 or not placements[index].has(squares) { return false }
    taken |= squares
  }

  taken == board.all_squares
}

proof fn starting_on_a_date(all: Columns, bare: Squares) {
  require is_within(board.all_squares | columns.markers, all), board.is_month_and_day(bare)
  claim is_within(all ^ (columns.markers | bare), all)
    and bare & (all ^ (columns.markers | bare)) == 0 by bits
  claim columns.left_bare_by(columns.markers | bare) == bare by bits
}
