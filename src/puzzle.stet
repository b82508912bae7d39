// A set of pieces on the board, and the rules that a solution has to keep.
import ./board { Squares }
import ./calendar { Date }
import ./columns
import ./links { Columns, Row, is_within }
import ./memo { Memo, Room }
import ./model
import ./painting { Layout }
import ./preference
import ./search { Collector, Position, Search }
import ./shape { Shape }

part proofs/puzzle, proofs/listing

// A search for one date meets only a few thousand positions, and nearly all are dead ends.
const memo_room = Room { dead_ends: 1024, entries: 1, solutions: 1 }

pub type Puzzle {
  pub readonly pieces: List<Shape>,
  pub readonly placements: List<List<Squares>>,  // for each piece, everywhere that it can lie
  pub readonly search: Search,
}
  claim @search.placements() == @placements and @search.is_at_rest()
  // The placements are those of the pieces that get drawn.
  claim @pieces.size == @placements.size
    and every index, piece in @pieces { piece.has_placements(@placements[index]) }

pub fn Puzzle.new(take pieces: List<Shape>) -> Puzzle {
  claim result.pieces == pieces

  placements = pieces.map(piece => piece.placements())
  Puzzle { search: Search.new(placements), pieces, placements }
}

// Returns the empty board, from which a search finds the solutions of every date.
pub fn Puzzle.start(self) -> Position {
  claim result.open == columns.of_pieces(@placements.size) and result.painting.bare() == 0

  Position.start(columns.all(@pieces.size))
}

// Returns a way to expose the date, or none if there isn't one. It's the same one on every run.
pub fn Puzzle.solve(self, date: Date) -> Layout? {
  claim if result is some(layout) { is_solution(@placements, date, layout) }
  claim (result is none) == @misses(date)

  layout = try preference.choose(@placements, @solutions_up_to(date, Int.max_value()))
  @check(date, layout)
  proof a_solution_is_counted(@placements, date, layout)
  layout
}

// Returns each of the date's solutions once, in the same order on every run.
pub fn Puzzle.every_solution(self, date: Date) -> List<Layout> {
  claim @has_solutions(date, result) and result.size == model.solutions_on(@placements, date)

  found = @solutions_up_to(date, Int.max_value())
  for done, layout in found {
    invariant every earlier in found[..done] { keeps_the_rules(@placements, date, earlier) }

    @check(date, layout)
  }

  if Set.of(found).size != found.size { panic("the search found a solution twice") }
  prove every other: Layout {
    if keeps_the_rules(@placements, date, other) { found.has(other) }
  } by {
    none_is_missing(@placements, date, found, other)
  }

  found
}

pub fn Puzzle.check(self, date: Date, layout: [Squares]) {
  claim is_solution(@placements, date, layout)

  if not is_solution(@placements, date, layout) { panic("the search found a wrong solution") }
}

// One solution is enough to tell, which is far quicker to find than all of them.
pub fn Puzzle.can_expose(self, date: Date) -> Bool {
  claim result or @misses(date)

  not @solutions_up_to(date, 1).is_empty()
}

// Lists a date's solutions, but stops once it has as many as are wanted.
fn Puzzle.solutions_up_to(self, date: Date, wanted: Int) -> List<Layout> {
  claim if result.is_empty() { @misses(date) }
  claim if result.size < wanted { result.size == model.solutions_on(@placements, date) }

  start = @start().after(columns.markers | board.exposed_on(date))
  proof starting_on_a_date(@start().open, board.exposed_on(date))
  var own_search = copy @search, memo = Memo.new(memo_room, @search.rows())
  var collector = Collector { wanted }
  own_search.each_solution(edit memo, start, edit collector)
  proof model.endings_of_a_date(@placements, date)
  prove board.exposed_on(date) ^ start.painting.bare() == 0
  prove every solution in collector.found {
    collector.has_enough() or solution.bare() == board.exposed_on(date)
  } by {
    prove painting.count_showing(collector.found, solution.bare()) > 0
    only_the_date_shows(start.open, solution.bare() ^ start.painting.bare())
  }

  prove if not collector.has_enough() {
    painting.count_showing(collector.found, board.exposed_on(date)) == collector.found.size
  }

  collector.found.map(solution => solution.layout(@pieces.size))
}

// The rules of the puzzle. They're checked without the links.
pub fn is_solution(placements: [List<Squares>], date: Date, layout: [Squares]) -> Bool {
  claim result == keeps_the_rules(placements, date, layout)

  if layout.size != placements.size { return false }
  var taken = board.exposed_on(date)
  for index, squares in layout {
    invariant taken == taken_by(layout, index, date)
    invariant every earlier in 0..index { is_laid_fairly(placements, date, layout, earlier) }

    if squares & taken != 0 or not placements[index].has(squares) { return false }
    taken |= squares
  }

  taken == board.all_squares
}

// These are all the layouts that keep the rules on this date, and none is listed twice.
pub spec fn Puzzle.has_solutions(self, date: Date, layouts: [Layout]) -> Bool {
  layouts.all_distinct(layout => layout)
    and every layout: Layout { layouts.has(layout) == @is_solved_by(date, layout) }
}

pub spec fn Puzzle.is_solved_by(self, date: Date, layout: [Squares]) -> Bool {
  keeps_the_rules(@placements, date, layout)
}

// The plain search finds no solution for the date.
pub spec fn Puzzle.misses(self, date: Date) -> Bool { model.solutions_on(@placements, date) == 0 }

// Whatever the searches do, a date isn't missed if there's any layout at all that keeps the rules.
pub proof fn only_hopeless_dates_are_missed(candidate: Puzzle, date: Date, layout: Layout) {
  require is_solution(candidate.placements, date, layout)
  claim not candidate.misses(date)

  a_solution_is_counted(candidate.placements, date, layout)
}
