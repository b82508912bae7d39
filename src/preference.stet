// Chooses which of a date's solutions to print. The choice doesn't depend on the order in which
// they were found, so the search can change, and a seed still prints the same picture.
import ./board { Squares }
import ./painting { Layout }

// A piece on some squares. A goal is one with only a square, or only a piece.
type Move { piece: u64, squares: Squares }

// Goes to whichever square or piece has the fewest placements left, and takes the first of those
// that's in a solution, until only one solution remains. Returns none if there are no solutions.
pub fn choose(placements: [List<Squares>], take solutions: List<Layout>) -> Layout? {
  claim (result is none) == solutions.is_empty()
  claim if result is some(layout) { solutions.has(layout) }

  var covered: Squares = 0
  for squares in try solutions.first() { covered |= squares }

  var goals = List<Move>(), moves = List<Move>()
  for square in 0..board.square_count {
    if covered & board.only(square) != 0 {
      goals.push(Move { piece: 0, squares: board.only(square) })
    }
  }

  for index, ways in placements {
    piece = u64(1) << index
    goals.push(Move { piece, squares: 0 })
    for squares in ways {
      if squares & ~covered == 0 { moves.push(Move { piece, squares }) }
    }
  }

  while solutions.size > 1 {
    // The move that's chosen is in some solution, so that one stays.
    invariant not solutions.is_empty()
    invariant every solution in solutions { (old solutions).has(solution) }

    goal = goals.min_by(goal => moves.count(move => move.overlaps(goal)))
      else panic("two solutions differ somewhere")
    chosen = moves.first_where(move => move.overlaps(goal) and solutions.any(s => move.is_in(s)))
      else panic("a solution meets every goal")

    solutions.retain(solution => chosen.is_in(solution))
    goals.retain(other => not other.overlaps(chosen))
    moves.retain(other => not other.overlaps(chosen))
  }

  solutions.pop()
}

fn Move.overlaps(self, other: Move) -> Bool {
  (@piece & other.piece) | (@squares & other.squares) != 0
}

fn Move.is_in(self, layout: Layout) -> Bool { layout[@piece.trailing_zeros()] == @squares }
