// Invents sets of pieces. A generator in the same state always gives the same set.
import random { Rng }
import ./board { Cell }
import ./shape { Shape }

// The sizes of a set's pieces, which add up to all but two of the board's squares. Smaller pieces
// would make the puzzle too easy, and a larger one could have a hole that's awkward to saw.
const recipes = [[6, 5, 5, 5, 5, 5, 5, 5], [6, 6, 5, 5, 5, 5, 5, 4], [6, 6, 6, 5, 5, 5, 4, 4]]

// No two of the pieces are alike, even when they're turned or flipped. Otherwise swapping them
// would count as another solution.
pub fn pieces(edit rng: Rng) -> List<Shape> {
  var set = List<Shape>()
  for size in recipes[rng.below(recipes.size)] {
    var piece = grown(edit rng, size)
    while piece.orientations().any(way => set.has(way)) { piece = grown(edit rng, size) }
    set.push(piece)
  }

  set
}

// Starts with one square, and keeps joining another to a random side of a random square.
fn grown(edit rng: Rng, size: Int) -> Shape {
  sides = [(-1, 0), (0, -1), (0, 1), (1, 0)]
  var cells: List<Cell> = [Cell { row: 0, column: 0 }]
  while cells.size < size {
    from = cells[rng.below(cells.size)]
    (down, across) = sides[rng.below(sides.size)]
    cells.push_unique(Cell { row: from.row + down, column: from.column + across })
  }

  Shape.of(cells)
}
