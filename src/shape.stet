// The shape of a piece, and the places where it fits. A piece may be turned and flipped over.
import ./board { Cell, Squares }

part proofs/shape

// The cells are in reading order, and touch row 0 and column 0. So two shapes are equal if one can
// be slid onto the other.
pub type Shape { pub readonly cells: List<Cell> } where cells.size > 0
  claim is_in_reading_order(@cells) and touches_the_edges(@cells)

Shape is Equal

pub fn Shape.of(cells: [Cell]) -> Shape {
  require cells.size > 0
  claim is_turned(cells, 0, false, result.cells)

  var top = cells[0].row, left = cells[0].column
  for done, cell in cells {
    invariant every at in 0..done { top <= cells[at].row and left <= cells[at].column }
    invariant cells.any(other => other.row == top) and cells.any(other => other.column == left)

    (top, left) = (min(top, cell.row), min(left, cell.column))
  }

  moved = cells.map(cell => Cell { row: cell.row - top, column: cell.column - left })
  in_order = sorted_without_repeats(moved)
  proof same_members(cells, Pose.slide(-top, -left), moved, in_order)
  Shape { cells: in_order }
}

fn sorted_without_repeats(cells: [Cell]) -> List<Cell> {
  claim is_in_reading_order(result) and have_same_members(cells, result)

  var kept = cells.sorted()
  kept.dedup()
  kept
}

// Returns the different ways that the piece can lie. A symmetric piece has fewer than eight, and
// listing one twice would count its solutions twice.
pub fn Shape.orientations(self) -> List<Shape> {
  claim has_orientations(result, self, 4) and has_no_repeats(result)

  var found = List<Shape>(), current = self
  proof is_its_own_image(@cells)
  for turns in 0..4 {
    // Both faces of each earlier turn are listed, and `current` is the next turn.
    invariant has_orientations(found, self, turns)
      and (turns == 4 or is_turned(@cells, turns, false, current.cells))

    (mirrored, next) = (current.flipped(), current.turned())
    proof flipping(@cells, turns, current.cells, mirrored.cells)
    proof if turns < 3 { turning(@cells, turns, current.cells, next.cells) }
    found.push_unique(current)
    found.push_unique(mirrored)
    current = next
  }

  found
}

// Returns each set of squares that the piece can cover, once.
pub fn Shape.placements(self) -> List<Squares> {
  claim every squares in result { squares & ~board.all_squares == 0 }
  claim @has_placements(result)

  ways = @orientations()
  var found = List<Squares>()
  for done, orientation in ways {
    for square in 0..board.square_count {
      invariant has_no_repeats(found) and lists_placements(found, ways, done, square)

      if orientation.placed_at(board.cell_of(square)) is some(squares) {
        proof a_placement_is_new(found, ways, done, square, squares)
        found.push(squares)
      }
    }
  }

  proof all_placements_are_listed(found, ways, self)
  found
}

// Slides the shape's first cell onto the anchor. Returns none if any of it is then off the board.
fn Shape.placed_at(self, anchor: Cell) -> Squares? {
  claim every squares: Squares {
    (result == squares) == lies_on(@cells, @slide_to(anchor), squares)
  }

  down = anchor.row - @cells[0].row
  across = anchor.column - @cells[0].column
  var squares: Squares = 0
  for done, cell in @cells {
    square = try board.square_at(Cell { row: cell.row + down, column: cell.column + across })
    proof one_more_cell(@cells[..done], cell, @slide_to(anchor), squares, board.place_of(square))
    squares |= board.only(square)
  }

  prove every other: Squares {
    if lies_on(@cells, @slide_to(anchor), other) { other == squares }
  } by {
    a_pose_has_one_placement(@cells, @slide_to(anchor), squares, other)
  }

  squares
}

fn Shape.turned(self) -> Shape {
  claim is_turned(@cells, 1, false, result.cells)

  cells = @cells.map(cell => Cell { row: cell.column, column: -cell.row })
  shape = Shape.of(cells)
  proof sliding(
    @cells,
    Pose { turns: 1, is_flipped: false, down: 0, across: 0 },
    cells,
    shape.cells,
  )
  shape
}

fn Shape.flipped(self) -> Shape {
  claim is_turned(@cells, 0, true, result.cells)

  cells = @cells.map(cell => Cell { row: cell.row, column: -cell.column })
  shape = Shape.of(cells)
  proof sliding(@cells, Pose { turns: 0, is_flipped: true, down: 0, across: 0 }, cells, shape.cells)
  shape
}

// A way to put a piece down: give it some quarter turns, perhaps flip it over, and slide it.
spec data Pose { turns: Int, is_flipped: Bool, down: Int, across: Int } where 0 <= turns < 4

spec fn Pose.move(self, cell: Cell) -> (Int, Int) {
  (row, column) = match @turns {
    0 => (cell.row, cell.column)
    1 => (cell.column, -cell.row)
    2 => (-cell.row, -cell.column)
    else => (-cell.column, cell.row)
  }

  (row + @down, (if @is_flipped { -column } else { column }) + @across)
}

// Every cell lands on the board, and these are the squares that they land on.
spec fn lies_on(cells: [Cell], pose: Pose, squares: Squares) -> Bool {
  (every cell in cells { board.place_at(pose.move(cell)) >= 0 }) and every place in 0..64 {
    has_bit(squares, place) == any cell in cells { board.place_at(pose.move(cell)) == place }
  }
}

// These are all the ways to put the piece on the board, and none is listed twice.
pub spec fn Shape.has_placements(self, placements: [Squares]) -> Bool {
  has_no_repeats(placements)
    and every squares: Squares { placements.has(squares) == @can_cover(squares) }
}

spec fn Shape.can_cover(self, squares: Squares) -> Bool {
  any pose: Pose { lies_on(@cells, pose, squares) }
}

spec fn has_no_repeats<T: Exact + Equal>(items: [T]) -> Bool {
  every j in 0..items.size {
    every i in 0..j { items[i] != items[j] }
  }
}
