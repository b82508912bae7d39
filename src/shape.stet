// The shape of a piece, and the places where it fits. A piece may be turned and flipped over.
import ./board { Cell, Squares }

// The cells are in reading order, and touch row 0 and column 0. So two shapes are equal if one can
// be slid onto the other.
pub type Shape { pub readonly cells: List<Cell> } where cells.size > 0

Shape is Equal

pub fn Shape.of(cells: [Cell]) -> Shape {
  require cells.size > 0

  var top = cells[0].row, left = cells[0].column
  for cell in cells { (top, left) = (min(top, cell.row), min(left, cell.column)) }
  moved = cells.map(cell => Cell { row: cell.row - top, column: cell.column - left })
  Shape { cells: moved.sorted() }
}

// Returns the different ways that the piece can lie. A symmetric piece has fewer than eight, and
// listing one twice would count its solutions twice.
pub fn Shape.orientations(self) -> List<Shape> {
  var found = List<Shape>(), current = self
  for _ in 0..4 {
    found.push_unique(current)
    found.push_unique(current.flipped())
    current = current.turned()
  }

  found
}

// Returns each set of squares that the piece can cover, once.
pub fn Shape.placements(self) -> List<Squares> {
  claim every squares in result { squares & ~board.all_squares == 0 }

  var found = List<Squares>()
  for orientation in @orientations() {
    for square in 0..board.square_count {
      if orientation.placed_at(board.cell_of(square)) is some(squares) { found.push(squares) }
    }
  }

  found
}

// Slides the shape's first cell onto the anchor. Returns none if any of it is then off the board.
fn Shape.placed_at(self, anchor: Cell) -> Squares? {
  claim if result is some(squares) { squares & ~board.all_squares == 0 }

  down = anchor.row - @cells[0].row
  across = anchor.column - @cells[0].column
  var squares: Squares = 0
  for cell in @cells {
    invariant squares & ~board.all_squares == 0

    square = try board.square_at(Cell { row: cell.row + down, column: cell.column + across })
    squares |= board.only(square)
  }

  squares
}

fn Shape.turned(self) -> Shape {
  Shape.of(@cells.map(cell => Cell { row: cell.column, column: -cell.row }))
}

fn Shape.flipped(self) -> Shape {
  Shape.of(@cells.map(cell => Cell { row: cell.row, column: -cell.column }))
}
