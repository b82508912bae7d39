// Pieces and a board for the tests of other modules.
import ./board { Cell }
import ./shape { Shape }

// A file for --placed, with no piece on the board.
pub const empty_board = "......\n......\n.......\n.......\n.......\n.......\n...\n"

// Reads a drawing such as "##/#.", whose rows are divided by slashes.
pub fn drawn(drawing: Str) -> Shape {
  var cells = List<Cell>()
  for row, line in drawing.split('/').list() {
    for column, symbol in line.bytes {
      if symbol == '#' { cells.push(Cell { row, column }) }
    }
  }

  Shape.of(cells)
}

// The pieces of the well-known A-Puzzle-A-Day, which has this board.
pub fn classic_pieces() -> List<Shape> {
  drawings = "###/### #.#/### ###/##. ####/#... ####/.#.. ###./..## ###/#../#.. ##./.#./.##"
  drawings.words().map(drawing => drawn(drawing))
}

// These are so large that they expose only a few dates, and a search of them is quick.
pub fn large_pieces() -> List<Shape> {
  drawings = "###/### ####/###. ###/###/#.. #####/##... ###/###/.#. ####/##../#..."
  drawings.words().map(drawing => drawn(drawing))
}
