// Pieces for the tests of other modules.
import ./board { Cell }
import ./shape { Shape }

// Reads a drawing such as "##/#.", whose rows are divided by slashes.
pub fn drawn(drawing: Str) -> Shape {
  var cells = List<Cell>()
  for row, line in drawing.split('/').list() {
    for column, symbol in line.bytes {
      if symbol == '#' { cells.push(Cell { row, column }) }
    }
  }

  Shape.of(cells)
}
