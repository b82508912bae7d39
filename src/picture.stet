// Draws pieces and boards as text, with a line wherever the saw goes.
import ./board { Cell, Square, Squares }
import ./columns { max_pieces }
import ./shape { Shape }

// A square is four characters wide and two tall, which looks about square in a terminal.
const inside_width = 3

// This many squares fit across 80 characters.
const page_width = 19

// The pieces' letters are small, so that the date stands out among them.
const letters: List<u8> = List.filled_by(max_pieces, piece => u8('a') + u8(piece))

// Neighboring tiles with different labels have a line between them.
type Tiles = Map<Cell, Text>

// Draws the pieces side by side, and starts another shelf when the page is full.
pub fn of_pieces(pieces: [Shape]) -> Text {
  var tiles = Tiles(), top = 0, left = 0
  for index, piece in pieces {
    width = extent(piece.cells).column
    if left + width > page_width { (top, left) = (extent(tiles.keys()).row + 1, 0) }
    for cell in piece.cells {
      tiles[Cell { row: top + cell.row, column: left + cell.column }] = letter(index)
    }

    left += width + 1
  }

  outlined(tiles)
}

// Draws the board with these pieces on it. With none, every square shows its label.
pub fn of_board(layout: [Squares]) -> Text {
  var tiles = Tiles()
  for square in 0..board.square_count { tiles[board.cell_of(square)] = seen_at(layout, square) }
  outlined(tiles)
}

fn seen_at(layout: [Squares], square: Square) -> Text {
  piece = layout.find_where(squares => squares & board.only(square) != 0)
  piece.map(index => letter(index)) else board.label(square)
}

pub fn letter(piece: Int) -> Text { "{Char(letters[piece])}" }

// Returns none if no piece has this letter.
pub fn piece_lettered(mark: u8) -> Int? { letters.find(mark) }

// Returns how many rows and columns it takes to hold the cells.
fn extent(cells: [Cell]) -> Cell {
  var size = Cell { row: 0, column: 0 }
  for cell in cells {
    size = Cell { row: max(size.row, cell.row + 1), column: max(size.column, cell.column + 1) }
  }

  size
}

fn outlined(tiles: Tiles) -> Text {
  size = extent(tiles.keys())
  var drawing = ""
  for row in 0..=size.row {
    var edges = "", labels = ""
    for column in 0..=size.column {
      // These four tiles meet at this one's top left corner.
      here = tiles.get(Cell { row, column })
      above = tiles.get(Cell { row: row - 1, column })
      before = tiles.get(Cell { row, column: column - 1 })
      diagonal = tiles.get(Cell { row: row - 1, column: column - 1 })

      edges.add(corner(diagonal != above, before != here, diagonal != before, above != here))
      edges.add((if above != here { "─" } else { " " }).repeat(inside_width))
      labels.add(if before != here { "│" } else { " " })
      labels.add((here else "").pad_start(inside_width - 1).pad_end(inside_width))
    }

    drawing.add("{edges.trim_end()}\n")
    if row < size.row { drawing.add("{labels.trim_end()}\n") }
  }

  drawing
}

// A line never ends at a corner, so there are no rows for just one.
table corner(up: Bool, down: Bool, left: Bool, right: Bool) -> Str {
  true  | true  | true  | true  => "┼"
  true  | true  | true  | false => "┤"
  true  | true  | false | true  => "├"
  true  | true  | false | false => "│"
  true  | false | true  | true  => "┴"
  true  | false | true  | false => "┘"
  true  | false | false | true  => "└"
  false | true  | true  | true  => "┬"
  false | true  | true  | false => "┐"
  false | true  | false | true  => "┌"
  false | false | true  | true  => "─"
  _     | _     | _     | _     => " "
}
