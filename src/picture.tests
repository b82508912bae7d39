import random
import ./invent
import ./samples { drawn }

test "pieces are outlined and lettered" {
  expect of_pieces([drawn("#.#/###"), drawn("##")]).lines() == [
    "┌───┐   ┌───┐   ┌───────┐",
    "│ a │   │ a │   │ b   b │",
    "│   └───┘   │   └───────┘",
    "│ a   a   a │",
    "└───────────┘",
  ]
}

test "each piece is found by its letter" {
  for piece in 0..max_pieces { expect piece_lettered(letter(piece)[0]) == piece }
}

test "a piece that would pass 80 characters goes on the next shelf" {
  bar = drawn("######")
  expect of_pieces([bar, bar, drawn("#####")]).lines().map(line => line.char_count())
    == [77, 77, 77]
  expect of_pieces([bar, bar, bar]).lines().map(line => line.char_count())
    == [53, 53, 53, 0, 25, 25, 25]
}

// Reads a picture as a woodworker would.
fn cells_marked(drawing: Str, mark: Char) -> List<Cell> {
  var cells = List<Cell>()
  for y, line in drawing.lines() {
    for x, symbol in line.char_list() {
      if symbol == mark { cells.push(Cell { row: y / 2, column: x / 4 }) }
    }
  }

  cells
}

test "each invented piece can be read back from the picture" (seed: u64) {
  var rng = random.new(seed)
  pieces = invent.pieces(edit rng)
  drawing = of_pieces(pieces)
  expect "abcdefgh".char_list().map(mark => Shape.of(cells_marked(drawing, mark))) == pieces
}

test "a board shows the labels that its pieces leave bare" {
  // One piece covers February to June, and the other December to the 30th.
  layout: List<Squares> = [board.range_of(1, 6), board.range_of(11, 42)]
  expect of_board(layout).lines() == [
    "┌───┬───────────────────┐",
    "│Jan│ a   a   a   a   a │",
    "├───┼───┬───┬───┬───┬───┤",
    "│Jul│Aug│Sep│Oct│Nov│ b │",
    "├───┴───┴───┴───┴───┘   └───┐",
    "│ b   b   b   b   b   b   b │",
    "│                           │",
    "│ b   b   b   b   b   b   b │",
    "│                           │",
    "│ b   b   b   b   b   b   b │",
    "│                           │",
    "│ b   b   b   b   b   b   b │",
    "│       ┌───┬───────────────┘",
    "│ b   b │31 │",
    "└───────┴───┘",
  ]
}
