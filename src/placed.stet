// Reads the file that says what's on the board now.
import ./board { Squares }
import ./columns { max_pieces }
import ./painting { Layout }
import ./picture

pub const max_file_bytes = 4096

const byte_order_mark = "\u{feff}"

// Lines are numbered from 1, and blank ones count.
pub type Mistake =
  | too_few_rows(found: Int)
  | extra_row(line: Int)
  | wrong_mark(line: Int, may_be_invisible: Bool)
  | wrong_length(line: Int, expected: Int)
  | wrong_shape(piece: Int)

Mistake is Shown {
  fn text(self) -> Text {
    match self {
      :too_few_rows(found) => "the board has seven rows, but the file has {found}"
      :extra_row(line) => "the board has seven rows, but line {line} is an eighth"
      :wrong_mark(line, may_be_invisible) => {
        warning = if may_be_invisible { ", and it may be invisible" } else { "" }
        letters = "{picture.letter(0)} to {picture.letter(max_pieces - 1)}"
        "line {line} has a mark that isn't a dot or a letter from {letters}{warning}"
      }
      :wrong_length(line, expected) => "line {line} should have {expected} marks"
      :wrong_shape(piece) =>
        "the squares marked {picture.letter(piece)} don't form piece {picture.letter(piece)}"
    }
  }
}

// Returns the squares that each letter marks, whatever their shape.
pub fn parse(contents: [u8]) -> Layout {
  var layout = List.filled(max_pieces, Squares(0)), line = 0, row = 0, square = 0
  for written in (contents.strip_prefix(byte_order_mark) else contents).split('\n') {
    line += 1
    marks = written.filter(mark => mark is not ' ' | '\t' | '\r')
    if marks.is_empty() { continue }

    if not marks.all(mark => mark == '.' or picture.piece_lettered(mark) is not none) {
      fail Mistake.wrong_mark(line, may_be_invisible: marks.any(mark => mark is not '!'..='~'))
    }

    expected = board.row_sizes.get(row) else fail Mistake.extra_row(line)
    if marks.size != expected { fail Mistake.wrong_length(line, expected) }

    for mark in marks {
      if picture.piece_lettered(mark) is some(piece) { layout[piece] |= board.only(square) }
      square += 1
    }

    row += 1
  }

  if row < board.row_sizes.size { fail Mistake.too_few_rows(row) }
  layout
}

// Fails at the first letter that appears, but doesn't form its piece.
pub fn check_shapes(layout: [Squares], placements: [List<Squares>]) {
  require layout.size == placements.size
  claim succeeds
    == every piece, squares in layout { squares == 0 or placements[piece].has(squares) }

  for piece, squares in layout {
    if squares != 0 and not placements[piece].has(squares) { fail Mistake.wrong_shape(piece) }
  }
}
