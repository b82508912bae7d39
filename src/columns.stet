// The puzzle as an exact cover problem.
//
// There's a column for each square and one for each piece. Two more stand for *markers*, which are
// imaginary pieces of one square. One can lie only on a month, and the other only on a day, so the
// squares that they take are the date that shows. That lets one search find the solutions of every
// date, in far less time than a search for each date takes.
import ./board { Squares }
import ./links { Columns, Row }

pub const max_pieces = 8

pub const month_marker: Columns = 1 << board.bit_count
pub const day_marker: Columns = month_marker << 1
pub const markers = month_marker | day_marker
const first_piece = board.bit_count + 2

// Returns the columns of a puzzle that has this many pieces.
pub fn all(piece_count: Size) -> Columns {
  require piece_count <= max_pieces

  board.all_squares | markers | (((u64(1) << piece_count) - 1) << first_piece)
}

// Returns, for each piece, a row for each of its placements.
pub fn rows(placements: [List<Squares>]) -> List<List<Row>> {
  List.filled_by(placements.size, piece => {
    placements[piece].map(squares => (u64(1) << (first_piece + piece)) | squares)
  })
}

// Returns the row that puts a marker on the lowest open square. Each square has just one, which is
// quicker to work out than to keep in the links.
pub inline fn marker_row(open: Columns) -> Row {
  square = open & (0 -% open)
  square | if square & board.day_squares != 0 { day_marker } else { month_marker }
}

// Returns the pieces among these columns, with bit i for piece i.
pub fn pieces_in(columns: Columns) -> u8 { u8(columns >> first_piece) }
