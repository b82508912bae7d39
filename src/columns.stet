// The puzzle as an exact cover problem.
//
// There's a column for each square and one for each piece. Two more stand for *markers*, which are
// imaginary pieces of one square. One can lie only on a month, and the other only on a day, so the
// squares that they take are the date that shows. That lets one search find the solutions of every
// date, in far less time than a search for each date takes.
import ./board { Squares }
import ./links { Columns, Row }

pub const max_pieces = 8

pub const month_marker: Columns = 1 << board.bit_count
pub const day_marker: Columns = month_marker << 1
pub const markers = month_marker | day_marker
const first_piece = board.bit_count + 2

// Returns the columns of a puzzle that has this many pieces.
pub fn all(piece_count: Size) -> Columns {
  require piece_count <= max_pieces

  board.all_squares | markers | (((u64(1) << piece_count) - 1) << first_piece)
}

// Returns a row for each placement of a piece or a marker.
pub fn rows(placements: [List<Squares>]) -> List<Row> {
  var found = List<Row>()
  for index, ways in placements {
    for squares in ways { found.push((u64(1) << (first_piece + index)) | squares) }
  }

  for month in 1..=12 {
    found.push(month_marker | board.only(board.month_square(month)))
  }

  for day in 1..=31 { found.push(day_marker | board.only(board.day_square(day))) }
  found
}

// Returns the pieces among these columns, with bit i for piece i.
pub fn pieces_in(columns: Columns) -> u8 { u8(columns >> first_piece) }
