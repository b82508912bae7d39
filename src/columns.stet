// The puzzle as an exact cover problem.
//
// There's a column for each square and one for each piece. Two more stand for *markers*, which are
// imaginary pieces of one square. One can lie only on a month, and the other only on a day, so the
// squares that they take are the date that shows. That lets one search find the solutions of every
// date, in far less time than a search for each date takes.
import ./board { Squares }
import ./links { Columns, Row, is_within }

pub const max_pieces = 8

// Each marker's column is a spare bit just above its squares. So a search that has covered every
// day, and left none bare, comes to the day marker's empty list and turns back.
pub const day_marker: Columns = 1 << board.day_squares.bit_width()
pub const month_marker: Columns = 1 << board.month_squares.bit_width()
pub const markers = month_marker | day_marker

const first_piece = 64 - max_pieces

// Returns the columns of a puzzle that has this many pieces.
pub fn all(piece_count: Size) -> Columns {
  require piece_count <= max_pieces
  claim result == of_pieces(piece_count)

  board.all_squares | markers | (((u64(1) << piece_count) - 1) << first_piece)
}

// Returns, for each piece, a row for each of its placements.
pub fn rows(placements: [List<Squares>]) -> List<List<Row>> {
  require placements.size <= max_pieces
  claim result.size == placements.size
  claim every piece, ways in placements {
    result[piece] == ways.map(squares => row_of(piece, squares))
  }

  List.filled_by(placements.size, piece => {
    placements[piece].map(squares => (u64(1) << (first_piece + piece)) | squares)
  })
}

// Returns the row that puts a marker on the lowest open column, or none if no marker can go there.
// A square has just one such row, which is quicker to work out than to keep in the links.
pub inline fn marker_row(open: Columns) -> Row? {
  spec lowest_square = links.lowest(open) & board.all_squares
  claim if result is some(row) { row == lowest_square | kinds_of(lowest_square) }
  claim (result is not none) == (kinds_of(lowest_square) & open != 0)

  square = open & board.all_squares & (0 -% open)
  marker = markers_for(square) & open
  if marker != 0 { square | marker } else { none }
}

// Returns the markers that it takes to leave these squares bare.
pub inline fn markers_for(squares: Squares) -> Columns {
  claim if is_within(squares, board.all_squares) { result == kinds_of(squares) }

  less_lowest(squares) & markers
}

// Says whether the open markers can take all of these squares.
pub inline fn markers_suffice(open: Columns, squares: Squares) -> Bool {
  claim if is_within(squares, board.all_squares) {
    result == (is_within(kinds_of(squares), open) and has_no_two_of_a_kind(squares))
  }

  less_lowest(squares) & (squares | (markers & ~open)) == 0
}

// Takes 1 from the days and 1 from the months, with each marker's bit there to be borrowed. So a
// marker stays if any of its squares is given, and so do all of those squares but the lowest.
inline fn less_lowest(squares: Squares) -> u64 { (squares | markers) - (1 | (day_marker << 1)) }

// Returns the pieces among these columns, with bit i for piece i.
pub fn pieces_in(columns: Columns) -> u8 { u8(columns >> first_piece) }

// The month's marker if there's a month among the squares, and the day's if there's a day.
pub spec fn kinds_of(squares: Squares) -> Columns {
  (if squares & board.month_squares != 0 { month_marker } else { 0 })
    | (if squares & board.day_squares != 0 { day_marker } else { 0 })
}

pub spec fn has_no_two_of_a_kind(squares: Squares) -> Bool {
  (months, days) = (squares & board.month_squares, squares & board.day_squares)
  (months == 0 or board.is_single(months)) and (days == 0 or board.is_single(days))
}

pub spec fn of_pieces(count: Int) -> Columns {
  require 0 <= count <= max_pieces

  board.all_squares | markers | ((u64(0xff) >> (max_pieces - count)) <<% first_piece)
}

pub spec fn row_of(piece: Int, squares: Squares) -> Row {
  require 0 <= piece < max_pieces

  (u64(1) <<% (first_piece + piece)) | squares
}

pub spec fn are_on_the_board(placements: [List<Squares>]) -> Bool {
  every ways in placements {
    every squares in ways { is_within(squares, board.all_squares) }
  }
}

// A row that has no piece is a marker's.
pub spec fn left_bare_by(row: Row) -> Squares {
  if pieces_in(row) == 0 { row & board.all_squares } else { 0 }
}
