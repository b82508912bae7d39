// The board. Its squares are numbered in reading order, so the months come first.
//
//     Jan Feb Mar Apr May Jun
//     Jul Aug Sep Oct Nov Dec
//       1   2   3   4   5   6   7
//       8   9  10  11  12  13  14
//      15  16  17  18  19  20  21
//      22  23  24  25  26  27  28
//      29  30  31
import ./calendar { Date, Day, Month }

pub const square_count = 43

const month_rows = 2
const months_per_row = 6
const days_per_row = 7
const first_day_square = month_rows * months_per_row

pub type Square = Int where 0 <= it < square_count

// A set of squares, with one bit for each. Every row takes seven bits, so a shift slides a piece.
// The 31st is the lowest bit and January the highest, because a search goes from the lowest bit up,
// and it meets a third as many dead ends if it leaves the months until last.
pub type Squares = u64

pub const bit_count = 45

pub const square_bits: List<Squares> =
  List.filled_by(square_count, square => bit_of(cell_of(square)))

// How many squares each row has, from the top.
pub const row_sizes: List<Int> = List
  .filled_by(square_count, square => cell_of(square))
  .chunks_by(cell => cell.row)
  .map(row => row.size)

pub const month_squares = range_of(0, first_day_square)
pub const day_squares = range_of(first_day_square, square_count)
pub const all_squares = month_squares | day_squares

// A place on a grid, counted from the top left.
pub data Cell { row: Int, column: Int }

Cell is Ordered

pub fn month_square(month: Month) -> Square { month - 1 }
pub fn day_square(day: Day) -> Square { first_day_square + day - 1 }

pub fn only(square: Square) -> Squares {
  claim result == u64(1) << place_of(square) and result & ~all_squares == 0

  square_bits[square]
}

// The number of a square's bit. Each row of months has a bit to spare.
pub spec fn place_of(square: Square) -> Int {
  bit_count - 1 - square - Int(square >= months_per_row) - Int(square >= first_day_square)
}

// Returns the two squares that have to show on this date.
pub fn exposed_on(date: Date) -> Squares {
  claim is_month_and_day(result)

  only(month_square(date.month)) | only(day_square(date.day))
}

// Returns the month and the day that a solution leaves bare, which may not be a real date.
pub fn showing(bare: Squares) -> (Month, Day) {
  claim every date: Date {
    if is_month_and_day(bare) {
      (result == (date.month, date.day)) == (bare == exposed_on(date))
    }
  }

  // Each row of months has a bit to spare, and the rows of days have none.
  month_place = bit_count - bare.bit_width()
  day_place = bit_count - 1 - bare.trailing_zeros()
  prove if is_month_and_day(bare) {
    bare == (u64(1) << (bare.bit_width() - 1)) | (u64(1) << bare.trailing_zeros())
      and 0 <= month_place < 13
      and month_place != 6
      and 14 <= day_place
  } by bits

  (month_place + Int(month_place < days_per_row), day_place - month_rows * days_per_row + 1)
}

pub spec fn is_month_and_day(squares: Squares) -> Bool {
  squares & ~all_squares == 0
    and is_single(squares & month_squares)
    and is_single(squares & day_squares)
}

pub spec fn is_single(bits: u64) -> Bool { bits != 0 and bits & (bits -% 1) == 0 }

// The number of the bit at a row and a column, or -1 if that's off the board.
pub spec fn place_at(spot: (Int, Int)) -> Int {
  (row, column) = spot
  row_size = if row < month_rows { months_per_row } else if row < 6 { days_per_row } else { 3 }
  if 0 <= row <= 6 and 0 <= column < row_size {
    bit_count - 1 - row * days_per_row - column
  } else {
    -1
  }
}

pub fn cell_of(square: Square) -> Cell {
  claim place_at((result.row, result.column)) == place_of(square)

  if square < first_day_square {
    return Cell { row: square / months_per_row, column: square % months_per_row }
  }

  days_before = square - first_day_square
  Cell { row: month_rows + days_before / days_per_row, column: days_before % days_per_row }
}

// Returns none if the cell is off the board.
pub fn square_at(cell: Cell) -> Square? {
  claim place_at((cell.row, cell.column))
    == if result is some(square) { place_of(square) } else { -1 }

  if 0 <= cell.row < month_rows and 0 <= cell.column < months_per_row {
    cell.row * months_per_row + cell.column
  } else if cell.row >= month_rows and 0 <= cell.column < days_per_row {
    Square.of(first_day_square + (cell.row - month_rows) * days_per_row + cell.column)
  } else {
    none
  }
}

// Returns what's written on the square.
pub fn label(square: Square) -> Text {
  if square < first_day_square {
    calendar.month_name(square + 1).first_bytes(3)
  } else {
    "{square - first_day_square + 1}"
  }
}

fn bit_of(cell: Cell) -> Squares {
  u64(1) << (bit_count - 1 - cell.row * days_per_row - cell.column)
}

// Returns the squares from `first` up to `end`, in reading order.
pub fn range_of(first: Square, end: Int) -> Squares {
  var squares: Squares = 0
  for square in first..end { squares |= only(square) }
  squares
}
