// What lies on each square, in 32 bytes that a search can copy and combine at once.
import ./board { Squares }
import ./columns { max_pieces }
import ./links { Row }

// The squares that each piece covers, in the order of the pieces. On a board that isn't full, a
// piece that's missing has none.
pub type Layout = List<Squares>

const layer_count = 4
const bare_layer = 3

// A square is in layer k if bit k is set in the number of the piece that's on it. Markers count as
// piece 8, which puts the squares that are left bare in the last layer.
pub type Painting { layers: [Squares; layer_count] = [0; layer_count] }

Painting is Equal

// For each number, every square in the layers that it's painted on.
const brushes: List<[Squares; layer_count]> = List.filled_by(max_pieces + 1, number => {
  var brush = [Squares(0); layer_count]
  for k in 0..layer_count { brush[k] = board.all_squares * u64((number >> k) & 1) }
  brush
})

pub fn Painting.blank() -> Painting {
  claim result.bare() == 0

  Painting {}
}

// Adds the row's piece or marker, whose squares have to be blank.
pub inline fn Painting.with_row(self, row: Row) -> Painting {
  claim result.bare() == @bare() | columns.left_bare_by(row)

  brush = brushes[columns.pieces_in(row).trailing_zeros()]
  var layers = @layers
  for k in 0..layer_count { layers[k] |= brush[k] & row }
  Painting { layers }
}

// Adds what the other painting has on these squares, which have to be blank.
pub inline fn Painting.with_part_of(self, other: Painting, squares: Squares) -> Painting {
  claim result.bare() == @bare() | (other.bare() & squares)

  var layers = @layers
  for k in 0..layer_count { layers[k] |= other.layers[k] & squares }
  Painting { layers }
}

pub fn Painting.bare(self) -> Squares { @layers[bare_layer] }

// Reads a finished painting. In any other, the blank squares would pass for piece 0.
pub fn Painting.layout(self, piece_count: Size) -> Layout {
  List.filled_by(piece_count, piece => {
    var squares = board.all_squares
    for k in 0..layer_count { squares &= ~(@layers[k] ^ brushes[piece][k]) }
    squares
  })
}

// How many of the paintings leave just these squares bare.
pub spec fn count_showing(paintings: [Painting], bare: Squares) -> Int {
  paintings.count(painting => painting.bare() == bare)
}

// Each piece that's in `part` lies just as it does in `whole`.
pub spec fn has_in_place(whole: [Squares], part: [Squares]) -> Bool {
  whole.size == part.size
    and every piece, squares in part { squares == 0 or whole[piece] == squares }
}
