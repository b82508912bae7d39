// Sees most dead ends before the search walks into them.
//
// Knuth's search turns back when a column has no rows left, which it can tell because it keeps
// every column's size. This finds all of those squares at once by shifting masks, with a vector
// lane for each way that a piece can lie.
import ./board { Squares, day_squares, month_squares }
import ./columns { day_marker, max_pieces, month_marker }
import ./links { Columns }

pub const max_orientations = 8
const max_piece_size = 7

type Shift = u64 where it < 64

// Where a piece can lie. An anchor is the lowest square of a placement, and each step is how far
// above that another of its squares is. A lane that has no orientation has no anchors, and the
// steps that a small piece doesn't need are 0.
type Stencil {
  anchors: [Squares; max_orientations] = [0; max_orientations],
  steps: [[Shift; max_orientations]; max_piece_size - 1] =
    [[0; max_orientations]; max_piece_size - 1],
}

pub type Lookahead { stencils: [Stencil; max_pieces] }

// Each piece's placements have to come one orientation after another.
pub fn Lookahead.new(placements: [List<Squares>]) -> Lookahead {
  var stencils = [Stencil {}; max_pieces]
  for piece, ways in placements { stencils[piece] = stencil_of(ways) }
  Lookahead { stencils }
}

// Returns the open squares that no unused piece can reach. Only markers can take those.
pub inline fn Lookahead.stranded(self, open: Columns) -> Squares {
  squares = open & board.all_squares
  var reached = [Squares(0); max_orientations], unused = columns.pieces_in(open)
  while unused != 0 {
    stencil = @stencils[unused.trailing_zeros()]
    unused &= unused - 1

    var fits = stencil.anchors
    for k in 0..max_orientations { fits[k] &= squares }
    for j in 0..max_piece_size - 1 {
      for k in 0..max_orientations { fits[k] &= squares >> Int(stencil.steps[j][k]) }
    }

    for k in 0..max_orientations { reached[k] |= fits[k] }
    for j in 0..max_piece_size - 1 {
      for k in 0..max_orientations { reached[k] |= fits[k] <<% Int(stencil.steps[j][k]) }
    }
  }

  var by_any: Squares = 0
  for k in 0..max_orientations { by_any |= reached[k] }
  squares & ~by_any
}

// Says whether the markers that are still unused can take all of these squares.
pub inline fn markers_suffice(open: Columns, stranded: Squares) -> Bool {
  months = (stranded & month_squares).count_ones()
  days = (stranded & day_squares).count_ones()
  (months <= Int(open & month_marker != 0)) & (days <= Int(open & day_marker != 0))
}

// Returns these squares together with the markers that take them.
pub inline fn with_markers(stranded: Squares) -> Columns {
  stranded
    | (month_marker * u64(Int(stranded & month_squares != 0)))
    | (day_marker * u64(Int(stranded & day_squares != 0)))
}

// Says whether every day is covered though none is bare yet. The months come last in the search, so
// they need no such test.
pub inline fn hides_every_day(open: Columns) -> Bool {
  open & (day_marker | day_squares) == day_marker
}

fn stencil_of(placements: [Squares]) -> Stencil {
  var stencil = Stencil {}, lane = -1, lane_shape: Squares = 0
  for squares in placements {
    anchor = squares.trailing_zeros()
    if squares >> anchor != lane_shape {
      (lane, lane_shape) = (lane + 1, squares >> anchor)
      var others = lane_shape ^ 1
      for j in 0..others.count_ones() {
        stencil.steps[j][lane] = Shift(others.trailing_zeros())
        others &= others - 1
      }
    }

    stencil.anchors[lane] |= u64(1) << anchor
  }

  stencil
}
