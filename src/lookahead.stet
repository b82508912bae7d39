// Sees most dead ends before the search walks into them.
//
// Knuth's search turns back when a column has no rows left, which it can tell because it keeps
// every column's size. This finds all of those squares at once by shifting masks, with a vector
// lane for each way that a piece can lie.
import ./board { Squares }
import ./columns { max_pieces }
import ./links { Columns }

pub const max_orientations = 8

// A larger piece is taken to reach every square. No invented piece is larger.
const max_piece_size = 6

// The lookahead sees a window of 32 squares, so that it can use narrow lanes. Whatever lies above
// that is taken to be open, which loses little, since squares are stranded near the pieces.
const window_size = 32
const last_window = board.bit_count - window_size

// A window is named by its lowest bit.
pub type Window = Int where 0 <= it <= last_window

type Lanes = [u32; max_orientations]
type Shift = u32 where it < window_size

// Where a piece can lie. An anchor is the lowest square of a placement, and each step is how far
// above that another of its squares is. A lane that has no orientation has no anchors, and the
// steps that a piece doesn't need are 0.
type Stencil {
  steps: [[Shift; max_orientations]; max_piece_size - 1] =
    [[0; max_orientations]; max_piece_size - 1],
  anchors: [Lanes; last_window + 1] = [[0; max_orientations]; last_window + 1],
}

pub type Lookahead { stencils: [Stencil; max_pieces] }

// Each piece's placements have to come one orientation after another.
pub fn Lookahead.new(placements: [List<Squares>]) -> Lookahead {
  var stencils = [Stencil {}; max_pieces]
  for piece, ways in placements {
    is_too_large = ways.any(squares => squares.count_ones() > max_piece_size)
    stencils[piece] = stencil_of(if is_too_large { board.square_bits } else { ways })
  }

  Lookahead { stencils }
}

// Returns the highest window that has no open square below it.
pub inline fn window_for(open: Columns) -> Window { min(open.trailing_zeros(), last_window) }

// Returns the window's open squares that no unused piece can reach. Only markers can take those.
// No square below the window may be open.
pub inline fn Lookahead.stranded(self, open: Columns, window: Window) -> Squares {
  closed = u32.wrap(~open >> window)
  var reached: Lanes = [0; max_orientations], unused = columns.pieces_in(open)
  while unused != 0 {
    stencil = @stencils[unused.trailing_zeros()]
    unused &= unused - 1

    var blocked: Lanes = [closed; max_orientations], fits = stencil.anchors[window]
    for j in 0..max_piece_size - 1 {
      for k in 0..max_orientations { blocked[k] |= closed >> Int(stencil.steps[j][k]) }
    }

    for k in 0..max_orientations { fits[k] &= ~blocked[k] }
    for k in 0..max_orientations { reached[k] |= fits[k] }
    for j in 0..max_piece_size - 1 {
      for k in 0..max_orientations { reached[k] |= fits[k] <<% Int(stencil.steps[j][k]) }
    }
  }

  var by_any: u32 = 0
  for k in 0..max_orientations { by_any |= reached[k] }
  (u64(~(closed | by_any)) << window) & board.all_squares
}

fn stencil_of(placements: [Squares]) -> Stencil {
  var stencil = Stencil {}, anchors = [Squares(0); max_orientations]
  var lane = -1, lane_shape: Squares = 0
  for squares in placements {
    anchor = squares.trailing_zeros()
    if squares >> anchor != lane_shape {
      (lane, lane_shape) = (lane + 1, squares >> anchor)
      var others = lane_shape ^ 1
      for j in 0..others.count_ones() {
        // A longer step leaves the window, wherever it starts.
        stencil.steps[j][lane] = Shift.of(others.trailing_zeros()) else 0
        others &= others - 1
      }
    }

    anchors[lane] |= u64(1) << anchor
  }

  for window in 0..=last_window {
    for k in 0..max_orientations { stencil.anchors[window][k] = u32.wrap(anchors[k] >> window) }
  }

  stencil
}
