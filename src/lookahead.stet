// Sees most dead ends before the search walks into them.
//
// Knuth's search turns back when a column has no rows left, which it can tell because it keeps
// every column's size. This finds all of those squares at once by shifting masks, with a vector
// lane for each way that a piece can lie, and two pieces in each vector.
import ./board { Squares }
import ./columns { max_pieces }
import ./links { Columns }

pub const max_orientations = 8

// A larger piece is taken to reach every square. No invented piece is larger.
const max_piece_size = 6
const step_count = max_piece_size - 1

// The lookahead sees a window of 32 squares, so that it can use narrow lanes. Whatever lies above
// that is taken to be open, which loses little, since squares are stranded near the pieces.
const window_size = 32

// The windows start at bit 0, halfway up, and where the last one just reaches January.
const window_count = 3
const last_start = board.bit_count - window_size
pub type Window = Int where 0 <= it < window_count

const lane_count = 2 * max_orientations
type Lanes = [u32; lane_count]
type Shift = u32 where it < window_size

// Where one or two pieces can lie. An anchor is the lowest square of a placement, and each step is
// how far above that another of its squares is. A lane that has no orientation has no anchors, and
// the steps that a piece doesn't need are 0.
type Stencil {
  steps: [[Shift; lane_count]; step_count] = [[0; lane_count]; step_count],
  anchors: [Lanes; window_count] = [[0; lane_count]; window_count],
}

// The first stencil is blank. Each piece has one with every earlier piece, and then one by itself.
const stencil_count = 1 + max_pieces * (max_pieces + 1) / 2

// For each set of pieces, the numbers of the stencils that make it up, in a byte each.
const plans: List<u32> = List.filled_by(1 << max_pieces, pieces => plan_for(u8(pieces)))

pub type Lookahead { stencils: [Stencil; stencil_count] }

// Each piece's placements have to come one orientation after another.
pub fn Lookahead.new(placements: [List<Squares>]) -> Lookahead {
  var stencils = [Stencil {}; stencil_count]
  for piece, ways in placements {
    is_too_large = ways.any(squares => squares.count_ones() > max_piece_size)
    alone = stencil_of(if is_too_large { board.square_bits } else { ways })
    stencils[stencil_number(piece, piece)] = alone
    for earlier in 0..piece {
      stencils[stencil_number(earlier, piece)] =
        alone.paired_with(stencils[stencil_number(earlier, earlier)])
    }
  }

  Lookahead { stencils }
}

// Returns the highest window that has no open square below it.
pub inline fn window_for(open: Columns) -> Window {
  lowest = open.trailing_zeros()
  Int(lowest >= start_of(1)) + Int(lowest >= start_of(2))
}

// Returns the window's open squares that no unused piece can reach. Only markers can take those.
// No square below the window may be open.
pub inline fn Lookahead.stranded(self, open: Columns, window: Window) -> Squares {
  closed = u32.wrap(~open >> start_of(window))
  var reached: Lanes = [0; lane_count], plan = plans[columns.pieces_in(open)]
  loop {
    stencil = @stencils[plan & 0xff]
    var blocked: Lanes = [closed; lane_count], fits = stencil.anchors[window]
    for j in 0..step_count {
      for k in 0..lane_count { blocked[k] |= closed >> Int(stencil.steps[j][k]) }
    }

    for k in 0..lane_count { fits[k] &= ~blocked[k] }
    for k in 0..lane_count { reached[k] |= fits[k] }
    for j in 0..step_count {
      for k in 0..lane_count { reached[k] |= fits[k] <<% Int(stencil.steps[j][k]) }
    }

    plan >>= 8
    if plan == 0 { break }
  }

  var by_any: u32 = 0
  for k in 0..lane_count { by_any |= reached[k] }
  (u64(~(closed | by_any)) << start_of(window)) & board.all_squares
}

inline fn start_of(window: Window) -> Int { window * last_start / (window_count - 1) }

fn stencil_number(earlier: Int, piece: Int) -> Int { 1 + piece * (piece + 1) / 2 + earlier }

// Pairs the pieces off from the lowest up. An odd one is left by itself.
fn plan_for(pieces: u8) -> u32 {
  if pieces == 0 { return 0 }
  (lowest, others) = (pieces.trailing_zeros(), pieces & (pieces - 1))
  if others == 0 { return u32(stencil_number(lowest, lowest)) }
  u32(stencil_number(lowest, others.trailing_zeros())) | (plan_for(others & (others - 1)) << 8)
}

// Puts one piece in the first half of the lanes.
fn stencil_of(placements: [Squares]) -> Stencil {
  var stencil = Stencil {}, lane = -1, lane_shape: Squares = 0
  for squares in placements {
    anchor = squares.trailing_zeros()
    if squares >> anchor != lane_shape {
      (lane, lane_shape) = (lane + 1, squares >> anchor)
      var others = lane_shape ^ 1
      for j in 0..others.count_ones() {
        // A longer step leaves the window, wherever it starts.
        stencil.steps[j][lane] = Shift.of(others.trailing_zeros()) else 0
        others &= others - 1
      }
    }

    for window in 0..window_count {
      stencil.anchors[window][lane] |= u32.wrap((u64(1) << anchor) >> start_of(window))
    }
  }

  stencil
}

// Puts the other piece in the second half.
fn Stencil.paired_with(self, other: Stencil) -> Stencil {
  var both = self
  for j in 0..step_count {
    both.steps[j][max_orientations..].copy_from(other.steps[j][..max_orientations])
  }

  for window in 0..window_count {
    both.anchors[window][max_orientations..].copy_from(other.anchors[window][..max_orientations])
  }

  both
}
