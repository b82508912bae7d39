// Sees most dead ends before the search walks into them.
//
// Knuth's search turns back when a column has no rows left, which it can tell because it keeps
// every column's size. This finds all of those squares at once by shifting masks, with a vector
// lane for each way that a piece can lie, and two pieces in each vector.
import ./board { Squares }
import ./columns { max_pieces }
import ./links { Columns, is_within }

part proofs/lookahead

pub const max_orientations = 8

// A larger piece is taken to reach every square. No invented piece is larger.
const max_piece_size = 6
const step_count = max_piece_size - 1

// The lookahead sees a window of 32 squares, so that it can use narrow lanes. Whatever lies above
// that is taken to be open, which loses little, since squares are stranded near the pieces.
const window_size = 32

// The windows start at bit 0, halfway up, and where the last one just reaches January.
const window_count = 3
const last_start = board.bit_count - window_size
pub type Window = Int where 0 <= it < window_count

const lane_count = 2 * max_orientations
type Lanes = [u32; lane_count]
type Shift = u32 where it < window_size
type Steps = [Shift; step_count]

// Where one or two pieces can lie. An anchor is the lowest square of a placement, and each step is
// how far above that another of its squares is. A lane that has no orientation has no anchors, and
// the steps that a piece doesn't need are 0.
type Stencil {
  steps: [[Shift; lane_count]; step_count] = [[0; lane_count]; step_count],
  anchors: [Lanes; window_count] = [[0; lane_count]; window_count],
}

// The first stencil is blank. Each piece has one with every earlier piece, and then one by itself.
const stencil_count = 1 + max_pieces * (max_pieces + 1) / 2

// For each set of pieces, the numbers of the stencils that make it up, in a byte each.
const plans: List<u32> = List.filled_by(1 << max_pieces, pieces => plan_for(u8(pieces)))

type Stencils = [Stencil; stencil_count]

pub type Lookahead { stencils: Stencils, pub readonly placements: ProofOnly<List<List<Squares>>> }
  // Each placement is in a lane of every stencil that its piece has.
  claim @placements.size <= max_pieces and has_stencils(@stencils, @placements, @placements.size)

// Each piece's placements have to come one orientation after another.
pub fn Lookahead.new(placements: [List<Squares>]) -> Lookahead {
  require placements.size <= max_pieces
  proved require columns.are_on_the_board(placements)
  claim result.placements == placements

  var stencils = [Stencil {}; stencil_count]
  for piece, ways in placements {
    is_too_large = ways.any(squares => squares.count_ones() > max_piece_size)
    alone = if is_too_large { reaching_everywhere() } else { stencil_of(ways) }
    stencils[stencil_number(piece, piece)] = alone
    for earlier in 0..piece {
      invariant has_stencils(stencils, placements, piece)
      invariant every other in 0..earlier { has_pair(stencils, placements, other, piece) }

      stencils[stencil_number(earlier, piece)] =
        alone.paired_with(stencils[stencil_number(earlier, earlier)])
    }
  }

  Lookahead { stencils, placements: proof_only(placements) }
}

// Returns the highest window that has no open square below it.
pub inline fn window_for(open: Columns) -> Window {
  claim starts_in(open, result)

  lowest = open.trailing_zeros()
  Int(lowest >= start_of(1)) + Int(lowest >= start_of(2))
}

// Returns the window's open squares that no unused piece can reach. Only markers can take those.
// No square below the window may be open.
pub inline fn Lookahead.stranded(self, open: Columns, window: Window) -> Squares {
  claim is_within(result, open & board.all_squares)

  // It never strands a square that an unused piece can reach.
  claim if starts_in(open, window) and is_within(open, columns.of_pieces(@placements.size)) {
    every piece, ways in @placements {
      every squares in ways {
        if is_within(columns.row_of(piece, squares), open) { squares & result == 0 }
      }
    }
  }

  closed = u32.wrap(~open >> start_of(window))
  var reached: Lanes = [0; lane_count], plan = plans[columns.pieces_in(open)]
  spec whole_plan = plan
  loop {
    invariant every number in 1..stencil_count {
      if names(whole_plan, number) {
        names(plan, number) or has_reach_of(reached, @stencils[number], closed, window)
      }
    }

    @stencils[plan & 0xff].mark_reach(closed, window, edit reached)
    plan >>= 8
    if plan == 0 { break }
  }

  var by_any: u32 = 0
  for k in 0..lane_count {
    invariant every lane in 0..k { reached[lane] & ~by_any == 0 }

    by_any |= reached[k]
  }

  proof all_that_fits_is_reached(@stencils, @placements, open, window, reached, by_any)
  left_over(closed | by_any, window)
}

inline fn left_over(taken: u32, window: Window) -> Squares {
  (u64(~taken) << start_of(window)) & board.all_squares
}

// Adds, in each lane, the squares that it covers wherever it's clear of the closed ones.
inline fn Stencil.mark_reach(self, closed: u32, window: Window, edit reached: Lanes) {
  claim every k in 0..lane_count {
    reached[k] == (old reached)[k] | @lane(k).reach(closed, window)
  }

  var blocked: Lanes = [closed; lane_count], fits = @anchors[window]
  for j in 0..step_count {
    invariant every k in 0..lane_count { blocked[k] == blocked_by(@lane(k).steps, closed, j) }

    add_moved_down(edit blocked, closed, @steps[j])
  }

  for k in 0..lane_count {
    invariant every i in 0..lane_count {
      fits[i] == if i < k { @anchors[window][i] & ~blocked[i] } else { @anchors[window][i] }
    }

    fits[k] &= ~blocked[k]
  }

  add_moved_up(edit reached, fits, [0; lane_count])
  for j in 0..step_count {
    invariant every k in 0..lane_count {
      reached[k] == (old reached)[k] | spread(@lane(k).steps, fits[k], j)
    }

    prove every k in 0..lane_count {
      spread(@lane(k).steps, fits[k], j + 1)
        == spread(@lane(k).steps, fits[k], j) | (fits[k] <<% Int(@steps[j][k]))
    }

    add_moved_up(edit reached, fits, @steps[j])
  }
}

inline fn add_moved_down(edit lanes: Lanes, squares: u32, steps: [Shift; lane_count]) {
  claim every k in 0..lane_count { lanes[k] == (old lanes)[k] | (squares >> Int(steps[k])) }

  for k in 0..lane_count { lanes[k] |= squares >> Int(steps[k]) }
}

inline fn add_moved_up(edit lanes: Lanes, squares: Lanes, steps: [Shift; lane_count]) {
  claim every k in 0..lane_count { lanes[k] == (old lanes)[k] | (squares[k] <<% Int(steps[k])) }

  for k in 0..lane_count { lanes[k] |= squares[k] <<% Int(steps[k]) }
}

// No open column is below the window.
pub spec fn starts_in(open: Columns, window: Window) -> Bool {
  open.trailing_zeros() >= start_of(window)
}

inline fn start_of(window: Window) -> Int { window * last_start / (window_count - 1) }

fn stencil_number(earlier: Int, piece: Int) -> Int { 1 + piece * (piece + 1) / 2 + earlier }

// Pairs the pieces off from the lowest up. An odd one is left by itself.
fn plan_for(pieces: u8) -> u32 {
  if pieces == 0 { return 0 }
  (lowest, others) = (pieces.trailing_zeros(), pieces & (pieces - 1))
  if others == 0 { return u32(stencil_number(lowest, lowest)) }
  u32(stencil_number(lowest, others.trailing_zeros())) | (plan_for(others & (others - 1)) << 8)
}

// Puts one piece in the first half of the lanes.
fn stencil_of(placements: [Squares]) -> Stencil {
  claim result.has_all(placements, max_orientations)

  var stencil = Stencil {}, lane = -1, lane_shape: Squares = 0
  for done, squares in placements {
    invariant -1 <= lane < max_orientations and stencil.has_all(placements[..done], lane + 1)
    invariant if lane < 0 {
      lane_shape == 0
    } else {
      stencil.lane(lane).shape() == u32.wrap(lane_shape)
    }

    anchor = squares.trailing_zeros()
    if squares >> anchor != lane_shape {
      (lane, lane_shape) = (lane + 1, squares >> anchor)
      if lane == max_orientations { panic("a piece's placements come by orientation") }
      spec without_lane = stencil
      stencil.set_shape(lane, lane_shape)
      proof a_new_lane_loses_nothing(without_lane, stencil, placements[..done], lane)
    }

    spec before = stencil
    stencil.add_anchors(lane, u64(1) << anchor)
    prove stencil.lane(lane).has(squares)
    proof more_anchors_lose_nothing(before, stencil, placements[..done], lane + 1)
  }

  stencil
}

// A piece of one square, which stands in for one that's too large.
fn reaching_everywhere() -> Stencil {
  claim every squares: Squares {
    if is_within(squares, board.all_squares) { result.lane(0).has(squares) }
  }

  var stencil = Stencil {}
  stencil.add_anchors(0, board.all_squares)
  stencil
}

// The shape's anchor is its bit 0.
fn Stencil.set_shape(edit self, lane: Int, shape: Squares) {
  require 0 <= lane < lane_count, shape & 1 == 1
  claim @lane(lane).shape() == u32.wrap(shape)
  claim every k in 0..lane_count { k == lane or @lane(k) == (old self).lane(k) }

  steps = steps_of(shape)
  for j in 0..step_count { @steps[j][lane] = steps[j] }
}

fn steps_of(shape: Squares) -> Steps {
  require shape & 1 == 1
  claim spread(result, 1, step_count) == u32.wrap(shape)

  var steps: Steps = [0; step_count], others = shape ^ 1
  for j in 0..step_count {
    invariant spread(steps, 1, j) | u32.wrap(others) == u32.wrap(shape)

    // A longer step leaves the window, wherever it starts.
    spec before = steps
    steps[j] = Shift.of(others.trailing_zeros()) else 0
    proof later_steps_are_ignored(before, steps, j)
    proof one_step(spread(before, 1, j), others, steps[j])
    others &= others -% 1
  }

  if others != 0 { panic("a piece that's too large gets no lanes of its own") }
  steps
}

fn Stencil.add_anchors(edit self, lane: Int, anchors: Squares) {
  require 0 <= lane < lane_count
  claim @has_lanes_of(old self)
  claim every window in 0..window_count {
    every k in 0..lane_count {
      @anchors[window][k]
        == (old @anchors)[window][k] | if k == lane { seen_through(anchors, window) } else { 0 }
    }
  }

  for window in 0..window_count {
    @anchors[window][lane] |= u32.wrap(anchors >> start_of(window))
  }
}

// Puts the other piece in the second half.
fn Stencil.paired_with(self, other: Stencil) -> Stencil {
  claim every k in 0..max_orientations {
    result.lane(k) == @lane(k) and result.lane(max_orientations + k) == other.lane(k)
  }

  var both = self
  for j in 0..step_count {
    both.steps[j][max_orientations..].copy_from(other.steps[j][..max_orientations])
  }

  for window in 0..window_count {
    both.anchors[window][max_orientations..].copy_from(other.anchors[window][..max_orientations])
  }

  both
}
