// Why the lookahead sees every placement that fits.
part of lookahead

// One lane of a stencil.
spec data Lane { steps: Steps, anchors: [u32; window_count] }

spec fn Stencil.lane(self, k: Int) -> Lane {
  require 0 <= k < lane_count

  Lane {
    steps: [@steps[0][k], @steps[1][k], @steps[2][k], @steps[3][k], @steps[4][k]],
    anchors: [@anchors[0][k], @anchors[1][k], @anchors[2][k]],
  }
}

// The squares that the first few steps cover from these anchors.
spec fn spread(steps: Steps, anchors: u32, count: Int) -> u32 {
  require 0 <= count <= step_count

  if count == 0 { return anchors }
  spread(steps, anchors, count - 1) | (anchors <<% Int(steps[count - 1]))
}

// The anchors from which they would cover a closed square.
spec fn blocked_by(steps: Steps, closed: u32, count: Int) -> u32 {
  require 0 <= count <= step_count

  if count == 0 { return closed }
  blocked_by(steps, closed, count - 1) | (closed >> Int(steps[count - 1]))
}

spec fn Lane.shape(self) -> u32 { spread(@steps, 1, step_count) }

spec fn Lane.reach(self, closed: u32, window: Window) -> u32 {
  spread(@steps, @anchors[window] & ~blocked_by(@steps, closed, step_count), step_count)
}

spec fn seen_through(squares: Squares, window: Window) -> u32 {
  u32.wrap(squares >> start_of(window))
}

spec fn Lane.has_anchors(self, anchors: Squares) -> Bool {
  seen_through(anchors, 0) & ~@anchors[0] == 0
    and seen_through(anchors, 1) & ~@anchors[1] == 0
    and seen_through(anchors, 2) & ~@anchors[2] == 0
}

// The lane has the placement whole, or else it has each of its squares alone.
spec fn Lane.has(self, squares: Squares) -> Bool {
  anchor = squares.trailing_zeros()
  (squares != 0 and @shape() == u32.wrap(squares >> anchor) and @has_anchors(u64(u64(1) << anchor)))
    or (@shape() == 1 and @has_anchors(squares))
}

spec fn Stencil.has(self, squares: Squares, lanes: Int) -> Bool {
  any k in 0..lane_count { k < lanes and @lane(k).has(squares) }
}

spec fn Stencil.has_all(self, placements: [Squares], lanes: Int) -> Bool {
  every squares in placements { @has(squares, lanes) }
}

spec fn has_pair(
  stencils: Stencils,
  placements: [List<Squares>],
  earlier: Int,
  later: Int,
) -> Bool {
  require 0 <= earlier <= later < placements.size <= max_pieces

  stencil = stencils[stencil_number(earlier, later)]
  stencil.has_all(placements[later], max_orientations)
    and stencil.has_all(placements[earlier], lane_count)
}

spec fn has_stencils(stencils: Stencils, placements: [List<Squares>], count: Int) -> Bool {
  require count <= placements.size <= max_pieces

  every later in 0..count {
    every earlier in 0..later + 1 { has_pair(stencils, placements, earlier, later) }
  }
}

// Each lane has the same shape as the other's, and at least its anchors.
spec fn Stencil.has_lanes_of(self, other: Stencil) -> Bool {
  @steps == other.steps and every window in 0..window_count {
    every k in 0..lane_count { other.anchors[window][k] & ~@anchors[window][k] == 0 }
  }
}

proof fn a_new_lane_loses_nothing(
  before: Stencil,
  after: Stencil,
  placements: [Squares],
  lane: Int,
) {
  require before.has_all(placements, lane)
  require every k in 0..lane_count { k == lane or after.lane(k) == before.lane(k) }
  claim after.has_all(placements, lane + 1)
}

proof fn more_anchors_lose_nothing(
  before: Stencil,
  after: Stencil,
  placements: [Squares],
  lanes: Int,
) {
  require before.has_all(placements, lanes), after.has_lanes_of(before)
  claim after.has_all(placements, lanes)

  prove every squares in placements {
    every k in 0..lane_count {
      if before.lane(k).has(squares) { after.lane(k).has(squares) }
    }
  } by {
    lane_loses_nothing(before.lane(k), after.lane(k), squares)
  }
}

proof fn lane_loses_nothing(before: Lane, after: Lane, squares: Squares) {
  require before.has(squares), after.steps == before.steps
  require every window in 0..window_count { before.anchors[window] & ~after.anchors[window] == 0 }
  claim after.has(squares)
}

spec fn has_reach_of(reached: Lanes, stencil: Stencil, closed: u32, window: Window) -> Bool {
  every k in 0..lane_count { stencil.lane(k).reach(closed, window) & ~reached[k] == 0 }
}

fn names(plan: u32, number: Int) -> Bool {
  plan & 0xff == number
    or (plan >> 8) & 0xff == number
    or (plan >> 16) & 0xff == number
    or plan >> 24 == number
}

// The piece that the plan for a set pairs this one with, which is itself if it's left over.
fn partner(pieces: u8, piece: Int) -> Int {
  require 0 <= piece < max_pieces

  (below, above) = (u32(pieces) & ((u32(1) << piece) - 1), u32(pieces) >> (piece + 1))
  if below.count_ones() % 2 == 1 {
    below.bit_width() - 1
  } else if above != 0 {
    piece + 1 + above.trailing_zeros()
  } else {
    piece
  }
}

fn is_planned(pieces: u8, piece: Int) -> Bool {
  require 0 <= piece < max_pieces

  other = partner(pieces, piece)
  0 <= other < max_pieces
    and (pieces >> other) & 1 == 1
    and names(plans[pieces], stencil_number(min(piece, other), max(piece, other)))
}

fn is_complete(pieces: u8) -> Bool {
  every piece in 0..max_pieces { (pieces >> piece) & 1 == 0 or is_planned(pieces, piece) }
}

// The build tries every set of pieces.
const all_sets: List<u8> = List.filled_by(1 << max_pieces, pieces => u8(pieces))
const complete_sets: List<u8> = all_sets.filter(is_complete)

proof fn plans_leave_no_piece_out(pieces: u8, piece: Int) {
  require 0 <= piece < max_pieces, (pieces >> piece) & 1 == 1
  claim is_planned(pieces, piece)

  prove complete_sets[pieces] == pieces
  prove complete_sets.has(pieces)  // So it passed the test that made that list.
  prove is_complete(pieces)
}

proof fn lane_reaches(lane: Lane, squares: Squares, open: Columns, window: Window) {
  require lane.has(squares), is_within(squares, open), starts_in(open, window)
  claim seen_through(squares, window) & ~lane.reach(seen_through(~open, window), window) == 0

  closed = seen_through(~open, window)
  seen = seen_through(squares, window)
  fits = lane.anchors[window] & ~blocked_by(lane.steps, closed, step_count)
  prove seen & closed == 0 by bits
  if lane.shape() == 1 and lane.has_anchors(squares) {
    one_square(lane.steps, closed, fits, step_count)
    prove seen & ~lane.anchors[window] == 0
    prove seen & ~spread(lane.steps, fits, step_count) == 0
  } else if seen != 0 {
    anchor = squares.trailing_zeros()
    at = anchor - start_of(window)
    prove seen == u32.wrap(squares >> anchor) <<% at by bits
    shape_is_clear(lane.steps, at, closed, step_count)
    prove (u32(1) <<% at) & ~lane.anchors[window] == 0
    shape_is_reached(lane.steps, at, fits, step_count)
  }
}

proof fn shape_is_clear(steps: Steps, at: Int, closed: u32, count: Int) {
  require 0 <= at < 32, 0 <= count <= step_count, (spread(steps, 1, count) <<% at) & closed == 0
  decreases count
  claim blocked_by(steps, closed, count) & (u32(1) <<% at) == 0

  if count > 0 {
    step_is_clear(spread(steps, 1, count - 1), steps[count - 1], at, closed)
    shape_is_clear(steps, at, closed, count - 1)
  }
}

proof fn shape_is_reached(steps: Steps, at: Int, fits: u32, count: Int) {
  require 0 <= at < 32, 0 <= count <= step_count, (u32(1) <<% at) & ~fits == 0
  decreases count
  claim (spread(steps, 1, count) <<% at) & ~spread(steps, fits, count) == 0

  if count > 0 {
    shape_is_reached(steps, at, fits, count - 1)
    step_is_reached(
      spread(steps, 1, count - 1),
      spread(steps, fits, count - 1),
      steps[count - 1],
      at,
      fits,
    )
  }
}

proof fn step_is_clear(shape: u32, step: Shift, at: Int, closed: u32) {
  require 0 <= at < 32, ((shape | (u32(1) <<% Int(step))) <<% at) & closed == 0
  claim (shape <<% at) & closed == 0 by bits
  claim (closed >> Int(step)) & (u32(1) <<% at) == 0 by bits
}

proof fn step_is_reached(shape: u32, reached: u32, step: Shift, at: Int, fits: u32) {
  require 0 <= at < 32, (u32(1) <<% at) & ~fits == 0, (shape <<% at) & ~reached == 0
  claim ((shape | (u32(1) <<% Int(step))) <<% at) & ~(reached | (fits <<% Int(step))) == 0

  prove ((u32(1) <<% Int(step)) <<% at) & ~(fits <<% Int(step)) == 0 by bits
  prove (shape | (u32(1) <<% Int(step))) <<% at
    == (shape <<% at) | ((u32(1) <<% Int(step)) <<% at) by bits
}

// A lane of one square reaches every anchor that's open.
proof fn one_square(steps: Steps, closed: u32, fits: u32, count: Int) {
  require 0 <= count <= step_count
  decreases count
  claim spread(steps, 1, count) & 1 == 1 and fits & ~spread(steps, fits, count) == 0
  claim if spread(steps, 1, count) == 1 { blocked_by(steps, closed, count) == closed }

  if count > 0 { one_square(steps, closed, fits, count - 1) }
}

proof fn later_steps_are_ignored(before: Steps, after: Steps, count: Int) {
  require 0 <= count <= step_count, every j in 0..count { before[j] == after[j] }
  decreases count
  claim spread(before, 1, count) == spread(after, 1, count) and spread(before, 1, count) & 1 == 1

  if count > 0 { later_steps_are_ignored(before, after, count - 1) }
}

proof fn one_step(so_far: u32, others: Squares, step: Shift) {
  require so_far & 1 == 1
  require step == if others.trailing_zeros() < window_size { others.trailing_zeros() } else { 0 }
  claim so_far | (u32(1) <<% Int(step)) | u32.wrap(others & (others -% 1))
    == so_far | u32.wrap(others) by bits
}

spec fn follows_the_plan(
  stencils: Stencils,
  open: Columns,
  window: Window,
  reached: Lanes,
) -> Bool {
  every number in 1..stencil_count {
    if names(plans[columns.pieces_in(open)], number) {
      has_reach_of(reached, stencils[number], seen_through(~open, window), window)
    }
  }
}

proof fn all_that_fits_is_reached(
  stencils: Stencils,
  placements: [List<Squares>],
  open: Columns,
  window: Window,
  reached: Lanes,
  by_any: u32,
) {
  require placements.size <= max_pieces, has_stencils(stencils, placements, placements.size)
  require follows_the_plan(stencils, open, window, reached)
  require every k in 0..lane_count { reached[k] & ~by_any == 0 }
  claim if starts_in(open, window) and is_within(open, columns.of_pieces(placements.size)) {
    every piece in 0..placements.size {
      every squares in placements[piece] {
        if is_within(columns.row_of(piece, squares), open) {
          squares & left_over(seen_through(~open, window) | by_any, window) == 0
        }
      }
    }
  } by {
    prove every piece in 0..placements.size {
      every squares in placements[piece] {
        if is_within(columns.row_of(piece, squares), open) {
          squares & left_over(seen_through(~open, window) | by_any, window) == 0
        }
      }
    } by {
      pieces = columns.pieces_in(open)
      plans_leave_no_piece_out(pieces, piece)
      other = partner(pieces, piece)
      prove has_pair(stencils, placements, min(piece, other), max(piece, other))
      stencil = stencils[stencil_number(min(piece, other), max(piece, other))]
      stencil_reaches(stencil, squares, open, window, reached, by_any)
    }
  }
}

proof fn stencil_reaches(
  stencil: Stencil,
  squares: Squares,
  open: Columns,
  window: Window,
  reached: Lanes,
  by_any: u32,
) {
  require stencil.has(squares, lane_count), is_within(squares, open), starts_in(open, window)
  require has_reach_of(reached, stencil, seen_through(~open, window), window)
  require every k in 0..lane_count { reached[k] & ~by_any == 0 }
  claim squares & left_over(seen_through(~open, window) | by_any, window) == 0

  prove every k in 0..lane_count {
    if stencil.lane(k).has(squares) { seen_through(squares, window) & ~by_any == 0 }
  } by {
    lane_reaches(stencil.lane(k), squares, open, window)
  }

  prove seen_through(squares, window) & ~by_any == 0
}
