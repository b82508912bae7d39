import random
import sim
import tasks
import ./invent
import ./samples

fn plain_stranded(placements: [List<Squares>], open: Columns) -> Squares {
  var left = open & board.all_squares
  for row in columns.rows(placements).flatten() {
    if row & open == row { left &= ~row }
  }

  left
}

// Closes the columns one by one, from a full board to an empty one.
fn each_position(edit rng: random.Rng, piece_count: Size, check: fn(Columns)) {
  var open = columns.all(piece_count)
  while open != 0 {
    check(open)
    open &= ~(u64(1)
      << if rng.below(4) == 0 { open.trailing_zeros() } else { rng.below(open.bit_width()) })
  }
}

test "it strands just the window's squares that no fitting placement covers" (seed: u64) {
  var rng = random.new(seed)
  pieces = if seed % 4 == 0 { [samples.drawn("######")] } else { invent.pieces(edit rng) }
  placements = pieces.map(piece => piece.placements())
  lookahead = Lookahead.new(placements)
  each_position(edit rng, pieces.size, open => {
    window = window_for(open)
    seen = u64(0xffff_ffff) << start_of(window)
    above = board.all_squares & (~u64(0) <<% (start_of(window) + window_size))
    expect lookahead.stranded(open, window) == plain_stranded(placements, open | above) & seen
  })
}

test "pieces that are too large for it strand no square that they can cover" (seed: u64) {
  var rng = random.new(seed)
  placements = samples.large_pieces().map(piece => piece.placements())
  lookahead = Lookahead.new(placements)
  each_position(edit rng, placements.size, open => {
    expect lookahead.stranded(open, window_for(open)) & ~plain_stranded(placements, open) == 0
  })
}

// A pair of pieces shares a stencil, which would silently lose a piece's ninth lane.
test "placements that don't come by orientation are refused" {
  sim.allow_panics(1)
  mixed = samples.drawn("##").placements().sorted()
  expect tasks.isolated(() => { _ = Lookahead.new([mixed]) }) fails _
}
