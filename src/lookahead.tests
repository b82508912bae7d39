import random
import ./invent
import ./samples

fn plain_stranded(placements: [List<Squares>], open: Columns) -> Squares {
  var left = open & board.all_squares
  for row in columns.rows(placements) {
    if row & open == row and row & columns.markers == 0 { left &= ~row }
  }

  left
}

test "it strands just the squares that no fitting placement covers" (seed: u64) {
  var rng = random.new(seed)
  pieces = if seed % 4 == 0 { samples.large_pieces() } else { invent.pieces(edit rng) }
  placements = pieces.map(piece => piece.placements())
  lookahead = Lookahead.new(placements)

  // Close the columns one by one, from a full board to an empty one.
  var open = columns.all(pieces.size)
  while open != 0 {
    expect lookahead.stranded(open) == plain_stranded(placements, open)
    open &= ~(u64(1) << rng.below(open.bit_width()))
  }
}

test "each unused marker takes one square of its own kind" {
  (month, day) = (board.only(3), board.only(20))
  expect markers_suffice(0, 0) and markers_suffice(columns.markers, month | day)
  expect not markers_suffice(day_marker, month) and not markers_suffice(month_marker, day)
  expect not markers_suffice(columns.markers, month | board.only(4))
  expect not markers_suffice(columns.markers, day | board.only(21))
  expect with_markers(0) == 0 and with_markers(day) == day | day_marker
  expect with_markers(month | day) == month | day | columns.markers
}
