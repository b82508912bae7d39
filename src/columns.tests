test "each unused marker takes one square of its own kind" {
  (month, day) = (board.only(3), board.only(20))
  expect markers_suffice(0, 0) and markers_suffice(markers, month | day)
  expect not markers_suffice(day_marker, month) and not markers_suffice(month_marker, day)
  expect not markers_suffice(markers, month | board.only(4))
  expect not markers_suffice(markers, day | board.only(21))
  expect markers_for(0) == 0 and markers_for(day) == day_marker
  expect markers_for(month | day) == markers
}

test "the markers' arithmetic agrees with counting the squares" (picks: List<board.Square>) {
  var squares: Squares = 0
  for square in picks.first_items(3) { squares |= board.only(square) }
  months = (squares & board.month_squares).count_ones()
  days = (squares & board.day_squares).count_ones()
  for open in [0, month_marker, day_marker, markers] {
    expect markers_suffice(open, squares)
      == (months <= (open & month_marker).count_ones() and days <= (open & day_marker).count_ones())
  }
}

test "a marker goes only on a square of its own kind" {
  (month, day) = (board.only(3), board.only(20))
  expect marker_row(markers | month | day) == day_marker | day
  expect marker_row(month_marker | month) == month_marker | month
  expect marker_row(month_marker | month | day) is none
  expect marker_row(markers | month) is none and marker_row(month_marker) is none
}
