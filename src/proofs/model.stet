// Why each of the real search's shortcuts leaves the plain search's count as it is.
part of model

pub proof fn covers_add_up(rows: [Row], open: Columns) {
  claim covers(rows, open)
    == if open == 0 {
      1
    } else {
      rows.sum(row => if is_candidate(row, open) { covers(rows, open ^ row) } else { 0 })
    }

  if open != 0 { first_covers_add_up(rows, open, rows.size) }
}

proof fn first_covers_add_up(rows: [Row], open: Columns, count: Int) {
  require open != 0, 0 <= count <= rows.size
  decreases count
  claim covers_trying(rows, open, count)
    == rows[..count].sum(row => if is_candidate(row, open) { covers(rows, open ^ row) } else { 0 })

  if count > 0 { first_covers_add_up(rows, open, count - 1) }
}

// The search's base case: with nothing open there's just one ending, which leaves no more bare.
pub proof fn a_full_board_is_one_ending(rows: [Row], bare: Squares) {
  claim endings(rows, 0, bare) == Int(bare == 0)
}

// The lowest open column is covered either by a piece or by a marker.
pub proof fn endings_split(rows: [Row], open: Columns, bare: Squares) {
  require open != 0, avoid_the_markers(rows)

  spec square = links.lowest(open) & board.all_squares
  claim endings(rows, open, bare)
    == rows.filter(row => is_candidate(row, open)).sum(row => endings(rows, open ^ row, bare))
      + if square != 0 { endings_leaving(rows, open, square, bare) } else { 0 }

  unfold endings(rows, open, bare)
  rest = open & ~markers & ~bare
  by_piece = can_leave(open, bare) and square & bare == 0
  filter_sum(rows, row => is_candidate(row, open), row => endings(rows, open ^ row, bare))
  prove every row in rows {
    (if is_candidate(row, open) { endings(rows, open ^ row, bare) } else { 0 })
      == if by_piece and is_candidate(row, rest) { covers(rows, rest ^ row) } else { 0 }
  } by {
    laying_a_piece(open, bare, row)
  }

  leaving_squares(rows, open, square, bare)
  if by_piece {
    the_lowest_column_stays(open, bare)
    covers_add_up(rows, rest)
  } else {
    prove if can_leave(open, bare) { square != 0 and is_within(square, bare) } by bits
  }
}

proof fn the_lowest_column_stays(open: Columns, bare: Squares) {
  require open != 0, can_leave(open, bare), links.lowest(open) & board.all_squares & bare == 0
  claim open & ~markers & ~bare != 0 by bits
  claim links.lowest(open & ~markers & ~bare) == links.lowest(open) by bits
}

proof fn laying_a_piece(open: Columns, bare: Squares, row: Row) {
  require open != 0, row & markers == 0

  spec rest = open & ~markers & ~bare
  claim (is_candidate(row, open) and can_leave(open ^ row, bare))
    == (can_leave(open, bare)
      and links.lowest(open) & board.all_squares & bare == 0
      and is_candidate(row, rest)) by bits
  claim if is_within(row, rest) { (open ^ row) & ~markers & ~bare == rest ^ row } by bits
}

proof fn leaving_squares(rows: [Row], open: Columns, squares: Squares, bare: Squares) {
  require is_within(squares, open & board.all_squares)
  claim endings_leaving(rows, open, squares, bare)
    == if is_within(squares, bare) { endings(rows, open, bare) } else { 0 }

  after = open ^ squares ^ kinds_of(squares)
  prove (is_within(kinds_of(squares), open)
      and columns.has_no_two_of_a_kind(squares)
      and can_leave(after, bare ^ squares))
    == (is_within(squares, bare) and can_leave(open, bare)) by bits
  prove if is_within(squares, bare) {
    after & ~markers & ~(bare ^ squares) == open & ~markers & ~bare
  } by bits
}

// No row that fits has any of these squares.
pub spec fn are_stranded(rows: [Row], open: Columns, squares: Squares) -> Bool {
  every row in rows {
    if is_within(row, open) { row & squares == 0 }
  }
}

// Squares that no piece can reach have to be left bare.
pub proof fn stranded_squares_are_bare(
  rows: [Row],
  open: Columns,
  squares: Squares,
  bare: Squares,
) {
  require is_within(squares, open & board.all_squares), are_stranded(rows, open, squares)
  claim endings(rows, open, bare) == endings_leaving(rows, open, squares, bare)

  leaving_squares(rows, open, squares, bare)
  if not is_within(squares, bare) {
    stranded_squares_have_no_cover(rows, open, squares, open & ~markers & ~bare)
  }
}

proof fn stranded_squares_have_no_cover(
  rows: [Row],
  open: Columns,
  squares: Squares,
  rest: Columns,
) {
  require are_stranded(rows, open, squares), is_within(rest, open), rest & squares != 0
  decreases rest
  claim covers(rows, rest) == 0

  prove every row in rows {
    if is_candidate(row, rest) { covers(rows, rest ^ row) == 0 }
  } by {
    stranded_squares_have_no_cover(rows, open, squares, rest ^ row)
  }
}

// A date's solutions are the endings of the empty board that leave it bare. They're also all the
// endings there are once the markers have been put on it.
pub proof fn endings_of_a_date(placements: [List<Squares>], date: Date) {
  require placements.size <= columns.max_pieces

  spec (rows, all) = (rows_of(placements), columns.of_pieces(placements.size))
  spec bare = board.exposed_on(date)
  claim endings(rows, all, bare) == solutions_on(placements, date)
  claim endings(rows, all ^ (markers | bare), 0) == solutions_on(placements, date)

  a_date_can_be_left(all, bare)
}

proof fn a_date_can_be_left(all: Columns, bare: Squares) {
  require is_within(board.all_squares | markers, all), board.is_month_and_day(bare)
  claim can_leave(all, bare) and can_leave(all ^ (markers | bare), 0) by bits
  claim (all ^ (markers | bare)) & ~markers == all & ~markers & ~bare by bits
}

pub proof fn has_a_row(placements: [List<Squares>], piece: Int, squares: Squares) {
  require 0 <= piece < placements.size <= columns.max_pieces, placements[piece].has(squares)
  decreases placements.size
  claim rows_of(placements).has(columns.row_of(piece, squares))

  if piece < placements.size - 1 { has_a_row(placements[..placements.size - 1], piece, squares) }
}

// The plain search takes the rows in its own order, but that loses no cover.
pub proof fn a_cover_can_be_extended(rows: [Row], open: Columns, added: Row) {
  require covers(rows, open) > 0, rows.has(added), added != 0, added & open == 0
  decreases open
  claim covers(rows, open | added) > 0

  if is_candidate(added, open | added) {
    // The added row can be laid first, which leaves just the old columns.
    a_first_row_leads_to_a_cover(rows, open | added, added)
  } else {
    prove open != 0 by bits
    covers_add_up(rows, open)
    if rows.first_where(row => is_candidate(row, open) and covers(rows, open ^ row) > 0)
        is some(row) {
      prove is_candidate(row, open | added) and added & (open ^ row) == 0 by bits
      prove (open | added) ^ row == (open ^ row) | added by bits
      a_cover_can_be_extended(rows, open ^ row, added)
      a_first_row_leads_to_a_cover(rows, open | added, row)
    }
  }
}

proof fn a_first_row_leads_to_a_cover(rows: [Row], open: Columns, first: Row) {
  require rows.has(first), is_candidate(first, open), covers(rows, open ^ first) > 0
  claim covers(rows, open) > 0
}
