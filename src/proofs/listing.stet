// Why a list of different solutions has them all, if it's as long as the plain search's count.
//
// That search counts every layout that keeps the rules, so no such list is longer than its count.
// If a solution were missing, adding it would make one that is.
part of puzzle

proof fn none_is_missing(
  placements: [List<Squares>],
  date: Date,
  layouts: [Layout],
  other: Layout,
) {
  require placements.size <= columns.max_pieces, are_different_solutions(placements, date, layouts)
  require layouts.size == model.solutions_on(placements, date)
  claim if keeps_the_rules(placements, date, other) { layouts.has(other) }

  if keeps_the_rules(placements, date, other) and not layouts.has(other) {
    longer = layouts + [other]
    whole = to_cover(placements.size, date)
    prove every layout in longer { has_open(layout, whole) and is_all_open(layout, whole) } by {
      nothing_is_laid_at_first(placements, date, layout)
    }

    each_is_counted(placements, date, longer, whole)
  }
}

spec fn are_different_solutions(
  placements: [List<Squares>],
  date: Date,
  layouts: [Layout],
) -> Bool {
  layouts.all_distinct(layout => layout)
    and every layout in layouts { keeps_the_rules(placements, date, layout) }
}

// The columns that the plain search starts with.
spec fn to_cover(piece_count: Int, date: Date) -> Columns {
  require 0 <= piece_count <= columns.max_pieces

  columns.of_pieces(piece_count) & ~columns.markers & ~board.exposed_on(date)
}

spec fn row_in(layout: [Squares], piece: Int) -> Row {
  if 0 <= piece < min(layout.size, columns.max_pieces) {
    columns.row_of(piece, layout[piece])
  } else {
    0
  }
}

spec fn has_row(layout: [Squares], row: Row) -> Bool {
  any piece in 0..layout.size { row_in(layout, piece) == row }
}

// Each piece either is still to be laid on these columns, or has been laid elsewhere.
spec fn has_open(layout: [Squares], open: Columns) -> Bool {
  every piece in 0..layout.size {
    is_within(row_in(layout, piece), open) or row_in(layout, piece) & open == 0
  }
}

spec fn is_all_open(layout: [Squares], open: Columns) -> Bool {
  every piece in 0..layout.size { row_in(layout, piece) & open != 0 }
}

spec fn begin_alike(a: [Squares], b: [Squares], open: Columns) -> Bool {
  a.size == b.size
    and every piece in 0..a.size { row_in(a, piece) & open != 0 or a[piece] == b[piece] }
}

// These solutions are all below one point in the plain search, where these columns are open.
spec fn are_below(
  placements: [List<Squares>],
  date: Date,
  layouts: [Layout],
  open: Columns,
) -> Bool {
  placements.size <= columns.max_pieces
    and is_within(open, to_cover(placements.size, date))
    and are_different_solutions(placements, date, layouts)
    and (every layout in layouts { has_open(layout, open) })
    and every a in layouts {
      every b in layouts { begin_alike(a, b, open) }
    }
}

proof fn each_is_counted(
  placements: [List<Squares>],
  date: Date,
  layouts: [Layout],
  open: Columns,
) {
  require are_below(placements, date, layouts, open)
  decreases (open, 1, 0)
  claim layouts.size <= model.covers(model.rows_of(placements), open)

  rows = model.rows_of(placements)
  model.covers_add_up(rows, open)
  if open == 0 {
    if layouts.size > 1 { prove layouts[0] == layouts[1] }
  } else {
    prove every layout in layouts { goes_on_with(layout, rows, open) } by {
      some_row_comes_next(placements, date, layout, open)
    }

    each_is_counted_under_its_row(placements, date, layouts, open, rows)
  }
}

spec fn goes_on_with(layout: [Squares], tried: [Row], open: Columns) -> Bool {
  any row in tried { links.is_candidate(row, open) and has_row(layout, row) }
}

// The solutions are split by which row covers the lowest open column.
proof fn each_is_counted_under_its_row(
  placements: [List<Squares>],
  date: Date,
  layouts: [Layout],
  open: Columns,
  tried: [Row],
) {
  require are_below(placements, date, layouts, open)
  require every layout in layouts { goes_on_with(layout, tried, open) }
  decreases (open, 0, tried.size)

  spec rows = model.rows_of(placements)
  claim layouts.size <= tried.sum(row => if links.is_candidate(row, open) {
    model.covers(rows, open ^ row)
  } else {
    0
  })

  if tried.last() is some(row) {
    earlier = tried[..tried.size - 1]
    if links.is_candidate(row, open) {
      with_it = layouts.filter(layout => has_row(layout, row))
      others = layouts.filter(layout => not has_row(layout, row))
      splitting(layouts, row)
      laying_a_shared_row(placements, date, with_it, open, row)
      each_is_counted(placements, date, with_it, open ^ row)
      each_is_counted_under_its_row(placements, date, others, open, earlier)
    } else {
      each_is_counted_under_its_row(placements, date, layouts, open, earlier)
    }
  }
}

proof fn splitting(layouts: [Layout], row: Row) {
  require layouts.all_distinct(layout => layout)

  spec with_it = layouts.filter(layout => has_row(layout, row))
  spec others = layouts.filter(layout => not has_row(layout, row))
  claim with_it.size + others.size == layouts.size
  claim with_it.all_distinct(layout => layout) and others.all_distinct(layout => layout)
}

proof fn laying_a_shared_row(
  placements: [List<Squares>],
  date: Date,
  layouts: [Layout],
  open: Columns,
  row: Row,
) {
  require are_below(placements, date, layouts, open), is_within(row, open)
  require every layout in layouts { has_row(layout, row) }
  claim are_below(placements, date, layouts, open ^ row)

  prove every a in layouts {
    every b in layouts { has_open(a, open ^ row) and begin_alike(a, b, open ^ row) }
  } by {
    two_share_a_row(placements, date, a, b, open, row)
  }
}

proof fn two_share_a_row(
  placements: [List<Squares>],
  date: Date,
  a: [Squares],
  b: [Squares],
  open: Columns,
  row: Row,
) {
  require placements.size <= columns.max_pieces, is_within(row, open)
  require keeps_the_rules(placements, date, a), keeps_the_rules(placements, date, b)
  require has_row(a, row), has_row(b, row), has_open(a, open), begin_alike(a, b, open)
  claim has_open(a, open ^ row) and begin_alike(a, b, open ^ row)

  prove every piece in 0..a.size {
    every other in 0..a.size { piece == other or row_in(a, piece) & row_in(a, other) == 0 }
  } by {
    rows_are_apart(placements, date, a, piece, other)
  }

  prove every piece in 0..a.size {
    every other in 0..a.size {
      if row_in(a, piece) == row_in(b, other) { a[piece] == b[piece] }
    }
  } by {
    is_taken(a, piece, a.size, date)
    is_taken(b, other, b.size, date)
    two_rows(piece, a[piece], other, b[other])
  }

  prove every piece in 0..a.size { row_in(a, piece) == row or row_in(a, piece) & row == 0 }
}

proof fn rows_are_apart(
  placements: [List<Squares>],
  date: Date,
  layout: [Squares],
  piece: Int,
  other: Int,
) {
  require placements.size <= columns.max_pieces, keeps_the_rules(placements, date, layout)
  require 0 <= piece < layout.size, 0 <= other < layout.size
  claim piece == other or row_in(layout, piece) & row_in(layout, other) == 0

  is_taken(layout, piece, layout.size, date)
  is_taken(layout, other, layout.size, date)
  two_rows(piece, layout[piece], other, layout[other])

  // Whichever was laid later kept off the other's squares.
  if piece < other { pieces_are_apart(placements, date, layout, piece, other) }
  if other < piece { pieces_are_apart(placements, date, layout, other, piece) }
}

proof fn pieces_are_apart(
  placements: [List<Squares>],
  date: Date,
  layout: [Squares],
  earlier: Int,
  later: Int,
) {
  require 0 <= earlier < later < layout.size, layout.size == placements.size
  require is_laid_fairly(placements, date, layout, later)
  claim layout[earlier] & layout[later] == 0

  is_taken(layout, earlier, later, date)
}

proof fn two_rows(piece: Int, squares: Squares, other: Int, others: Squares) {
  require 0 <= piece < columns.max_pieces, 0 <= other < columns.max_pieces
  require is_within(squares, board.all_squares), is_within(others, board.all_squares)

  spec (a, b) = (columns.row_of(piece, squares), columns.row_of(other, others))
  claim if a == b { piece == other and squares == others } by bits
  claim if piece != other and squares & others == 0 { a & b == 0 } by bits
}

proof fn is_taken(layout: [Squares], piece: Int, count: Int, date: Date) {
  require 0 <= piece < count <= layout.size
  decreases count
  claim is_within(layout[piece], taken_by(layout, count, date))

  if piece < count - 1 { is_taken(layout, piece, count - 1, date) }
}

proof fn the_date_is_taken(layout: [Squares], count: Int, date: Date) {
  require 0 <= count <= layout.size
  decreases count
  claim is_within(board.exposed_on(date), taken_by(layout, count, date))

  if count > 0 { the_date_is_taken(layout, count - 1, date) }
}

proof fn nothing_is_laid_at_first(placements: [List<Squares>], date: Date, layout: [Squares]) {
  require placements.size <= columns.max_pieces, keeps_the_rules(placements, date, layout)

  spec whole = to_cover(placements.size, date)
  claim every piece in 0..layout.size {
    is_within(row_in(layout, piece), whole) and row_in(layout, piece) & whole != 0
  } by {
    is_taken(layout, piece, layout.size, date)
    the_date_is_taken(layout, piece, date)
    a_row_is_open_at_first(piece, layout.size, layout[piece], board.exposed_on(date))
  }
}

proof fn a_row_is_open_at_first(piece: Int, piece_count: Int, squares: Squares, bare: Squares) {
  require 0 <= piece < piece_count <= columns.max_pieces
  require is_within(squares | bare, board.all_squares), squares & bare == 0

  spec whole = columns.of_pieces(piece_count) & ~columns.markers & ~bare
  claim is_within(columns.row_of(piece, squares), whole) by bits
  claim columns.row_of(piece, squares) & whole != 0 by bits
}

proof fn some_row_comes_next(
  placements: [List<Squares>],
  date: Date,
  layout: [Squares],
  open: Columns,
) {
  require placements.size <= columns.max_pieces, keeps_the_rules(placements, date, layout)
  require open != 0, is_within(open, to_cover(placements.size, date)), has_open(layout, open)
  claim goes_on_with(layout, model.rows_of(placements), open)

  column = links.lowest(open)
  prove column != 0 and is_within(column, open) by bits
  prove laid(layout, layout.size, date) == to_cover(placements.size, date)

  some_piece_covers(layout, layout.size, date, column)
  prove every piece in 0..layout.size { model.rows_of(placements).has(row_in(layout, piece)) } by {
    model.has_a_row(placements, piece, layout[piece])
  }

  prove any piece in 0..layout.size { links.is_candidate(row_in(layout, piece), open) }
}

proof fn some_piece_covers(layout: [Squares], count: Int, date: Date, column: Columns) {
  require 0 <= count <= layout.size <= columns.max_pieces
  decreases count
  claim if column & laid(layout, count, date) != 0 {
    any piece in 0..count { row_in(layout, piece) & column != 0 }
  }

  if count == 0 {
    prove laid(layout, 0, date) == 0
  } else {
    piece = count - 1
    some_piece_covers(layout, piece, date, column)
    only_its_row_is_added(
      piece,
      layout[piece],
      taken_by(layout, piece, date),
      board.exposed_on(date),
    )
    prove is_within(laid(layout, count, date), laid(layout, piece, date) | row_in(layout, piece))
  }
}

proof fn only_its_row_is_added(piece: Int, squares: Squares, taken: Squares, bare: Squares) {
  require 0 <= piece < columns.max_pieces

  spec others = ~(columns.markers | board.all_squares)
  claim is_within(
    (columns.of_pieces(piece + 1) & others | (taken | squares)) & ~bare,
    ((columns.of_pieces(piece) & others | taken) & ~bare) | columns.row_of(piece, squares),
  ) by bits
}
