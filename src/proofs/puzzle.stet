// Why the plain search finds something whenever some layout keeps the rules.
part of puzzle

// The date's squares, and those of the first few pieces.
spec fn taken_by(layout: [Squares], count: Int, date: Date) -> Squares {
  require 0 <= count <= layout.size

  if count == 0 {
    board.exposed_on(date)
  } else {
    taken_by(layout, count - 1, date) | layout[count - 1]
  }
}

spec fn is_laid_fairly(
  placements: [List<Squares>],
  date: Date,
  layout: [Squares],
  piece: Int,
) -> Bool {
  require 0 <= piece < layout.size, layout.size == placements.size

  layout[piece] & taken_by(layout, piece, date) == 0 and placements[piece].has(layout[piece])
}

spec fn keeps_the_rules(placements: [List<Squares>], date: Date, layout: [Squares]) -> Bool {
  layout.size == placements.size
    and (every piece in 0..layout.size { is_laid_fairly(placements, date, layout, piece) })
    and taken_by(layout, layout.size, date) == board.all_squares
}

proof fn a_solution_is_counted(placements: [List<Squares>], date: Date, layout: [Squares]) {
  require placements.size <= columns.max_pieces, keeps_the_rules(placements, date, layout)
  claim model.solutions_on(placements, date) > 0

  first_pieces_are_a_cover(placements, date, layout, layout.size)
}

// What the first few pieces cover, along with their own columns.
spec fn laid(layout: [Squares], count: Int, date: Date) -> Columns {
  require 0 <= count <= layout.size <= columns.max_pieces

  (columns.of_pieces(count) & ~(columns.markers | board.all_squares)
      | taken_by(layout, count, date))
    & ~board.exposed_on(date)
}

proof fn first_pieces_are_a_cover(
  placements: [List<Squares>],
  date: Date,
  layout: [Squares],
  count: Int,
) {
  require placements.size <= columns.max_pieces, keeps_the_rules(placements, date, layout)
  require 0 <= count <= layout.size, is_within(taken_by(layout, count, date), board.all_squares)
  decreases count
  claim model.covers(model.rows_of(placements), laid(layout, count, date)) > 0
  claim is_within(board.exposed_on(date), taken_by(layout, count, date))

  rows = model.rows_of(placements)
  if count == 0 {
    prove laid(layout, 0, date) == 0
  } else {
    piece = count - 1
    first_pieces_are_a_cover(placements, date, layout, piece)
    one_more_piece(piece, layout[piece], taken_by(layout, piece, date), board.exposed_on(date))
    model.has_a_row(placements, piece, layout[piece])
    model.a_cover_can_be_extended(
      rows,
      laid(layout, piece, date),
      columns.row_of(piece, layout[piece]),
    )
  }
}

proof fn one_more_piece(piece: Int, squares: Squares, taken: Squares, bare: Squares) {
  require 0 <= piece < columns.max_pieces, squares & taken == 0
  require is_within(bare, taken), is_within(taken | squares, board.all_squares)

  spec others = ~(columns.markers | board.all_squares)
  spec before = (columns.of_pieces(piece) & others | taken) & ~bare
  spec row = columns.row_of(piece, squares)
  claim row != 0 and row & before == 0 by bits
  claim (columns.of_pieces(piece + 1) & others | (taken | squares)) & ~bare == before | row by bits
}

proof fn starting_on_a_date(all: Columns, bare: Squares) {
  require is_within(board.all_squares | columns.markers, all), board.is_month_and_day(bare)
  claim is_within(all ^ (columns.markers | bare), all)
    and bare & (all ^ (columns.markers | bare)) == 0 by bits
  claim columns.left_bare_by(columns.markers | bare) == bare by bits
}

proof fn only_the_date_shows(open: Columns, more: Squares) {
  require open & columns.markers == 0
  claim if model.can_leave(open, more) { more == 0 } by bits
}
