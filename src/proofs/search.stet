// Why the search reports as many solutions for each date as the plain search finds.
part of search

spec fn is_one_problem(rows: [Row], placements: [List<Squares>]) -> Bool {
  placements.size <= max_pieces
    and columns.are_on_the_board(placements)
    and rows == model.rows_of(placements)
}

proof fn rows_are_the_models(placements: [List<Squares>], groups: [List<Row>]) {
  require groups.size == placements.size <= max_pieces
  require every piece, ways in placements {
    groups[piece] == ways.map(squares => columns.row_of(piece, squares))
  }

  decreases placements.size
  claim groups.flat_map(rows => rows) == model.rows_of(placements)

  if placements.size > 0 {
    last = placements.size - 1
    rows_are_the_models(placements[..last], groups[..last])
  }
}

proof fn facts_about_rows(placements: [List<Squares>]) {
  require placements.size <= max_pieces, columns.are_on_the_board(placements)
  decreases placements.size
  claim every row in model.rows_of(placements) {
    row & columns.markers == 0 and columns.left_bare_by(row) == 0
  }

  if placements.size > 0 {
    last = placements.size - 1
    facts_about_rows(placements[..last])
    prove every squares in placements[last] {
      columns.row_of(last, squares) & columns.markers == 0
        and columns.left_bare_by(columns.row_of(last, squares)) == 0
    }
  }
}

proof fn no_row_reaches(placements: [List<Squares>], open: Columns, stranded: Squares) {
  require placements.size <= max_pieces, is_within(stranded, board.all_squares)
  require every piece, ways in placements {
    every squares in ways {
      if is_within(columns.row_of(piece, squares), open) { squares & stranded == 0 }
    }
  }

  decreases placements.size
  claim model.are_stranded(model.rows_of(placements), open, stranded)

  if placements.size > 0 {
    last = placements.size - 1
    no_row_reaches(placements[..last], open, stranded)
  }
}

spec fn Move.fits(self, open: Columns) -> Bool {
  is_within(@row, open)
    and is_within(@stranded, (open ^ @row) & board.all_squares)
    and is_within(columns.kinds_of(@stranded), open ^ @row)
}

spec fn Move.leaves(self, open: Columns) -> Columns {
  open ^ @row ^ @stranded ^ columns.kinds_of(@stranded)
}

spec fn Move.bare(self) -> Squares { columns.left_bare_by(@row) ^ @stranded }

spec fn Move.endings(self, rows: [Row], open: Columns, bare: Squares) -> Int {
  model.endings(rows, @leaves(open), bare ^ @bare())
}

spec fn endings_by(moves: [Move], rows: [Row], open: Columns, bare: Squares) -> Int {
  moves.sum(move => move.endings(rows, open, bare))
}

spec fn endings_by_rows(chosen: [Row], rows: [Row], open: Columns, bare: Squares) -> Int {
  chosen.sum(row => model.endings(rows, open ^ row, bare))
}

proof fn looking_ahead(rows: [Row], open: Columns, move: Move) {
  spec after = open ^ move.row

  require is_within(move.stranded, after & board.all_squares),
    model.are_stranded(rows, after, move.stranded)

  claim every bare: Squares {
    model.endings(rows, after, bare ^ columns.left_bare_by(move.row))
      == if is_within(columns.kinds_of(move.stranded), after)
          and columns.has_no_two_of_a_kind(move.stranded) {
            move.endings(rows, open, bare)
          } else {
            0
          }
  } by {
    model.stranded_squares_are_bare(
      rows,
      after,
      move.stranded,
      bare ^ columns.left_bare_by(move.row),
    )
    prove (bare ^ columns.left_bare_by(move.row)) ^ move.stranded == bare ^ move.bare()
  }
}

proof fn pieces_or_a_marker(rows: [Row], open: Columns) {
  require open != 0, model.avoid_the_markers(rows)

  spec square = links.lowest(open) & board.all_squares
  spec marker_row = square | columns.kinds_of(square)
  spec has_marker = columns.kinds_of(square) & open != 0
  claim if has_marker { is_within(marker_row, open) } by bits
  claim every bare: Squares {
    model.endings(rows, open, bare)
      == endings_by_rows(rows.filter(row => links.is_candidate(row, open)), rows, open, bare)
        + if has_marker {
          model.endings(rows, open ^ marker_row, bare ^ columns.left_bare_by(marker_row))
        } else {
          0
        }
  } by {
    model.endings_split(rows, open, bare)
    prove has_marker == (square != 0 and is_within(columns.kinds_of(square), open)) by bits
    prove columns.has_no_two_of_a_kind(square) by bits
    prove columns.left_bare_by(marker_row) == square by bits
    prove open ^ marker_row == open ^ square ^ columns.kinds_of(square) by bits
  }
}

proof fn one_less_row(row: Row, others: [Row], rows: [Row], open: Columns) {
  claim every bare: Squares {
    endings_by_rows([row] + others, rows, open, bare)
      == model.endings(rows, open ^ row, bare) + endings_by_rows(others, rows, open, bare)
  }
}

// An offer adds one move to the stack, or none.
proof fn stacking(
  before: [Move],
  after: [Move],
  first: Int,
  end: Int,
  new_end: Int,
  rows: [Row],
  open: Columns,
) {
  require 0 <= first <= end <= new_end <= min(end + 1, after.size), before.size == after.size
  require every at in 0..end { after[at] == before[at] }
  claim every bare: Squares {
    endings_by(after[first..new_end], rows, open, bare)
      == endings_by(before[first..end], rows, open, bare)
        + if new_end == end { 0 } else { after[end].endings(rows, open, bare) }
  }

  if new_end > end {
    prove after[first..new_end] == before[first..end] + [after[end]]
  }
}

proof fn one_more_move(
  stack: [Move],
  first: Int,
  at: Int,
  rows: [Row],
  here: Position,
  there: Position,
) {
  require 0 <= first <= at < stack.size
  require there.open == stack[at].leaves(here.open),
    there.painting.bare() == here.painting.bare() ^ stack[at].bare()
  claim every bare: Squares {
    endings_by(stack[first..at + 1], rows, here.open, bare ^ here.painting.bare())
      == endings_by(stack[first..at], rows, here.open, bare ^ here.painting.bare())
        + there.endings(rows, bare)
  }
}

// The log has only grown, and the visitor has seen as much as was logged.
spec fn keeps_step(
  logged_before: [Painting],
  logged: [Painting],
  seen_before: [Painting],
  seen: [Painting],
) -> Bool {
  logged_before.is_prefix_of(logged) and every bare: Squares {
    count_showing(seen, bare) - count_showing(seen_before, bare)
      == count_showing(logged, bare) - count_showing(logged_before, bare)
  }
}

spec fn adds_the_endings(
  before: [Painting],
  after: [Painting],
  rows: [Row],
  here: Position,
) -> Bool {
  every bare: Squares {
    count_showing(after, bare) == count_showing(before, bare) + here.endings(rows, bare)
  }
}

proof fn a_full_board_adds_itself(before: [Painting], rows: [Row], here: Position) {
  require here.open == 0
  claim adds_the_endings(before, before + [here.painting], rows, here)

  prove every bare: Squares {
    here.endings(rows, bare) == Int(here.painting.bare() == bare)
  } by {
    // The prover can see this for itself, but it's the reason that a full board counts just once.
    model.a_full_board_is_one_ending(rows, bare ^ here.painting.bare())
  }
}

// How many of the solutions leave these squares bare, if their open part is joined on here.
spec fn count_joined(solutions: [Painting], here: Position, bare: Squares) -> Int {
  solutions.count(solution => here.painting.bare() | (solution.bare() & here.open) == bare)
}

proof fn recalled_endings_fit_here(solutions: [Painting], rows: [Row], here: Position) {
  require are_the_endings(solutions, rows, here.open), here.painting.bare() & here.open == 0
  claim every bare: Squares {
    count_joined(solutions, here, bare) == here.endings(rows, bare)
  } by {
    rest = bare ^ here.painting.bare()
    prove every solution in solutions {
      (here.painting.bare() | (solution.bare() & here.open) == bare)
        == (solution.bare() & here.open == rest)
    }
  }
}

proof fn what_was_added_can_be_remembered(
  before: [Painting],
  after: [Painting],
  rows: [Row],
  here: Position,
) {
  require before.is_prefix_of(after), adds_the_endings(before, after, rows, here)
  require here.painting.bare() & here.open == 0
  claim are_the_endings(after[before.size..], rows, here.open)

  added = after[before.size..]
  painted = here.painting.bare()
  prove every bare: Squares { count_showing(added, bare) == here.endings(rows, bare) }
  prove every solution in added { is_within(solution.bare() ^ painted, here.open) } by {
    prove count_showing(added, solution.bare()) > 0
  }

  prove every rest: Squares {
    added.count(solution => solution.bare() & here.open == rest)
      == model.endings(rows, here.open, rest)
  } by {
    prove every solution in added {
      (solution.bare() & here.open == rest) == (solution.bare() == rest ^ painted)
    }

    count_same(
      added,
      solution => solution.bare() & here.open == rest,
      solution => solution.bare() == rest ^ painted,
    )
    prove count_showing(added, rest ^ painted) == here.endings(rows, rest ^ painted)
  }
}
