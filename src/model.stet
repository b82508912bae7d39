// The plain single-threaded search that every count is proved to match. It's only for claims, so it
// never runs, and has no links, markers, lookahead, memo, prefixes or threads.
import ./board { Squares }
import ./calendar { Date }
import ./columns { kinds_of, markers }
import ./links { Columns, Row, is_candidate, is_within }

part proofs/model

// How many ways the pieces can cover all but the date. `placements` lists where each can lie.
pub spec fn solutions_on(placements: [List<Squares>], date: Date) -> Int {
  require placements.size <= columns.max_pieces

  squares_and_pieces = columns.of_pieces(placements.size) & ~markers
  covers(rows_of(placements), squares_and_pieces & ~board.exposed_on(date))
}

// A row for each placement of each piece.
pub spec fn rows_of(placements: [List<Squares>]) -> [Row] {
  require placements.size <= columns.max_pieces

  if placements.is_empty() { return [] }
  last = placements.size - 1
  rows_of(placements[..last]) + placements[last].map(squares => columns.row_of(last, squares))
}

// How many ways there are to cover each open column once.
pub spec fn covers(rows: [Row], open: Columns) -> Int {
  opaque

  claim result >= 0

  covers_trying(rows, open, rows.size)
}

// Tries each of the first `count` rows on the lowest open column, and all of them on the rest.
spec fn covers_trying(rows: [Row], open: Columns, count: Int) -> Int {
  require 0 <= count <= rows.size
  decreases (open, count)
  claim result >= 0

  if open == 0 { return 1 }
  if count == 0 { return 0 }
  row = rows[count - 1]
  covers_trying(rows, open, count - 1)
    + if is_candidate(row, open) { covers_trying(rows, open ^ row, rows.size) } else { 0 }
}

// The real search finds every date's solutions at once. This is how many of those below a position
// leave just these of its open squares bare.
pub spec fn endings(rows: [Row], open: Columns, bare: Squares) -> Int {
  opaque

  claim result >= 0
  claim if result > 0 { can_leave(open, bare) }

  if can_leave(open, bare) { covers(rows, open & ~markers & ~bare) } else { 0 }
}

// There's one open square for each open marker.
pub spec fn can_leave(open: Columns, bare: Squares) -> Bool {
  is_within(bare, open & board.all_squares)
    and columns.has_no_two_of_a_kind(bare)
    and kinds_of(bare) == open & markers
}

pub spec fn avoid_the_markers(rows: [Row]) -> Bool {
  every row in rows { row & markers == 0 }
}

// The endings that begin with the markers on these squares.
pub spec fn endings_leaving(rows: [Row], open: Columns, squares: Squares, bare: Squares) -> Int {
  if is_within(kinds_of(squares), open) and columns.has_no_two_of_a_kind(squares) {
    endings(rows, open ^ squares ^ kinds_of(squares), bare ^ squares)
  } else {
    0
  }
}
