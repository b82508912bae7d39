// The plain single-threaded search that the totals have to match. It's written from the rules of
// the puzzle, and uses only the cells of each piece: no links, markers, prefixes or threads, and
// its own board and its own way to turn a piece.
import ./calendar { Date }
import ./shape { Shape }

// The board, with m for a month and d for a day. Here a cell is bit 7 * row + column.
const drawing = "mmmmmm mmmmmm ddddddddddddddddddddddddddddddd    "

// Returns how many solutions each of the 366 dates has, in the calendar's order.
pub fn counts_for_the_year(pieces: [Shape]) -> List<Int> {
  solution_counts(pieces, calendar.dates().map(date => (date.month, date.day)))
}

pub fn count_for(pieces: [Shape], date: Date) -> Int {
  solution_counts(pieces, [(date.month, date.day)])[0]
}

// Returns, for each month and day, how many ways the pieces can cover everything else.
pub fn solution_counts(pieces: [Shape], dates: [(Int, Int)]) -> List<Int> {
  var squares: u64 = 0, months = List<Int>(), days = List<Int>()
  for cell, symbol in drawing.bytes {
    if symbol != ' ' { squares |= u64(1) << cell }
    if symbol == 'm' { months.push(cell) }
    if symbol == 'd' { days.push(cell) }
  }

  var moves = List.filled(drawing.size, List<Move>())
  for piece, outline in pieces {
    for cells in ways_to_lie(outline) {
      moves[cells.trailing_zeros()].push(Move { piece: u64(1) << piece, cells })
    }
  }

  dates.map(((month, day)) => {
    bare = squares ^ (u64(1) << months[month - 1]) ^ (u64(1) << days[day - 1])
    count_from(moves, bare, (u64(1) << pieces.size) - 1)
  })
}

type Move { piece: u64, cells: u64 }

// Tries every move that covers the first bare cell. `moves` lists them by their first cell.
fn count_from(moves: [List<Move>], bare: u64, unused: u64) -> Int {
  if bare == 0 { return Int(unused == 0) }
  var total = 0
  for move in moves[bare.trailing_zeros()] {
    if move.cells & bare == move.cells and move.piece & unused != 0 {
      total += count_from(moves, bare ^ move.cells, unused ^ move.piece)
    }
  }

  total
}

// Returns every way to lay the piece inside a grid of 7 by 7.
fn ways_to_lie(piece: Shape) -> Set<u64> {
  var ways = Set<u64>()
  for symmetry in 0..8 {
    turned = piece.cells.map(cell => {
      y = if symmetry & 1 == 0 { cell.row } else { -cell.row }
      x = if symmetry & 2 == 0 { cell.column } else { -cell.column }
      if symmetry & 4 == 0 { (y, x) } else { (x, y) }
    })

    for down in 0..7 {
      for across in 0..7 {
        var cells: u64 = 0
        for (y, x) in turned {
          if 0 <= y + down < 7 and 0 <= x + across < 7 {
            cells |= u64(1) << (7 * (y + down) + x + across)
          }
        }

        if cells.count_ones() == turned.size { ways.add(cells) }
      }
    }
  }

  ways
}

// Returns the solution that's to be printed, as the squares of each piece. It's the first that's
// found by always branching on whichever square or piece has the fewest placements left. `bare`
// lists the squares to cover in reading order, with one bit set in each.
pub fn first_solution(placements: [List<u64>], bare: [u64]) -> List<u64>? {
  var all: u64 = 0, moves = List<Move>()
  for square in bare { all |= square }
  for piece, ways in placements {
    for cells in ways {
      if cells & all == cells { moves.push(Move { piece: u64(1) << piece, cells }) }
    }
  }

  needs = bare.map(cells => Move { piece: 0, cells })
    + List.filled_by(placements.size, piece => Move { piece: u64(1) << piece, cells: 0 })
  found = try first_from(moves, needs)
  found.sorted_by(move => move.piece).map(move => move.cells)
}

fn first_from(moves: [Move], needs: [Move]) -> List<Move>? {
  scarcest = needs.min_by(need => moves.count(move => overlap(move, need))) else return []
  for move in moves.filter(move => overlap(move, scarcest)) {
    moves_left = moves.filter(other => not overlap(other, move))
    needs_left = needs.filter(need => not overlap(need, move))
    if first_from(moves_left, needs_left) is some(rest) { return rest + [move] }
  }

  none
}

fn overlap(a: Move, b: Move) -> Bool { (a.piece & b.piece) | (a.cells & b.cells) != 0 }

// Returns every way to cover the open columns, each of them once. A row is either in it or not.
pub fn exact_covers(open: u64, rows: [u64]) -> List<List<u64>> {
  if open == 0 { return [[]] }
  row = rows.first() else return []
  var found = exact_covers(open, rows[1..])
  if row & open == row {
    for rest in exact_covers(open ^ row, rows[1..]) { found.push((rest + [row]).sorted()) }
  }

  found.sorted()
}
