// The search, which fills the board from its lowest bit up with the rows that the links offer.
import ./board { Squares }
import ./columns { max_pieces }
import ./links { Columns, Links, Row }
import ./lookahead { Lookahead, Window }
import ./memo { Memo, Run }
import ./painting { Painting }

// A point in the search: the columns that no chosen row covers, and what's on the board so far.
pub data Position { open: Columns, painting: Painting }

// What a search is to do after it has reported a solution.
pub type Next = go_on | stop

// Whatever a search reports its solutions to. A proof can follow this through the recursion, where
// it couldn't follow a closure.
pub trait Visitor {
  spec seen(self) -> [Painting]
  spec has_enough(self) -> Bool

  visit(edit self, solution: Painting) -> Next
    claim @seen() == (old self).seen() + [solution]
    claim if result is :stop { @has_enough() }
}

// Keeps solutions until it has as many as are wanted.
pub data Collector { wanted: Int, found: List<Painting> = [] }

pub Collector is Visitor {
  spec fn seen(self) -> [Painting] { @found }
  spec fn has_enough(self) -> Bool { not @found.is_empty() }

  fn visit(edit self, solution: Painting) -> Next {
    @found.push(solution)
    if @found.size < @wanted { :go_on } else { :stop }
  }
}

// A row to choose, and the squares that it leaves to the markers.
type Move { row: Row, stranded: Squares }

// The moves that are waiting to be tried, at every depth, are on one stack. A square's list has at
// most one row for each orientation of each piece, and one for a marker.
const stack_size = (max_pieces + 2) * (max_pieces * lookahead.max_orientations + 1)

// Each thread needs a copy of its own.
pub type Search { links: Links, lookahead: Lookahead, waiting: [Move; stack_size] }

pub fn Position.start(open: Columns) -> Position { Position { open, painting: Painting.blank() } }

pub inline fn Position.after(self, row: Row) -> Position {
  Position { open: @open ^ row, painting: @painting.with_row(row) }
}

inline fn Position.after_move(self, move: Move) -> Position {
  @after(move.row).after(move.stranded | columns.markers_for(move.stranded))
}

// `placements` lists everywhere that each piece can lie.
pub fn Search.new(placements: [List<Squares>]) -> Search {
  proved require columns.are_on_the_board(placements)

  Search {
    links: Links.new(columns.rows(placements)),
    lookahead: Lookahead.new(placements),
    waiting: [Move { row: 0, stranded: 0 }; stack_size],
  }
}

pub fn Search.rows(self) -> ProofOnly<List<Row>> { @links.rows }

// Shows the visitor each solution below the prefix, until it says to stop. The links end up as
// they began. The memo has to be new, or have been used only with the same pieces.
pub simd fn Search.each_solution(
  edit self,
  edit memo: Memo,
  prefix: Position,
  edit visitor: any Visitor,
) {
  _ = @enter(edit memo, prefix, ~u64(0), 0, edit visitor)
}

// Cuts the search at the first depth that gives as many prefixes as are wanted, or at the bottom if
// none does. Each solution lies below exactly one of them.
pub simd fn Search.prefixes(self, start: Position, wanted: Int) -> List<Position> {
  var own = copy self, found: List<Position> = [start]
  while found.size < wanted and found.any(prefix => prefix.open != 0) {
    var deeper = List<Position>()
    for prefix in found {
      if prefix.open == 0 {
        deeper.push(prefix)
        continue
      }

      end = own.list_moves(prefix.open, ~u64(0), 0)
      for move in own.waiting[..end] { deeper.push(prefix.after_move(move)) }
    }

    found = deeper
  }

  found
}

// Reports the solutions below a position. The stack is free from `first` on.
inline fn Search.enter(
  edit self,
  edit memo: Memo,
  here: Position,
  open_before: Columns,
  first: Size,
  edit visitor: any Visitor,
) -> Next {
  if here.open == 0 { return report(edit memo, here.painting, edit visitor) }
  if memo.recall(here.open) is some(run) { return repeat(edit memo, here, run, edit visitor) }
  @explore(edit memo, here, open_before, first, edit visitor)
}

simd fn Search.explore(
  edit self,
  edit memo: Memo,
  here: Position,
  open_before: Columns,
  first: Size,
  edit visitor: any Visitor,
) -> Next {
  end = @list_moves(here.open, open_before, first)
  (hidden_count, logged) = (@links.hidden_count, memo.logged)
  var next = Next.go_on
  for at in first..end {
    next = @enter(edit memo, here.after_move(@waiting[at]), here.open, end, edit visitor)
    if next is :stop { break }
  }

  @links.restore(hidden_count)
  if next is :go_on { memo.finish(here.open, logged) }
  next
}

// Reports the solutions that end as an earlier position's did.
inline fn repeat(edit memo: Memo, here: Position, run: Run, edit visitor: any Visitor) -> Next {
  for number in run.start..run.end {
    solution = here.painting.with_part_of(memo.solution(number), here.open)
    if report(edit memo, solution, edit visitor) is :stop { return :stop }
  }

  :go_on
}

inline fn report(edit memo: Memo, solution: Painting, edit visitor: any Visitor) -> Next {
  memo.add(solution)
  visitor.visit(solution)
}

// Stacks up the moves that cover the lowest open column and aren't plainly dead ends, and returns
// where they end.
inline fn Search.list_moves(edit self, open: Columns, open_before: Columns, first: Size) -> Size {
  window = lookahead.window_for(open)
  var fitting = @links.sift(open, open_before), end = first
  while fitting != 0 {
    end = @offer(open, @links.first_row(open, fitting), window, end)
    fitting &= fitting - 1
  }

  if columns.marker_row(open) is some(row) { @offer(open, row, window, end) } else { end }
}

// Puts the move on the stack at `end`, and returns the new end. It's written whether or not it's
// kept, which saves a branch that's hard to predict.
inline fn Search.offer(edit self, open: Columns, row: Row, window: Window, end: Size) -> Size {
  stranded = @lookahead.stranded(open ^ row, window)
  @waiting[end] = Move { row, stranded }
  end + Int(columns.markers_suffice(open ^ row, stranded))
}
