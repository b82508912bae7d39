// The search, which fills the board from its lowest bit up with the rows that the links offer.
import ./board { Squares }
import ./columns { max_pieces }
import ./links { Columns, Links, Row, is_within }
import ./lookahead { Lookahead, Window }
import ./memo { Memo, Run, are_the_endings, is_run_of }
import ./model
import ./painting { Painting, count_showing }

part proofs/search

// A point in the search: the columns that no chosen row covers, and what's on the board so far.
pub data Position { open: Columns, painting: Painting }

// What a search is to do after it has reported a solution.
pub type Next = go_on | stop

// Whatever a search reports its solutions to. A proof can follow this through the recursion, where
// it couldn't follow a closure.
pub trait Visitor {
  spec seen(self) -> [Painting]
  spec has_enough(self) -> Bool

  visit(edit self, solution: Painting) -> Next
    claim @seen() == (old self).seen() + [solution]
    claim if result is :stop { @has_enough() }
}

// Keeps solutions until it has as many as are wanted.
pub data Collector { wanted: Int, found: List<Painting> = [] }

pub Collector is Visitor {
  spec fn seen(self) -> [Painting] { @found }
  spec fn has_enough(self) -> Bool { @found.size >= max(@wanted, 1) }

  fn visit(edit self, solution: Painting) -> Next {
    @found.push(solution)
    if @found.size < @wanted { :go_on } else { :stop }
  }
}

// A row to choose, and the squares that it leaves to the markers.
type Move { row: Row, stranded: Squares }

// The moves that are waiting to be tried, at every depth, are on one stack. A square's list has at
// most one row for each orientation of each piece, and one for a marker.
const stack_size = (max_pieces + 2) * (max_pieces * lookahead.max_orientations + 1)

// Each thread needs a copy of its own.
pub type Search { links: Links, lookahead: Lookahead, waiting: [Move; stack_size] }
  // The links and the lookahead are about the same placements.
  claim is_one_problem(@links.rows, @lookahead.placements)

pub fn Position.start(open: Columns) -> Position { Position { open, painting: Painting.blank() } }

pub inline fn Position.after(self, row: Row) -> Position {
  claim result.open == @open ^ row
  claim result.painting.bare() == @painting.bare() | columns.left_bare_by(row)

  Position { open: @open ^ row, painting: @painting.with_row(row) }
}

inline fn Position.after_move(self, move: Move) -> Position {
  claim if move.fits(@open) and @painting.bare() & @open == 0 {
    result.open == move.leaves(@open)
      and result.painting.bare() == @painting.bare() ^ move.bare()
      and is_within(result.open, @open)
      and result.painting.bare() & result.open == 0
  }

  @after(move.row).after(move.stranded | columns.markers_for(move.stranded))
}

// `placements` lists everywhere that each piece can lie.
pub fn Search.new(placements: [List<Squares>]) -> Search {
  require placements.size <= max_pieces
  proved require columns.are_on_the_board(placements)
  claim result.placements() == placements and result.is_at_rest()

  proof rows_are_the_models(placements, columns.rows(placements))
  Search {
    links: Links.new(columns.rows(placements)),
    lookahead: Lookahead.new(placements),
    waiting: [Move { row: 0, stranded: 0 }; stack_size],
  }
}

pub fn Search.rows(self) -> ProofOnly<List<Row>> {
  claim result == model.rows_of(@placements())

  @links.rows
}

// Shows the visitor each solution below the prefix, until it says to stop. The links end up as
// they began. The memo has to be new, or have been used only with the same pieces.
pub simd fn Search.each_solution(
  edit self,
  edit memo: Memo,
  prefix: Position,
  edit visitor: any Visitor,
) {
  proved require @is_at_rest() and @can_start_at(prefix) and memo.rows == @rows()
  claim @is_at_rest() and @has_problem_of(old self) and memo.rows == old memo.rows

  // For each date, it reports as many solutions as the plain search finds.
  claim visitor.has_enough() or every bare: Squares {
    count_showing(visitor.seen(), bare)
      == count_showing((old visitor).seen(), bare) + prefix.endings(@rows(), bare)
  }

  _ = @enter(edit memo, prefix, ~u64(0), 0, edit visitor)
  proof links.nothing_clashes_with_everything(@links)
}

// Cuts the search at the first depth that gives as many prefixes as are wanted, or at the bottom if
// none does. Each solution lies below exactly one of them.
pub simd fn Search.prefixes(self, start: Position, wanted: Int) -> List<Position> {
  proved require @is_at_rest() and @can_start_at(start)
  claim result.size >= wanted or every prefix in result { prefix.open == 0 }
  claim every prefix in result { @can_start_at(prefix) }
  claim every bare: Squares {
    endings_of(result, @rows(), bare) == start.endings(@rows(), bare)
  }

  var own = copy self, found: List<Position> = [start]
  while found.size < wanted and found.any(prefix => prefix.open != 0) {
    invariant own.has_problem_of(self) and own.links.hides_nothing_from(~u64(0))
    invariant every prefix in found { @can_start_at(prefix) }

    // At each depth, the prefixes share out all of the solutions.
    invariant every bare: Squares {
      endings_of(found, @rows(), bare) == start.endings(@rows(), bare)
    }

    var deeper = List<Position>()
    for done, prefix in found {
      invariant own.has_problem_of(self) and own.links.hides_nothing_from(~u64(0))
      invariant every bare: Squares {
        endings_of(deeper, @rows(), bare) == endings_of(found[..done], @rows(), bare)
      }

      if prefix.open == 0 {
        deeper.push(prefix)
        continue
      }

      end = own.list_moves(prefix.open, ~u64(0), 0)
      for at in 0..end {
        invariant every bare: Squares {
          endings_of(deeper, @rows(), bare)
            == endings_of(found[..done], @rows(), bare)
              + endings_by(own.waiting[0..at], @rows(), prefix.open, bare ^ prefix.painting.bare())
        }

        next = prefix.after_move(own.waiting[at])
        prove own.waiting[at].fits(prefix.open) and @can_start_at(prefix)
        prove @can_start_at(next)
        deeper.push(next)
      }
    }

    found = deeper
  }

  found
}

// Reports the solutions below a position. The stack is free from `first` on.
inline fn Search.enter(
  edit self,
  edit memo: Memo,
  here: Position,
  open_before: Columns,
  first: Size,
  edit visitor: any Visitor,
) -> Next {
  proved require @can_start_at(here) and memo.rows == @links.rows and first <= stack_size
  proved require is_within(here.open, open_before) and @links.hides_nothing_from(open_before)
  claim @has_problem_of(old self) and memo.rows == old memo.rows
  claim @links.hides_nothing_from(open_before) and (old @links.reasons).is_prefix_of(@links.reasons)
  claim every at in 0..stack_size {
    if at < first { @waiting[at] == (old @waiting)[at] }
  }

  claim keeps_step(old memo.history, memo.history, (old visitor).seen(), visitor.seen())
  claim if result is :stop {
    visitor.has_enough()
  } else {
    adds_the_endings(old memo.history, memo.history, memo.rows, here)
  }

  if here.open == 0 {
    proof a_full_board_adds_itself(memo.history, memo.rows, here)
    return report(edit memo, here.painting, edit visitor)
  }

  if memo.recall(here.open) is some(run) { return repeat(edit memo, here, run, edit visitor) }
  @explore(edit memo, here, open_before, first, edit visitor)
}

simd fn Search.explore(
  edit self,
  edit memo: Memo,
  here: Position,
  open_before: Columns,
  first: Size,
  edit visitor: any Visitor,
) -> Next {
  proved require here.open != 0
  proved require @can_start_at(here) and memo.rows == @links.rows and first <= stack_size
  proved require is_within(here.open, open_before) and @links.hides_nothing_from(open_before)
  claim @has_problem_of(old self) and memo.rows == old memo.rows
  claim @links.hides_nothing_from(open_before) and (old @links.reasons).is_prefix_of(@links.reasons)
  claim every at in 0..stack_size {
    if at < first { @waiting[at] == (old @waiting)[at] }
  }

  claim keeps_step(old memo.history, memo.history, (old visitor).seen(), visitor.seen())
  claim if result is :stop {
    visitor.has_enough()
  } else {
    adds_the_endings(old memo.history, memo.history, memo.rows, here)
  }

  end = @list_moves(here.open, open_before, first)
  (hidden_count, logged) = (@links.hidden_count, memo.logged)
  var next = Next.go_on
  spec (stack, reasons) = (@waiting, @links.reasons)
  for at in first..end {
    invariant @links.hides_nothing_from(here.open) and reasons.is_prefix_of(@links.reasons)
    invariant every i in 0..end { @waiting[i] == stack[i] }

    // The visitor sees just what the memo logs, so it's enough to count the log.
    invariant keeps_step(old memo.history, memo.history, (old visitor).seen(), visitor.seen())
    invariant every bare: Squares {
      count_showing(memo.history, bare)
        == count_showing(old memo.history, bare)
          + endings_by(stack[first..at], memo.rows, here.open, bare ^ here.painting.bare())
    }

    there = here.after_move(@waiting[at])
    proof one_more_move(stack, first, at, memo.rows, here, there)
    next = @enter(edit memo, there, here.open, end, edit visitor)
    if next is :stop { break }
  }

  @links.restore(hidden_count)
  if next is :go_on {
    proof what_was_added_can_be_remembered(old memo.history, memo.history, memo.rows, here)
    memo.finish(here.open, logged)
  }

  next
}

// Reports the solutions that end as an earlier position's did.
inline fn repeat(edit memo: Memo, here: Position, run: Run, edit visitor: any Visitor) -> Next {
  proved require here.painting.bare() & here.open == 0
  proved require is_run_of(run, memo.history, memo.rows, here.open)
  proved require run.start == run.end or memo.logged - run.start <= memo.room()
  claim memo.rows == old memo.rows
  claim keeps_step(old memo.history, memo.history, (old visitor).seen(), visitor.seen())
  claim if result is :stop {
    visitor.has_enough()
  } else {
    adds_the_endings(old memo.history, memo.history, memo.rows, here)
  }

  spec earlier = memo.history
  proof recalled_endings_fit_here(earlier[run.start..run.end], memo.rows, here)
  for number in run.start..run.end {
    invariant memo.logged - number == earlier.size - run.start
    invariant every bare: Squares {
      count_showing(memo.history, bare)
        == count_showing(earlier, bare) + count_joined(earlier[run.start..number], here, bare)
    }

    solution = here.painting.with_part_of(memo.solution(number), here.open)
    if report(edit memo, solution, edit visitor) is :stop { return :stop }
  }

  :go_on
}

inline fn report(edit memo: Memo, solution: Painting, edit visitor: any Visitor) -> Next {
  claim memo.history == old memo.history + [solution]
  claim memo.rows == old memo.rows and memo.room() == (old memo).room()
  claim keeps_step(old memo.history, memo.history, (old visitor).seen(), visitor.seen())
  claim if result is :stop { visitor.has_enough() }

  memo.add(solution)
  visitor.visit(solution)
}

// Stacks up the moves that cover the lowest open column and aren't plainly dead ends, and returns
// where they end.
inline fn Search.list_moves(edit self, open: Columns, open_before: Columns, first: Size) -> Size {
  proved require open != 0 and is_within(open, @columns()) and first <= stack_size
  proved require is_within(open, open_before) and @links.hides_nothing_from(open_before)
  claim @has_problem_of(old self)
  claim @links.hides_nothing_from(open_before) and (old @links.reasons).is_prefix_of(@links.reasons)
  claim every at in 0..stack_size {
    if at < first { @waiting[at] == (old @waiting)[at] }
  }

  claim first <= result <= stack_size and every at in first..result { @waiting[at].fits(open) }

  // Between them, the moves lead to each ending once.
  claim every bare: Squares {
    endings_by(@waiting[first..result], @links.rows, open, bare)
      == model.endings(@links.rows, open, bare)
  }

  window = lookahead.window_for(open)
  var fitting = @links.sift(open, open_before), end = first
  spec sifted = @links
  spec rows = @links.rows
  proof facts_about_rows(@lookahead.placements)
  while fitting != 0 {
    invariant every row in sifted.chosen(open, fitting) {
      is_within(row, open) and columns.left_bare_by(row) == 0
    }

    invariant every bare: Squares {
      endings_by(@waiting[first..end], rows, open, bare)
          + endings_by_rows(sifted.chosen(open, fitting), rows, open, bare)
        == endings_by_rows(rows.filter(row => links.is_candidate(row, open)), rows, open, bare)
    }

    row = @links.first_row(open, fitting)
    spec (stack, before) = (@waiting, end)
    end = @offer(open, row, window, end)
    proof stacking(stack, @waiting, first, before, end, rows, open)
    proof one_less_row(row, sifted.chosen(open, fitting & (fitting - 1)), rows, open)
    fitting &= fitting - 1
  }

  proof pieces_or_a_marker(rows, open)
  if columns.marker_row(open) is some(row) {
    spec (stack, before) = (@waiting, end)
    end = @offer(open, row, window, end)
    proof stacking(stack, @waiting, first, before, end, rows, open)
  }

  end
}

// Puts the move on the stack at `end`, and returns the new end. It's written whether or not it's
// kept, which saves a branch that's hard to predict.
inline fn Search.offer(edit self, open: Columns, row: Row, window: Window, end: Size) -> Size {
  proved require is_within(row, open)
    and is_within(open, @columns())
    and lookahead.starts_in(open, window)
  claim identical(@links, old @links) and identical(@lookahead, old @lookahead)
  claim end <= result <= min(end + 1, stack_size)
    and every at in 0..end { @waiting[at] == (old @waiting)[at] }
  claim result == end or @waiting[end].fits(open)

  // A move is only dropped if it has no endings, and its stranded squares are bare in all of them.
  claim every bare: Squares {
    model.endings(@links.rows, open ^ row, bare ^ columns.left_bare_by(row))
      == if result == end { 0 } else { @waiting[end].endings(@links.rows, open, bare) }
  }

  prove lookahead.starts_in(open ^ row, window) and is_within(open ^ row, @columns())
  stranded = @lookahead.stranded(open ^ row, window)
  proof no_row_reaches(@lookahead.placements, open ^ row, stranded)
  proof looking_ahead(@links.rows, open, Move { row, stranded })
  @waiting[end] = Move { row, stranded }
  end + Int(columns.markers_suffice(open ^ row, stranded))
}

pub spec fn Search.placements(self) -> [List<Squares>] {
  claim result.size <= max_pieces

  @lookahead.placements
}

// Every node is in its list. `links.come_back` shows that there's only one way for that to be so.
pub spec fn Search.is_at_rest(self) -> Bool { @links.hidden_count == 0 }

pub spec fn Search.has_problem_of(self, other: Search) -> Bool {
  @placements() == other.placements()
    and @links.rows == other.links.rows
    and @links.bundles == other.links.bundles
}

spec fn Search.columns(self) -> Columns { columns.of_pieces(@placements().size) }

pub spec fn Search.can_start_at(self, position: Position) -> Bool {
  is_within(position.open, @columns()) and position.painting.bare() & position.open == 0
}

// How many of the solutions below here the plain search finds with just these squares bare.
pub spec fn Position.endings(self, rows: [Row], bare: Squares) -> Int {
  model.endings(rows, @open, bare ^ @painting.bare())
}

pub spec fn endings_of(prefixes: [Position], rows: [Row], bare: Squares) -> Int {
  prefixes.sum(prefix => prefix.endings(rows, bare))
}
