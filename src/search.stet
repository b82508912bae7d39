// The search, which fills the board from its lowest bit up with the rows that the links offer.
import ./links { Columns, Links, Row }
import ./painting { Painting }

// A point in the search: the columns that no chosen row covers, and what's on the board so far.
pub data Position { open: Columns, painting: Painting }

// What a search is to do after it has reported a solution.
pub type Next = go_on | stop

// All that one thread needs. The rows that are waiting to be tried, at every depth, are on one
// stack. No list is read twice on the way down, so that has room for them.
pub type Search { links: Links, waiting: [Row; links.max_rows] }

pub fn Position.start(open: Columns) -> Position { Position { open, painting: Painting.blank() } }

pub inline fn Position.after(self, row: Row) -> Position {
  Position { open: @open ^ row, painting: @painting.with_row(row) }
}

// The search gets its own copy of the links.
pub fn Search.new(original: Links) -> Search {
  Search { links: original, waiting: [0; links.max_rows] }
}

// Calls `visit` with each solution below the prefix, until it says to stop. The links end up as
// they began.
pub fn Search.each_solution(edit self, prefix: Position, visit: fn(Painting) -> Next) {
  claim never allocates

  _ = if prefix.open == 0 { visit(prefix.painting) } else { @explore(prefix, ~u64(0), 0, visit) }
}

// Cuts the search at the first depth that gives as many prefixes as are wanted, or at the bottom if
// none does. Each solution lies below exactly one of them.
pub fn prefixes(original: Links, start: Position, wanted: Int) -> List<Position> {
  var own = Search.new(original), found: List<Position> = [start]
  while found.size < wanted and found.any(prefix => prefix.open != 0) {
    var deeper = List<Position>()
    for prefix in found {
      if prefix.open == 0 {
        deeper.push(prefix)
        continue
      }

      end = own.list_moves(prefix.open, ~u64(0), 0)
      for row in own.waiting[..end] { deeper.push(prefix.after(row)) }
    }

    found = deeper
  }

  found
}

// The stack is free from `first` on.
simd fn Search.explore(
  edit self,
  here: Position,
  open_before: Columns,
  first: Size,
  visit: fn(Painting) -> Next,
) -> Next {
  end = @list_moves(here.open, open_before, first)
  mark = @links.hidden_count
  var next = Next.go_on
  for at in first..end {
    there = here.after(@waiting[at])
    next = if there.open == 0 {
      visit(there.painting)
    } else {
      @explore(there, here.open, end, visit)
    }

    if next is :stop { break }
  }

  @links.restore(mark)
  next
}

// Stacks up the rows that could cover the lowest open column, and returns where they end.
inline fn Search.list_moves(edit self, open: Columns, open_before: Columns, first: Size) -> Size {
  var end = first
  @links.sift(open, open_before, (row, fits) => {
    @waiting[end] = row
    end += Int(fits)
  })

  end
}
