// Knuth's dancing links, which find every way to choose rows so that each column is covered once.
//
// Each column is a circular list of the rows that could still cover it. The search takes nodes out
// of those lists on its way down, and puts them back on its way up. Knuth's links from side to side
// never change, so here there are none: a row's nodes are simply next to each other.

pub const max_columns = 63
pub const max_row_width = 8

// A table with a node for every u16 needs no bounds checks. Node c is the head of column c, and
// each row has `max_row_width` nodes after those.
const node_capacity = 1 << 16
const head_count = max_columns + 1
pub const max_rows = (node_capacity - head_count) / max_row_width

// Short rows are padded with nodes in this column, which link only to themselves. Every row then
// takes the same steps to hide, with no branch to mispredict.
const padding = max_columns

// A u16 would hold a column, but the search is much faster when a node takes eight bytes.
type Column = u32 where it < head_count
type Node { up: u16, down: u16, column: Column }

// A set of columns, with one bit for each.
pub type Columns = u64

// A row is given as the columns that it covers.
pub type Row = Columns

// The rows that were chosen on the way down to some point of the search.
pub type Prefix = List<Row>

// What a search is to do after it has reported something.
pub type Next = go_on | stop

pub type Links {
  nodes: List<Node>,
  rows: List<Row>,
  sizes: [Int; head_count],    // how many nodes each column has left
  open: Columns,               // the columns that no chosen row covers
  chosen: [Row; max_columns],  // the first `depth` are in use
  depth: Size = 0,
} where nodes.size == node_capacity

pub fn Links.new(column_count: Size, rows: [Row]) -> Links {
  require column_count <= max_columns, rows.size <= max_rows
  require every row in rows {
    1 <= row.count_ones() <= max_row_width and row >> column_count == 0
  }

  var links = Links {
    nodes: List.filled_by(node_capacity, at => Node {
      up: u16(at),
      down: u16(at),
      column: padding,
    }),
    rows: copy rows,
    sizes: [0; head_count],
    open: (u64(1) << column_count) - 1,
    chosen: [0; max_columns],
  }

  for index, row in rows {
    var at = head_count + index * max_row_width
    each_column(row, column => {
      links.append(column, u16(at))
      at += 1
    })

    links.sizes[padding] += max_row_width - row.count_ones()
  }

  links
}

// Calls `visit` with the rows of each solution that includes the prefix's rows, until it says to
// stop. The links end up as they began.
pub fn Links.each_solution(edit self, prefix: [Row], visit: fn([Row]) -> Next) {
  claim never allocates

  for row in prefix { @choose(row, row) }
  _ = @explore(max_columns, visit)
  for row in reverse prefix { @unchoose(row) }
}

// Cuts the search at the first depth that gives as many prefixes as are wanted, or at the bottom if
// none does. Each solution lies below exactly one of them.
pub fn Links.prefixes(self, wanted: Int) -> List<Prefix> {
  var own = copy self, found = List<Prefix>()
  for depth in 0..=max_columns {
    found.clear()
    _ = own.explore(depth, rows => {
      found.push(copy rows)
      :go_on
    })

    is_bottom = found.all(prefix => prefix.size < depth)
    if found.size >= wanted or is_bottom { break }
  }

  found
}

// Reports the chosen rows whenever they're a solution or there are `cut_depth` of them.
fn Links.explore(edit self, cut_depth: Int, visit: fn([Row]) -> Next) -> Next {
  if @open == 0 or @depth == cut_depth { return visit(@chosen[..@depth]) }
  column = @scarcest_column()
  if @sizes[column] == 0 { return :go_on }

  // All of these rows have the column, so it's covered once for all of them.
  @cover(column)
  var next = Next.go_on, at = @nodes[column].down
  while at != column and next is :go_on {
    row = @rows[(at - head_count) / max_row_width]
    others = row & ~only(column)
    @choose(row, others)
    next = @explore(cut_depth, visit)
    @unchoose(others)
    at = @nodes[at].down
  }

  @uncover(column)
  next
}

// Returns the open column that has the fewest rows, and the lowest of those that tie.
inline fn Links.scarcest_column(self) -> Column {
  // With the size above the column in one number, the loop needs no branch to compare them.
  var best = Int.max_value()
  each_column(@open, column => { best = min(best, @sizes[column] * head_count + column) })
  Column(best % head_count)
}

// Adds a row to the solution, and covers those of its columns that are still open.
inline fn Links.choose(edit self, row: Row, columns: Columns) {
  require columns & ~@open == 0

  @chosen[@depth] = row
  @depth += 1
  each_column(columns, column => @cover(column))
}

// A node remembers its neighbors from when it was taken out, so the columns have to be uncovered in
// the opposite order.
inline fn Links.unchoose(edit self, columns: Columns) {
  var left = columns
  while left != 0 {
    column = Column(left.bit_width() - 1)
    @uncover(column)
    left ^= only(column)
  }

  @depth -= 1
}

// Closes the column, and takes each of its rows out of the other columns.
fn Links.cover(edit self, column: Column) {
  @open &= ~only(column)
  var at = @nodes[column].down
  while at != column {
    for step in 1..max_row_width {
      node = @nodes[beside(at, step)]
      @nodes[node.up].down = node.down
      @nodes[node.down].up = node.up
      @sizes[node.column] -= 1
    }

    at = @nodes[at].down
  }
}

fn Links.uncover(edit self, column: Column) {
  var at = @nodes[column].up
  while at != column {
    for step in 1..max_row_width {
      other = beside(at, step)
      node = @nodes[other]
      @nodes[node.up].down = other
      @nodes[node.down].up = other
      @sizes[node.column] += 1
    }

    at = @nodes[at].up
  }

  @open |= only(column)
}

fn Links.append(edit self, column: Column, at: u16) {
  last = @nodes[column].up
  @nodes[at] = Node { up: last, down: u16(column), column }
  @nodes[last].down = at
  @nodes[column].up = at
  @sizes[column] += 1
}

// Returns another node of the same row. A row's nodes start at a multiple of its width, so flipping
// the low bits by each step from 1 up reaches each of the others once.
inline fn beside(at: u16, step: Int) -> u16 { at ^ u16(step) }

inline fn only(column: Column) -> Columns { u64(1) << Int(column) }

inline fn each_column(columns: Columns, visit: fn(Column)) {
  var left = columns
  while left != 0 {
    visit(Column(left.trailing_zeros()))
    left &= left - 1
  }
}
