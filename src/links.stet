// Knuth's dancing links, for finding every way to choose rows so that each column is covered once.
//
// Each column is a circular list of rows. A search unlinks the rows that clash with its choices on
// its way down, and links them back in on its way up. Two things make that cheaper than in Knuth's
// paper:
// - The search always covers the lowest open column next, so a row can only ever be chosen for its
//   own lowest column. It has one node, in that list, and a mask for the rest of its columns.
// - A row is unlinked when the search next reads its list, and not as soon as it clashes. Most
//   branches die before they've read more than a few lists.

// A set of columns, with one bit for each.
pub type Columns = u64

// A row is given as the columns that it covers.
pub type Row = Columns

// Node c is the head of column c, and each row has a node after those. Eight pieces have at most
// about 1,700 placements.
const column_count = 64
const node_capacity = 2048
pub const max_rows = node_capacity - column_count

type Node = u16 where it < node_capacity

pub type Links {
  rows: [Row; node_capacity],
  up: [Node; node_capacity],
  down: [Node; node_capacity],
  hidden: [Node; node_capacity],  // the nodes that are unlinked, in the order that they went
  pub readonly hidden_count: Size = 0,
}

pub fn Links.new(rows: [Row]) -> Links {
  require rows.size <= max_rows, every row in rows { row != 0 }

  var links = Links {
    rows: [0; node_capacity],
    up: [0; node_capacity],
    down: [0; node_capacity],
    hidden: [0; node_capacity],
  }

  for head in 0..column_count { links.join(Node(head), Node(head)) }
  for index, row in rows {
    node = Node(column_count + index)
    head = Node(row.trailing_zeros())
    links.rows[node] = row
    links.join(links.up[head], node)
    links.join(node, head)
  }

  links
}

// Walks the list of the lowest open column, and tells `offer` of each row and whether it fits.
//
// `open_before` is what was open before the latest choice. Rows that didn't fit even then are
// unlinked, so the alternatives to that choice don't meet them. They're to be restored when the
// search has tried the last of those.
pub inline fn Links.sift(edit self, open: Columns, open_before: Columns, offer: fn(Row, Bool)) {
  require open != 0

  // Whether a row clashes can't be predicted, so every row takes the same steps. It's joined to the
  // last one that was kept, and if it isn't kept itself, the next row takes its place there.
  head = Node(open.trailing_zeros())
  var kept = head, at = @down[head], hidden_count = @hidden_count
  while at != head {
    (row, next) = (@rows[at], @down[at])
    offer(row, row & ~open == 0)

    clashes = row & ~open_before != 0
    @join(kept, at)
    @hidden[hidden_count] = at
    hidden_count += Int(clashes)
    kept = if clashes { kept } else { at }
    at = next
  }

  @join(kept, head)
  @hidden_count = hidden_count
}

// Links rows back in until only `mark` of them are hidden. A node remembers its neighbors from when
// it was unlinked, so they have to go back in the opposite order.
pub inline fn Links.restore(edit self, mark: Size) {
  for node in reverse @hidden[mark..@hidden_count] {
    (above, below) = (@up[node], @down[node])
    @down[above] = node
    @up[below] = node
  }

  @hidden_count = mark
}

inline fn Links.join(edit self, above: Node, below: Node) {
  @down[above] = below
  @up[below] = above
}
