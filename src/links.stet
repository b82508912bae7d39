// Knuth's dancing links, for finding every way to choose rows so that each column is covered once.
//
// Each column is a circular list of rows. A search unlinks the rows that clash with its choices on
// its way down, and links them back in on its way up. Three things make that cheaper than in
// Knuth's paper:
// - The search always covers the lowest open column next, so a row can only ever be chosen for its
//   own lowest column. It's in just that list, with a mask for the rest of its columns.
// - A node holds a *bundle* of up to eight rows, such as all of one piece's, which are tested at
//   once. It's unlinked when all of them clash.
// - A node is unlinked when the search next reads its list, and not as soon as it clashes. Most
//   branches die before they've read more than a few lists.
part proofs/links

// A set of columns, with one bit for each.
pub type Columns = u64

// A row is given as the columns that it covers.
pub type Row = Columns

// Some of a column's rows, with bit 8 * b + k for row k of its bundle b.
pub type Choices = u64

pub const column_count = 64
pub const bundle_size = 8
pub const bundles_per_column = 8

// This fills a bundle's spare places. It never fits, because a problem has to leave a column
// unused.
const no_row: Row = ~u64(0)

// Node 8 * c + b is bundle b of column c, and the columns' heads come after those.
const first_head = column_count * bundles_per_column
const node_count = first_head + column_count

type Node = u16 where it < node_count

// For each node, the one that's next to it in its list.
type Neighbors = [Node; node_count]

type Bundle = [Row; bundle_size]
type Bundles = [Bundle; first_head]

pub type Links {
  bundles: Bundles,
  up: Neighbors,
  down: Neighbors,
  hidden: [Node; node_count],  // the nodes that are unlinked, in the order that they went
  pub readonly hidden_count: Size = 0,
  ranks: ProofOnly<Ranks>,
}
  // Each list has just the bundles that aren't hidden, in order, whichever way it's read. A hidden
  // node still points at the neighbors that it had when it went.
  claim is_chained(@ranks, @up, @down)
  claim is_stacked(@ranks, @hidden, @hidden_count)

// A group's rows that have the same lowest column make a bundle, so there can be eight of those.
pub fn Links.new(groups: [List<Row>]) -> Links {
  require groups.size <= bundles_per_column
  claim result.hidden_count == 0

  var bundles = [[no_row; bundle_size]; first_head]
  var up: Neighbors = [0; node_count], down: Neighbors = [0; node_count]
  spec var ranks: Ranks = [unused; first_head]
  for head in first_head..node_count {
    invariant every node in first_head..head { up[node] == node and down[node] == node }

    join(edit up, edit down, Node(head), Node(head))
  }

  for group, rows in groups {
    invariant is_chained(ranks, up, down)
    invariant every node in 0..first_head {
      ranks[node] == unused or (ranks[node] == listed and node % 8 < group)
    }

    var sizes = [0; column_count]
    for row in rows {
      invariant is_chained(ranks, up, down)
      invariant every node in 0..first_head {
        ranks[node] == unused or (ranks[node] == listed and node % 8 <= group)
      }

      invariant every c in 0..column_count {
        sizes[c] >= 0 and (sizes[c] == 0) == (ranks[8 * c + group] == unused)
      }

      column = row.trailing_zeros()
      (node, head) = (Node(column * bundles_per_column + group), Node(first_head + column))
      if sizes[column] == 0 {
        proof appending_keeps_the_chain(ranks, up, down, node)
        spec ranks = ranked(ranks, node, listed)
        join(edit up, edit down, up[head], node)
        join(edit up, edit down, node, head)
      }

      bundles[node][sizes[column]] = row
      sizes[column] += 1
    }
  }

  Links { bundles, up, down, hidden: [0; node_count], ranks: proof_only(ranks) }
}

// Walks the list of the lowest open column, and returns the rows that fit.
//
// `open_before` is what was open before the latest choice. Bundles that didn't fit even then are
// unlinked, so the alternatives to that choice don't meet them. They're to be restored when the
// search has tried the last of those.
pub inline fn Links.sift(edit self, open: Columns, open_before: Columns) -> Choices {
  require open != 0, open != no_row

  // Whether a bundle clashes can't be predicted, so each takes the same steps. It's joined to the
  // last one that was kept, and if it isn't kept itself, the next one takes its place there.
  head = Node(first_head + open.trailing_zeros())
  var kept = head, at = @down[head], hidden_count = @hidden_count, fitting: Choices = 0
  spec var ranks: Ranks = @ranks
  while at < first_head {
    invariant is_listed(ranks, kept) and is_listed(ranks, at)
    invariant column_of(kept) == column_of(head) and column_of(at) == column_of(head)
    invariant is_chained(ranks, @up.with_item_at(at, kept), @down.with_item_at(kept, at))
    invariant is_stacked(ranks, @hidden, hidden_count)

    (bundle, next) = (@bundles[at], @down[at])
    fitting |= u64(rows_within(bundle, open)) << ((Int(at) * bundle_size) % 64)

    clashes = rows_within(bundle, open_before) == 0
    join(edit @up, edit @down, kept, at)
    @hidden[hidden_count] = at
    proof if clashes {
      unlinking_keeps_the_chain(ranks, @up, @down, at, hidden_count)
    }

    spec ranks = ranked(ranks, at, if clashes { hidden_count } else { listed })
    hidden_count += Int(clashes)
    kept = if clashes { kept } else { at }
    at = next
  }

  join(edit @up, edit @down, kept, head)
  @hidden_count = hidden_count
  @ranks = proof_only(ranks)
  fitting
}

// Returns the first of the rows that `sift` found with these columns open.
pub inline fn Links.first_row(self, open: Columns, choices: Choices) -> Row {
  require open != 0, choices != 0

  place = open.trailing_zeros() * bundles_per_column * bundle_size + choices.trailing_zeros()
  @bundles[place / bundle_size][place % bundle_size]
}

// Links nodes back in until only `mark` of them are hidden. A node remembers its neighbors from
// when it was unlinked, so they have to go back in the opposite order.
pub inline fn Links.restore(edit self, mark: Size) {
  claim @hidden_count == mark

  spec var ranks: Ranks = @ranks
  for done, node in reverse @hidden[mark..@hidden_count] {
    invariant is_chained(ranks, @up, @down) and is_stacked(ranks, @hidden, mark + done)

    proof relinking_keeps_the_chain(ranks, @up, @down, node)
    spec ranks = ranked(ranks, node, listed)
    (above, below) = (@up[node], @down[node])
    @down[above] = node
    @up[below] = node
  }

  @hidden_count = mark
  @ranks = proof_only(ranks)
}

inline fn join(edit up: Neighbors, edit down: Neighbors, above: Node, below: Node) {
  down[above] = below
  up[below] = above
}

inline fn rows_within(bundle: [Row; bundle_size], open: Columns) -> u8 {
  var found: u8 = 0
  for k in 0..bundle_size {
    found |= if bundle[k] & ~open == 0 { u8(1) << k } else { 0 }
  }

  found
}

pub spec fn is_within(part: Columns, whole: Columns) -> Bool { part & ~whole == 0 }

pub spec fn lowest(columns: Columns) -> Columns { columns & (0 -% columns) }
