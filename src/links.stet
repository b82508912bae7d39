// Knuth's dancing links, for finding every way to choose rows so that each column is covered once.
//
// Each column is a circular list of rows. A search unlinks the rows that clash with its choices on
// its way down, and links them back in on its way up. Three things make that cheaper than in
// Knuth's paper:
// - The search always covers the lowest open column next, so a row can only ever be chosen for its
//   own lowest column. It's in just that list, with a mask for the rest of its columns.
// - A node holds a *bundle* of up to eight rows, such as all of one piece's, which are tested at
//   once. It's unlinked when all of them clash.
// - A node is unlinked when the search next reads its list, and not as soon as it clashes. Most
//   branches die before they've read more than a few lists.
part proofs/links, proofs/bundles

// A set of columns, with one bit for each.
pub type Columns = u64

// A row is given as the columns that it covers.
pub type Row = Columns

// Some of a column's rows, with bit 8 * b + k for row k of its bundle b.
pub type Choices = u64

pub const column_count = 64
pub const bundle_size = 8
pub const bundles_per_column = 8

// This fills a bundle's spare places. It never fits, because a problem has to leave a column
// unused.
const no_row: Row = ~u64(0)

// Node 8 * c + b is bundle b of column c, and the columns' heads come after those.
const first_head = column_count * bundles_per_column
const node_count = first_head + column_count

type Node = u16 where it < node_count

// For each node, the one that's next to it in its list.
type Neighbors = [Node; node_count]

type Bundle = [Row; bundle_size]
type Bundles = [Bundle; first_head]

pub type Links {
  pub readonly bundles: Bundles,
  up: Neighbors,
  down: Neighbors,
  hidden: [Node; node_count],  // the nodes that are unlinked, in the order that they went
  pub readonly hidden_count: Size = 0,
  ranks: ProofOnly<Ranks>,
  pub readonly rows: ProofOnly<List<Row>>,         // all that it was made from
  pub readonly reasons: ProofOnly<List<Columns>>,  // for each hidden node, what it didn't fit in
}
  // Each list has just the bundles that aren't hidden, in order, whichever way it's read. A hidden
  // node still points at the neighbors that it had when it went.
  claim is_chained(@ranks, @up, @down)
  claim is_stacked(@ranks, @hidden, @hidden_count)
  // The bundles have each row once, and a row is only out of its list for a reason.
  claim has_just(@bundles, @rows) and uses_just_the_filled(@ranks, @bundles)
  claim @reasons.size == @hidden_count and are_reasons(@reasons, @bundles, @hidden)

// A group's rows that have the same lowest column make a bundle, so there can be eight of those.
pub fn Links.new(groups: [List<Row>]) -> Links {
  require groups.size <= bundles_per_column
  require every rows in groups { not rows.has(no_row) }
  claim result.rows == groups.flat_map(rows => rows) and result.hidden_count == 0

  var bundles = [[no_row; bundle_size]; first_head]
  var up: Neighbors = [0; node_count], down: Neighbors = [0; node_count]
  spec var ranks: Ranks = [unused; first_head]
  for head in first_head..node_count {
    invariant every node in first_head..head { up[node] == node and down[node] == node }

    join(edit up, edit down, Node(head), Node(head))
  }

  for group, rows in groups {
    invariant uses_just_the_filled(ranks, bundles)
    invariant is_chained(ranks, up, down)
    invariant every node in 0..first_head {
      ranks[node] == unused or (ranks[node] == listed and node % 8 < group)
    }

    var sizes = [0; column_count]
    for done, row in rows {
      invariant uses_just_the_filled(ranks, bundles)
      invariant every node in 0..first_head {
        is_bundle_of(
          bundles[node],
          node / 8,
          if node % 8 < group {
            groups[node % 8]
          } else if node % 8 == group {
            rows[..done]
          } else {
            []
          },
        )
      }

      invariant every c in 0..column_count { sizes[c] == in_column(rows[..done], c).size }
      invariant every c in 0..column_count {
        sizes[c] >= 0 and (sizes[c] == 0) == (ranks[8 * c + group] == unused)
      }

      column = row.trailing_zeros()
      (node, head) = (Node(column * bundles_per_column + group), Node(first_head + column))
      if sizes[column] == 0 {
        proof appending_keeps_the_chain(ranks, up, down, node)
        spec ranks = ranked(ranks, node, listed)
        join(edit up, edit down, up[head], node)
        join(edit up, edit down, node, head)
      }

      bundles[node][sizes[column]] = row
      sizes[column] += 1
    }
  }

  proof bundles_have_just_the_rows(bundles, groups)
  Links {
    bundles,
    up,
    down,
    hidden: [0; node_count],
    ranks: proof_only(ranks),
    rows: proof_only(groups.flat_map(rows => rows)),
    reasons: proof_only([]),
  }
}

// Walks the list of the lowest open column, and returns the rows that fit.
//
// `open_before` is what was open before the latest choice. Bundles that didn't fit even then are
// unlinked, so the alternatives to that choice don't meet them. They're to be restored when the
// search has tried the last of those.
pub inline fn Links.sift(edit self, open: Columns, open_before: Columns) -> Choices {
  require open != 0, open != no_row
  proved require @hides_nothing_from(open)
  claim @chosen(open, result) == @rows.filter(row => is_candidate(row, open))
  claim @rows == old @rows and @bundles == old @bundles and (old @reasons).is_prefix_of(@reasons)
  claim every i in old @hidden_count..@hidden_count { @reasons[i] == open_before }

  // Whether a bundle clashes can't be predicted, so each takes the same steps. It's joined to the
  // last one that was kept, and if it isn't kept itself, the next one takes its place there.
  head = Node(first_head + open.trailing_zeros())
  var kept = head, at = @down[head], hidden_count = @hidden_count, fitting: Choices = 0
  spec var ranks: Ranks = @ranks
  spec var reasons: List<Columns> = @reasons
  prove every node in 0..first_head { is_listed(ranks, node) or clashes_with(@bundles[node], open) }

  while at < first_head {
    invariant uses_just_the_filled(ranks, @bundles)
    invariant reasons.size == hidden_count and are_reasons(reasons, @bundles, @hidden)
    invariant every node in just_above(at)..first_head { ranks[node] == @ranks[node] }
    invariant marks_what_fits(fitting, @bundles, open, just_above(at))
    invariant is_listed(ranks, kept) and is_listed(ranks, at)
    invariant column_of(kept) == column_of(head) and column_of(at) == column_of(head)
    invariant is_chained(ranks, @up.with_item_at(at, kept), @down.with_item_at(kept, at))
    invariant is_stacked(ranks, @hidden, hidden_count)

    (bundle, next) = (@bundles[at], @down[at])
    proof marking_a_bundle(fitting, @bundles, open, at, rows_within(bundle, open), just_above(next))
    fitting |= u64(rows_within(bundle, open)) << ((Int(at) * bundle_size) % 64)

    clashes = rows_within(bundle, open_before) == 0
    join(edit @up, edit @down, kept, at)
    @hidden[hidden_count] = at
    proof if clashes {
      unlinking_keeps_the_chain(ranks, @up, @down, at, hidden_count)
    }

    spec ranks = ranked(ranks, at, if clashes { hidden_count } else { listed })
    spec reasons = if clashes { reasons + [open_before] } else { reasons }
    hidden_count += Int(clashes)
    kept = if clashes { kept } else { at }
    at = next
  }

  join(edit @up, edit @down, kept, head)
  @hidden_count = hidden_count
  (@ranks, @reasons) = (proof_only(ranks), proof_only(reasons))
  proof marks_pick_what_fits(@bundles, open, fitting, 0)
  fitting
}

// Returns the first of the rows that `sift` found with these columns open.
pub inline fn Links.first_row(self, open: Columns, choices: Choices) -> Row {
  require open != 0, choices != 0
  claim @chosen(open, choices) == [result] + @chosen(open, choices & (choices - 1))

  place = open.trailing_zeros() * bundles_per_column * bundle_size + choices.trailing_zeros()
  @bundles[place / bundle_size][place % bundle_size]
}

// Links nodes back in until only `mark` of them are hidden. A node remembers its neighbors from
// when it was unlinked, so they have to go back in the opposite order.
pub inline fn Links.restore(edit self, mark: Size) {
  claim @rows == old @rows and @bundles == old @bundles and @reasons == (old @reasons)[..mark]

  spec var ranks: Ranks = @ranks
  for done, node in reverse @hidden[mark..@hidden_count] {
    invariant is_chained(ranks, @up, @down) and is_stacked(ranks, @hidden, mark + done)
    invariant uses_just_the_filled(ranks, @bundles)

    proof relinking_keeps_the_chain(ranks, @up, @down, node)
    spec ranks = ranked(ranks, node, listed)
    (above, below) = (@up[node], @down[node])
    @down[above] = node
    @up[below] = node
  }

  @hidden_count = mark
  (@ranks, @reasons) = (proof_only(ranks), proof_only(@reasons[..mark]))
}

inline fn join(edit up: Neighbors, edit down: Neighbors, above: Node, below: Node) {
  down[above] = below
  up[below] = above
}

inline fn rows_within(bundle: Bundle, open: Columns) -> u8 {
  claim every k in 0..bundle_size { has_bit(result, k) == is_within(bundle[k], open) }
  claim (result == 0) == clashes_with(bundle, open)

  var found: u8 = 0
  for k in 0..bundle_size {
    found |= if bundle[k] & ~open == 0 { u8(1) << k } else { 0 }
  }

  found
}

pub spec fn is_within(part: Columns, whole: Columns) -> Bool { part & ~whole == 0 }

pub spec fn lowest(columns: Columns) -> Columns { columns & (0 -% columns) }

// The row fits, and covers the lowest open column.
pub spec fn is_candidate(row: Row, open: Columns) -> Bool {
  claim if result { open ^ row < open } by bits

  is_within(row, open) and row & lowest(open) != 0
}

// The rows that these choices stand for.
pub spec fn Links.chosen(self, open: Columns, choices: Choices) -> [Row] {
  require open != 0
  claim if choices == 0 { result.is_empty() }

  picked(places_of(@bundles, open.trailing_zeros()), choices)
}

// Whatever is hidden would clash here too.
pub spec fn Links.hides_nothing_from(self, open: Columns) -> Bool {
  every reason in @reasons { is_within(open, reason) }
}

// The links come back as they were: when nothing is hidden, there's only one way that they can be.
pub proof fn come_back(before: Links, after: Links, node: Node) {
  require before.bundles == after.bundles, before.hidden_count == 0, after.hidden_count == 0
  require node >= first_head or before.bundles[node][0] != no_row
  claim before.up[node] == after.up[node] and before.down[node] == after.down[node]

  // The same nodes are listed in both, and those decide each node's neighbors.
  prove every other in 0..first_head { before.ranks[other] == after.ranks[other] }
}

pub proof fn nothing_clashes_with_everything(all: Links) {
  require all.hides_nothing_from(~u64(0))
  claim all.hidden_count == 0
}
