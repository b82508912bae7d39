// What it means for the lists to be well linked, and why each edit leaves them so.
part of links

// For each bundle's node: its place among the hidden ones, or else `listed` or `unused`. So the
// nodes that were in their lists when node n was hidden are those of at least n's rank.
type Ranks = [Int; first_head]

const unused = -1
const listed = node_count

spec fn rank_of(ranks: Ranks, node: Int) -> Int {
  if 0 <= node < first_head { ranks[node] } else { listed }
}

spec fn is_listed(ranks: Ranks, node: Int) -> Bool { rank_of(ranks, node) == listed }

spec fn column_of(node: Int) -> Int {
  if node < first_head { node / 8 } else { node - first_head }
}

// The bundles' nodes between two others start here, and end there. A head is at both ends.
spec fn just_below(node: Int) -> Int {
  if node < first_head { node + 1 } else { 8 * (node - first_head) }
}

spec fn just_above(node: Int) -> Int {
  if node < first_head { node } else { 8 * (node - first_head) + 8 }
}

// Among the nodes of at least this rank, `below` comes right after `above` in their column.
spec fn are_adjacent(ranks: Ranks, rank: Int, above: Int, below: Int) -> Bool {
  column_of(above) == column_of(below)
    and just_below(above) <= just_above(below)
    and rank_of(ranks, above) >= rank
    and rank_of(ranks, below) >= rank
    and every node in 0..first_head {
      if just_below(above) <= node < just_above(below) { ranks[node] < rank }
    }
}

spec fn is_chained(ranks: Ranks, up: [Node], down: [Node]) -> Bool {
  up.size == node_count
    and down.size == node_count
    and (every node in 0..node_count {
      if rank_of(ranks, node) != unused {
        are_adjacent(ranks, rank_of(ranks, node), node, down[node])
      }
    })
    and (every node in 0..node_count {
      if rank_of(ranks, node) != unused {
        are_adjacent(ranks, rank_of(ranks, node), up[node], node)
      }
    })
}

// The ranks agree with the stack of hidden nodes.
spec fn is_stacked(ranks: Ranks, hidden: [Node; node_count], count: Int) -> Bool {
  0 <= count <= node_count
    and (every i in 0..count { hidden[i] < first_head and ranks[hidden[i]] == i })
    and every node in 0..first_head {
      ranks[node] == unused
        or ranks[node] == listed
        or (0 <= ranks[node] < count and hidden[ranks[node]] == node)
    }
}

spec fn ranked(ranks: Ranks, node: Int, rank: Int) -> Ranks {
  require 0 <= node < first_head, unused <= rank <= listed

  var after = ranks
  after[node] = rank
  after
}

proof fn appending_keeps_the_chain(ranks: Ranks, up: [Node], down: [Node], node: Node) {
  require is_chained(ranks, up, down), node < first_head
  require every other in 0..first_head { ranks[other] == unused or ranks[other] == listed }
  require every other in node..8 * (node / 8) + 8 { ranks[other] == unused }

  spec head = Node(first_head + node / 8)
  claim is_chained(
    ranked(ranks, node, listed),
    up.with_item_at(node, up[head]).with_item_at(head, node),
    down.with_item_at(up[head], node).with_item_at(node, head),
  )
}

proof fn unlinking_keeps_the_chain(ranks: Ranks, up: [Node], down: [Node], node: Node, rank: Int) {
  require is_chained(ranks, up, down), node < first_head, ranks[node] == listed, 0 <= rank < listed
  require every other in 0..first_head { ranks[other] < rank or ranks[other] == listed }
  claim is_chained(
    ranked(ranks, node, rank),
    up.with_item_at(down[node], up[node]),
    down.with_item_at(up[node], down[node]),
  )
}

proof fn relinking_keeps_the_chain(ranks: Ranks, up: [Node], down: [Node], node: Node) {
  require is_chained(ranks, up, down), node < first_head, 0 <= ranks[node] < listed
  require every other in 0..first_head {
    other == node or ranks[other] < ranks[node] or ranks[other] == listed
  }

  claim is_chained(
    ranked(ranks, node, listed),
    up.with_item_at(down[node], node),
    down.with_item_at(up[node], node),
  )
}
