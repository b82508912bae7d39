// Why the bundles hold each row once, and why sifting a list finds just the rows that fit.
part of links

spec fn in_column(rows: [Row], column: Int) -> [Row] {
  rows.filter(row => row.trailing_zeros() == column)
}

spec fn is_bundle_of(bundle: Bundle, column: Int, group: [Row]) -> Bool {
  in_column(group, column).size <= bundle_size
    and every k in 0..bundle_size { bundle[k] == (in_column(group, column).get(k) else no_row) }
}

spec fn clashes_with(bundle: Bundle, open: Columns) -> Bool {
  every k in 0..bundle_size { not is_within(bundle[k], open) }
}

spec fn uses_just_the_filled(ranks: Ranks, bundles: Bundles) -> Bool {
  every node in 0..first_head {
    if ranks[node] == unused {
      every k in 0..bundle_size { bundles[node][k] == no_row }
    } else {
      bundles[node][0] != no_row
    }
  }
}

spec fn are_reasons(reasons: [Columns], bundles: Bundles, hidden: [Node; node_count]) -> Bool {
  every i, reason in reasons {
    i < node_count and hidden[i] < first_head and clashes_with(bundles[hidden[i]], reason)
  }
}

// All of a column's places, as `Choices` numbers them.
spec fn places_of(bundles: Bundles, column: Int) -> [Row] {
  opaque

  require 0 <= column < column_count
  claim result.size == 64
  claim every i in 0..64 { result[i] == bundles[8 * column + i / 8][i % 8] }

  range_list(0, 64).map(i => bundles[8 * column + i / 8][i % 8])
}

spec fn fitting_in(rows: [Row], open: Columns) -> [Row] { rows.filter(row => is_within(row, open)) }

spec fn candidates_in(rows: [Row], open: Columns) -> [Row] {
  rows.filter(row => is_candidate(row, open))
}

spec fn has_just(bundles: Bundles, rows: [Row]) -> Bool {
  every open: Columns {
    if open != 0 and open != no_row {
      fitting_in(places_of(bundles, open.trailing_zeros()), open) == candidates_in(rows, open)
    }
  }
}

spec fn picked(places: [Row], choices: Choices) -> [Row] {
  require places.size == 64
  decreases choices

  if choices == 0 { return [] }
  [places[choices.trailing_zeros()]] + picked(places, choices & (choices - 1))
}

// The choices are the rows that fit, in the bundles before node `end`.
spec fn marks_what_fits(choices: Choices, bundles: Bundles, open: Columns, end: Int) -> Bool {
  require open != 0

  column = open.trailing_zeros()
  every i in 0..64 {
    has_bit(choices, i)
      == (8 * column + i / 8 < end and is_within(bundles[8 * column + i / 8][i % 8], open))
  }
}

proof fn marking_a_bundle(
  choices: Choices,
  bundles: Bundles,
  open: Columns,
  node: Int,
  found: u8,
  next: Int,
) {
  require open != 0, 8 * open.trailing_zeros() <= node < next <= 8 * open.trailing_zeros() + 8
  require marks_what_fits(choices, bundles, open, node)
  require every k in 0..bundle_size { has_bit(found, k) == is_within(bundles[node][k], open) }
  require every skipped in node + 1..next { clashes_with(bundles[skipped], open) }
  claim marks_what_fits(choices | u64(u64(found) << (node * bundle_size % 64)), bundles, open, next)
}

spec fn from_bit(choices: Choices, start: Int) -> Choices {
  if 0 <= start < 64 { choices & (~u64(0) <<% start) } else { 0 }
}

proof fn next_bit(choices: Choices, start: Int) {
  require 0 <= start < 64

  spec rest = from_bit(choices, start)
  claim if has_bit(choices, start) {
    rest != 0
      and rest.trailing_zeros() == start
      and rest & (rest - 1) == from_bit(choices, start + 1)
  } else {
    rest == from_bit(choices, start + 1)
  } by bits
}

proof fn marks_pick_what_fits(bundles: Bundles, open: Columns, choices: Choices, start: Int) {
  require open != 0, 0 <= start <= 64
  require marks_what_fits(choices, bundles, open, 8 * open.trailing_zeros() + 8)
  decreases 64 - start

  spec places = places_of(bundles, open.trailing_zeros())
  claim picked(places, from_bit(choices, start)) == fitting_in(places[start..], open)

  if start < 64 {
    marks_pick_what_fits(bundles, open, choices, start + 1)
    next_bit(choices, start)
    prove has_bit(choices, start) == is_within(places[start], open)
  }
}

spec fn are_bundles_of(bundles: Bundles, groups: [List<Row>]) -> Bool {
  groups.size <= bundles_per_column and every node in 0..first_head {
    is_bundle_of(
      bundles[node],
      node / 8,
      if node % 8 < groups.size { groups[node % 8] } else { [] },
    )
  }
}

proof fn bundles_have_just_the_rows(bundles: Bundles, groups: [List<Row>]) {
  require are_bundles_of(bundles, groups)
  claim has_just(bundles, groups.flat_map(rows => rows)) by {
    prove every open: Columns {
      if open != 0 and open != no_row {
        fitting_in(places_of(bundles, open.trailing_zeros()), open)
          == candidates_in(groups.flat_map(rows => rows), open)
      }
    } by {
      first_bundles_match(bundles, groups, open, 8)
    }
  }
}

proof fn first_bundles_match(bundles: Bundles, groups: [List<Row>], open: Columns, count: Int) {
  require are_bundles_of(bundles, groups), open != 0, open != no_row, 0 <= count <= 8
  decreases count

  spec places = places_of(bundles, open.trailing_zeros())
  claim fitting_in(places[..8 * count], open)
    == candidates_in(groups[..min(count, groups.size)].flat_map(rows => rows), open)

  if count > 0 {
    first_bundles_match(bundles, groups, open, count - 1)
    node = 8 * open.trailing_zeros() + count - 1
    group: [Row] = if count <= groups.size { groups[count - 1] } else { [] }
    prove places[..8 * count] == places[..8 * (count - 1)] + bundles[node]
    bundle_matches(bundles[node], group, open)
  }
}

proof fn bundle_matches(bundle: Bundle, group: [Row], open: Columns) {
  require open != 0, open != no_row, is_bundle_of(bundle, open.trailing_zeros(), group)
  claim fitting_in(bundle, open) == candidates_in(group, open)

  rows = in_column(group, open.trailing_zeros())
  prove every row in bundle[rows.size..] { not is_within(row, open) }
  prove fitting_in(bundle[rows.size..], open).is_empty()
  candidates_are_in_the_column(group, open)
}

proof fn candidates_are_in_the_column(rows: [Row], open: Columns) {
  require open != 0
  claim fitting_in(in_column(rows, open.trailing_zeros()), open) == candidates_in(rows, open)

  if rows.last() is some(row) {
    candidates_are_in_the_column(rows[..rows.size - 1], open)
    prove is_candidate(row, open)
      == (is_within(row, open) and row.trailing_zeros() == open.trailing_zeros()) by bits
  }
}
