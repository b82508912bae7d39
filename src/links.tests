import ./plain

// With so few columns, generated rows often clash and often fit together.
const small_column_count = 7
type SmallRow = u64 where 1 <= it < 1 << small_column_count
type SmallRows = List<SmallRow> where it.size <= 24

// Every column also gets a row of its own, unless it's in `bare`, so most problems have solutions.
fn small_problem(rows: SmallRows, bare: u8) -> List<Row> {
  var all = List<Row>()
  for row in rows { all.push(row) }
  for column in 0..small_column_count {
    if column != bare { all.push(u64(1) << column) }
  }

  all
}

// Deals the rows out to all of the groups in turn.
fn links_of(rows: [Row]) -> Links {
  var groups = List.filled(bundles_per_column, List<Row>())
  for index, row in rows { groups[index % bundles_per_column].push(row) }
  Links.new(groups)
}

fn Links.fitting_rows(edit self, open: Columns, open_before: Columns = ~u64(0)) -> List<Row> {
  var choices = @sift(open, open_before), rows = List<Row>()
  while choices != 0 {
    rows.push(@first_row(open, choices))
    choices &= choices - 1
  }

  rows
}

// Searches as search.stet does, but with nothing that's particular to the puzzle.
fn Links.solutions(edit self, open: Columns, open_before: Columns = ~u64(0)) -> List<List<Row>> {
  if open == 0 { return [[]] }
  fitting = @fitting_rows(open, open_before)
  mark = @hidden_count
  var found = List<List<Row>>()
  for row in fitting {
    for rest in @solutions(open ^ row, open) { found.push((rest + [row]).sorted()) }
  }

  @restore(mark)
  found.sorted()
}

fn Links.is_like(self, other: Links) -> Bool {
  (@up, @down, @hidden_count) == (other.up, other.down, other.hidden_count)
}

test "the example from Knuth's paper has one solution" {
  var links = links_of([0b0010110, 0b1001001, 0b0110010, 0b1001000, 0b0100001, 0b0001101])
  expect links.solutions(0b111_1111) == [[0b0010110, 0b0100001, 0b1001000]]
}

test "it finds each of the plain version's solutions once" (extra: SmallRows, bare: u8) {
  rows = small_problem(extra, bare)
  var links = links_of(rows)
  expect links.solutions(0b111_1111) == plain.exact_covers(0b111_1111, rows)
  expect links.is_like(links_of(rows))
}

test "rows that clash are out of their list until they're restored" {
  rows: List<Row> = [0b0011, 0b0101, 0b0111, 0b0001, 0b1001]
  var links = links_of(rows)
  _ = links.sift(0b0001, 0b1101)
  expect links.fitting_rows(0b1111) == [0b0101, 0b0001, 0b1001]

  mark = links.hidden_count
  _ = links.sift(0b0001, 0b0001)
  expect links.fitting_rows(0b1111) == [0b0001]

  links.restore(mark)
  expect links.fitting_rows(0b1111) == [0b0101, 0b0001, 0b1001]
  links.restore(0)
  expect links.fitting_rows(0b1111) == rows
}

test "a bundle stays in its list while any of its rows fits" {
  var links = Links.new([[0b011, 0b101], [0b111]])
  expect links.fitting_rows(0b101, 0b101) == [0b101]
  expect links.fitting_rows(0b111) == [0b011, 0b101]
}

test "no columns have one solution, and a column with no rows has none" {
  var nothing = links_of([]), impossible = links_of([1])
  expect nothing.solutions(0) == [[]] and impossible.solutions(0b11).is_empty()
}

test "the most columns, the deepest solution and wide rows" {
  var rows = List.filled_by(column_count, column => u64(1) << column)
  rows.extend([0xff, 0xff << (column_count - 8)])
  var links = links_of(rows)
  expect links.solutions(~u64(1 << 30)).map(solution => solution.size).sorted() == [49, 56, 56, 63]
}

test "the most rows in a column, which can all be hidden at once" {
  var links = links_of(List.filled(bundles_per_column * bundle_size, u64(0b11)))
  expect links.solutions(0b01, 0b01).is_empty() and links.hidden_count == bundles_per_column
  links.restore(0)
  expect links.solutions(0b11).size == bundles_per_column * bundle_size
}
