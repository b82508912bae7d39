import ./plain

// With so few columns, generated rows often clash and often fit together.
const small_column_count = 7
type SmallRow = u64 where 1 <= it < 1 << small_column_count
type SmallRows = List<SmallRow> where it.size <= 24

// Every column also gets a row of its own, unless it's in `bare`, so most problems have solutions.
fn small_problem(rows: SmallRows, bare: u8) -> List<Row> {
  var all = List<Row>()
  for row in rows { all.push(row) }
  for column in 0..small_column_count {
    if column != bare { all.push(u64(1) << column) }
  }

  all
}

// Searches as search.stet does, but with nothing that's particular to the puzzle.
fn Links.solutions(edit self, open: Columns, open_before: Columns = ~u64(0)) -> List<List<Row>> {
  if open == 0 { return [[]] }
  var fitting = List<Row>(), found = List<List<Row>>()
  @sift(open, open_before, (row, fits) => {
    if fits { fitting.push(row) }
  })

  mark = @hidden_count
  for row in fitting {
    for rest in @solutions(open ^ row, open) { found.push((rest + [row]).sorted()) }
  }

  @restore(mark)
  found.sorted()
}

fn Links.rows_in(edit self, column: Int) -> List<Row> {
  var rows = List<Row>()
  @sift(u64(1) << column, ~u64(0), (row, _) => rows.push(row))
  rows
}

fn Links.is_like(self, other: Links) -> Bool {
  (@up, @down, @hidden_count) == (other.up, other.down, other.hidden_count)
}

test "the example from Knuth's paper has one solution" {
  var links = Links.new([0b0010110, 0b1001001, 0b0110010, 0b1001000, 0b0100001, 0b0001101])
  expect links.solutions(0b111_1111) == [[0b0010110, 0b0100001, 0b1001000]]
}

test "it finds each of the plain version's solutions once" (extra: SmallRows, bare: u8) {
  rows = small_problem(extra, bare)
  var links = Links.new(rows)
  expect links.solutions(0b111_1111) == plain.exact_covers(0b111_1111, rows)
  expect links.is_like(Links.new(rows))
}

test "rows that clash are out of their list until they're restored" {
  rows: List<Row> = [0b0011, 0b0101, 0b0111, 0b0001, 0b1001]
  var links = Links.new(rows)
  links.sift(0b0001, 0b1101, (_, _) => {})
  expect links.rows_in(0) == [0b0101, 0b0001, 0b1001]

  mark = links.hidden_count
  links.sift(0b0001, 0b0001, (_, _) => {})
  expect links.rows_in(0) == [0b0001]

  links.restore(mark)
  expect links.rows_in(0) == [0b0101, 0b0001, 0b1001]
  links.restore(0)
  expect links.rows_in(0) == rows
}

test "no columns have one solution, and a column with no rows has none" {
  var nothing = Links.new([]), impossible = Links.new([1])
  expect nothing.solutions(0) == [[]] and impossible.solutions(0b11).is_empty()
}

test "the most columns, the deepest solution and wide rows" {
  var rows = List.filled_by(column_count, column => u64(1) << column)
  rows.extend([0xff, 0xff << (column_count - 8)])
  var links = Links.new(rows)
  expect links.solutions(~u64(0)).map(solution => solution.size).sorted() == [50, 57, 57, 64]
}

test "the most rows, which can all be hidden at once" {
  var links = Links.new(List.filled(max_rows, u64(0b11)))
  expect links.solutions(0b01, 0b01).is_empty() and links.hidden_count == max_rows
  links.restore(0)
  expect links.solutions(0b11).size == max_rows
}
