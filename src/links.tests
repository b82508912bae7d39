// With so few columns, generated rows often clash and often fit together.
const small_column_count = 7
type SmallRow = u64 where 1 <= it < 1 << small_column_count
type SmallRows = List<SmallRow> where it.size <= 24

// Every column also gets a row of its own, unless it's in `bare`, so most problems have solutions.
fn small_problem(rows: SmallRows, bare: u8) -> List<Row> {
  var all = List<Row>()
  for row in rows { all.push(row) }
  for column in 0..small_column_count {
    if column != bare { all.push(u64(1) << column) }
  }

  all
}

// The plain version. Each row is either in the solution or not.
fn plain_solutions(open: Columns, rows: [Row]) -> List<List<Row>> {
  if open == 0 { return [[]] }
  row = rows.first() else return []
  var found = plain_solutions(open, rows[1..])
  if row & open == row {
    for rest in plain_solutions(open ^ row, rows[1..]) { found.push((rest + [row]).sorted()) }
  }

  found.sorted()
}

fn Links.solutions(edit self, prefix: [Row]) -> List<List<Row>> {
  var found = List<List<Row>>()
  @each_solution(prefix, rows => {
    found.push(rows.sorted())
    :go_on
  })

  found.sorted()
}

fn Links.is_like(self, other: Links) -> Bool {
  used = head_count + @rows.size * max_row_width
  @nodes[..used] == other.nodes[..used]
    and (@sizes, @open, @depth) == (other.sizes, other.open, other.depth)
}

test "the example from Knuth's paper has one solution" {
  rows: List<Row> = [0b0010110, 0b1001001, 0b0110010, 0b1001000, 0b0100001, 0b0001101]
  var links = Links.new(7, rows)
  expect links.solutions([]) == [[0b0010110, 0b0100001, 0b1001000]]
}

test "it finds each of the plain version's solutions once" (extra: SmallRows, bare: u8) {
  rows = small_problem(extra, bare)
  var links = Links.new(small_column_count, rows)
  expect links.solutions([]) == plain_solutions(0b111_1111, rows)
}

test "a search that's stopped reports no more, and restores the links" (
  extra: SmallRows,
  wanted: u8,
) {
  rows = small_problem(extra, 255)
  fresh = Links.new(small_column_count, rows)
  var links = copy fresh, seen = 0
  links.each_solution([1], _ => {
    seen += 1
    if seen > wanted { :stop } else { :go_on }
  })

  expect seen == min(Int(wanted) + 1, plain_solutions(0b111_1110, rows).size)
  expect links.is_like(fresh)
}

test "no columns have one solution, and a column with no rows has none" {
  var nothing = Links.new(0, []), impossible = Links.new(2, [1])
  expect nothing.solutions([]) == [[]] and impossible.solutions([]).is_empty()
}

test "the most columns, the deepest solution and the widest rows" {
  var rows = List.filled_by(max_columns, column => u64(1) << column)
  rows.extend([0xff, 0xff << (max_columns - 8)])
  var links = Links.new(max_columns, rows)
  expect links.solutions([]).map(solution => solution.size).sorted() == [49, 56, 56, 63]
}

test "the most rows" {
  var links = Links.new(1, List.filled(max_rows, u64(1)))
  expect links.solutions([]).size == max_rows
}

// These solutions have from one row to seven, so some end above the cut.
test "each solution lies below exactly one prefix" (extra: SmallRows, bare: u8, wanted: u8) {
  rows = small_problem(extra, bare)
  var links = Links.new(small_column_count, rows)
  prefixes = links.prefixes(wanted)
  var found = List<List<Row>>()
  for prefix in prefixes { found.append(links.solutions(prefix)) }
  expect found.sorted() == plain_solutions(0b111_1111, rows)
  expect prefixes.size >= min(Int(wanted), found.size)
}

test "the cut is no deeper than it has to be" {
  // Each of three columns has two rows to choose from.
  links = Links.new(3, [1, 1, 2, 2, 4, 4])
  expect [1, 2, 3, 4, 5, 1000].map(wanted => links.prefixes(wanted).size) == [1, 2, 4, 4, 8, 8]
}
