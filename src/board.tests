fn row_text(row: Int) -> Text {
  labels =
    List.filled_by(10, i => square_at(Cell { row, column: i - 1 }).map(s => label(s)) else "-")
  labels.join(" ")
}

test row_text {
  -1 => "- - - - - - - - - -"
  0  => "- Jan Feb Mar Apr May Jun - - -"
  1  => "- Jul Aug Sep Oct Nov Dec - - -"
  2  => "- 1 2 3 4 5 6 7 - -"
  5  => "- 22 23 24 25 26 27 28 - -"
  6  => "- 29 30 31 - - - - - -"
  7  => "- - - - - - - - - -"
}

expect row_sizes == [6, 6, 7, 7, 7, 7, 3]

test "each square is found at its own cell" {
  for square in 0..square_count { expect square_at(cell_of(square)) == square }
}

test "a date exposes its month and its day, and nothing else" {
  for date in calendar.dates() {
    var showing = List<Text>()
    for square in 0..square_count {
      if exposed_on(date) & only(square) != 0 { showing.push(label(square)) }
    }

    expect showing == ["{"{date}".first_bytes(3)}", "{date.day}"]
  }
}

test "a date is read back from the squares that it exposes" {
  for date in calendar.dates() { expect showing(exposed_on(date)) == (date.month, date.day) }
}
