import ./samples { drawn, empty_board }

test "each square's mark goes to its piece" {
  square = each(0..board.square_count)
  piece = each(0, 7)
  var marks = copy empty_board.bytes
  marks[List.filled_by(marks.size, at => at).filter(at => marks[at] == '.')[square]] =
    u8('a') + u8(piece)
  expect parse(marks)
    == List.filled_by(8, other => if other == piece { board.only(square) } else { 0 })
}

test "spaces, carriage returns and blank lines are ignored" {
  expect parse("\n \r\n a\ra. ...\r\n......\n\n.......\n.......\n.......\n.......\n. . h")
    == parse("aa....\n......\n.......\n.......\n.......\n.......\n..h\n")
}

test "there have to be seven rows" {
  expect parse("") fails :too_few_rows(0)
  expect parse(empty_board.trim_suffix("...\n")) fails :too_few_rows(6)
  expect parse("{empty_board}\n...") fails :extra_row(9)
}

test "the first wrong row is named by its line, with blank lines counted" {
  expect parse("\n......\n.......\n......\n.......\n.......\n.......\n..x") fails :wrong_length(
    3,
    6,
  )
  expect parse(empty_board.trim_suffix(".\n")) fails :wrong_length(7, 3)

  mark = each("i", "`", "A", "é", "#")
  expect parse(
    " \r\n......\n.....{mark}\n......\n.......\n.......\n.......\n..."
  ) fails :wrong_mark(3, _)
}

test "bytes that aren't text are wrong marks" {
  expect parse(concat([[u8(0xff)], empty_board[1..]])) fails :wrong_mark(1, true)
}

test "a letter has to form its own piece, turned or flipped, or else not appear" {
  placements = ["##/#.", "###/#..", "##"].map(drawing => drawn(drawing).placements())
  rest = "\n.......\n.......\n.......\n.......\n..."
  check_shapes(parse(".abbb.\naa..b.{rest}")[..3], placements)
  expect check_shapes(parse("cc.cc.\n......{rest}")[..3], placements) fails :wrong_shape(2)
  expect check_shapes(parse("c..bb.\n...b..{rest}")[..3], placements) fails :wrong_shape(1)

  // A piece can't wrap around from one row to the next.
  wrapped = parse("......\n......\n......c\nc......\n.......\n.......\n...")
  expect check_shapes(wrapped[..3], placements) fails :wrong_shape(2)
}

// The layout that a file gives, or the words that refuse it.
fn outcome(contents: [u8]) -> Text {
  "{parse(contents)}" catch e { "{e}" }
}

table Unseen      | byte: u8 {
  space           | ' '
  tab             | '\t'
  carriage_return | '\r'
}

// What an editor may add to a file. A place is a percentage of the way through it.
type Place = Int where 0 <= it <= 100
data Padding { has_byte_order_mark: Bool, unseen: List<(Place, Unseen)> }

fn Padding.added_to(self, contents: [u8]) -> List<u8> {
  var padded = copy contents
  for (place, unseen) in @unseen { padded.insert(padded.size * place / 100, unseen.byte) }
  if @has_byte_order_mark { concat(["\u{feff}", padded]) } else { padded }
}

type Piece = Int where 0 <= it < 8
type Gap = Int where 0 <= it <= 7  // before one of the rows, or after the last

test "any board is read as it looks, whatever an editor adds" (
  covered: List<(board.Square, Piece)>,
  blank_lines: List<Gap>,
  padding: Padding,
) {
  var rows = List.filled(7, List<u8>()), expected = List.filled(8, Squares(0))
  for square in 0..board.square_count {
    piece = covered.first_where(cover => cover.0 == square)?.1
    rows[board.cell_of(square).row].push(if piece is some(n) { u8('a') + u8(n) } else { '.' })
    if piece is some(n) { expected[n] |= board.only(square) }
  }

  for gap in blank_lines.sorted().reversed() { rows.insert(gap, []) }
  expect parse(padding.added_to(rows.join("\n"))) == expected
}

table Slip       | text: Str {
  extra_dot      | "."
  extra_row      | "\n...\n"
  line_break     | "\n"
  capital        | "A"
  no_break_space | "\u{a0}"
}

test "a wrong board is refused in the same words, whatever an editor adds" (
  slips: List<(Place, Slip)>,
  padding: Padding,
) {
  var plain = copy empty_board.bytes
  for (place, slip) in slips {
    at = plain.size * place / 100
    plain = concat([plain[..at], slip.text, plain[at..]])
  }

  expect outcome(padding.added_to(plain)) == outcome(plain)
}

fn wrong_mark_on(line: Int, ending: Str) -> Text {
  "line {line} has a mark that isn't a dot or a letter from a to h{ending}"
}

const warning = ", and it may be invisible"

test "every other byte is a wrong mark on any line, with a warning unless it's visible ASCII" {
  line = each(1..=9)
  for code in 0..256 {
    byte = u8(code)
    if ".abcdefgh \t\r\n".bytes.has(byte) { continue }

    var lines = "{empty_board}\n".bytes.split('\n').map(row => copy row)
    lines[line - 1].extend([' ', '\t', byte, '\r'])
    expect outcome(lines.join("\n"))
      == wrong_mark_on(line, if 33 <= code <= 126 { "" } else { warning })
  }
}

test "the warning is for anything on the line that's named, and nothing on another" {
  expect outcome("x....\u{200b}.\n") == wrong_mark_on(1, warning)
  expect outcome("x.....\n\u{200b}") == wrong_mark_on(1, "")
}

test "a byte-order mark is ignored only if it's whole and at the very start" {
  expect outcome("\u{feff}x.....") == wrong_mark_on(1, "")
  for start in ["\u{feff}\u{feff}", " \u{feff}", "\t\u{feff}", ".\u{feff}"] {
    expect outcome("{start}{empty_board}") == wrong_mark_on(1, warning)
  }

  expect outcome(concat(["\u{feff}".bytes[..2], empty_board])) == wrong_mark_on(1, warning)
  expect outcome("\n\u{feff}{empty_board}") == wrong_mark_on(2, warning)
  expect outcome("{empty_board}\u{feff}") == wrong_mark_on(8, warning)
}
