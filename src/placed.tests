import ./samples { drawn }

const empty_board = "......\n......\n.......\n.......\n.......\n.......\n...\n"

test "each square's mark goes to its piece" {
  square = each(0..board.square_count)
  piece = each(0, 7)
  var marks = copy empty_board.bytes
  marks[List.filled_by(marks.size, at => at).filter(at => marks[at] == '.')[square]] =
    u8('a') + u8(piece)
  expect parse(marks)
    == List.filled_by(8, other => if other == piece { board.only(square) } else { 0 })
}

test "spaces, carriage returns and blank lines are ignored" {
  expect parse("\n \r\n a\ra. ...\r\n......\n\n.......\n.......\n.......\n.......\n. . h")
    == parse("aa....\n......\n.......\n.......\n.......\n.......\n..h\n")
}

test "there have to be seven rows" {
  expect parse("") fails :too_few_rows(0)
  expect parse(empty_board.trim_suffix("...\n")) fails :too_few_rows(6)
  expect parse("{empty_board}\n...") fails :extra_row(9)
}

test "the first wrong row is named by its line, with blank lines counted" {
  expect parse("\n......\n.......\n......\n.......\n.......\n.......\n..x") fails :wrong_length(
    3,
    6,
  )
  expect parse(empty_board.trim_suffix(".\n")) fails :wrong_length(7, 3)

  mark = each("i", "`", "A", "\t", "é", "#")
  expect parse(
    " \r\n......\n.....{mark}\n......\n.......\n.......\n.......\n..."
  ) fails :wrong_mark(3)
}

test "bytes that aren't text are wrong marks" {
  expect parse(concat([[u8(0xff)], empty_board[1..]])) fails :wrong_mark(1)
}

test "a letter has to form its own piece, turned or flipped, or else not appear" {
  placements = ["##/#.", "###/#..", "##"].map(drawing => drawn(drawing).placements())
  rest = "\n.......\n.......\n.......\n.......\n..."
  check_shapes(parse(".abbb.\naa..b.{rest}")[..3], placements)
  expect check_shapes(parse("cc.cc.\n......{rest}")[..3], placements) fails :wrong_shape(2)
  expect check_shapes(parse("c..bb.\n...b..{rest}")[..3], placements) fails :wrong_shape(1)

  // A piece can't wrap around from one row to the next.
  wrapped = parse("......\n......\n......c\nc......\n.......\n.......\n...")
  expect check_shapes(wrapped[..3], placements) fails :wrong_shape(2)
}
