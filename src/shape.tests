import ./samples { drawn }

fn orientation_count(drawing: Str) -> Int { drawn(drawing).orientations().size }

test orientation_count {
  "##/##"       => 1
  ".#./###/.#." => 1
  "#####"       => 2
  "###/###"     => 2
  "#.#/###"     => 4
  "##./.#./.##" => 4
  "###/##."     => 8
}

fn placement_count(drawing: Str) -> Int { drawn(drawing).placements().size }

// These were counted by hand.
test placement_count {
  "#"        => 43
  "##"       => 72
  "#######"  => 7
  "########" => 0
}

test "a shape is the same wherever it's drawn, and in whatever order" {
  cells = [Cell { row: -3, column: 8 }, Cell { row: -4, column: 8 }, Cell { row: -3, column: 7 }]
  expect Shape.of(cells) == drawn(".#/##")
}

test "the placements are all different, and each is the piece's shape" (bits: u16) {
  var cells: List<Cell> = [Cell { row: 0, column: 0 }]
  for i in 1..12 {
    if (bits >> i) & 1 == 1 { cells.push(Cell { row: i / 4, column: i % 4 }) }
  }

  piece = Shape.of(cells)
  placements = piece.placements()
  expect Set.of(placements).size == placements.size
  orientations = piece.orientations()
  for squares in placements {
    var covered = List<Cell>()
    for square in 0..board.square_count {
      if squares & board.only(square) != 0 { covered.push(board.cell_of(square)) }
    }

    expect orientations.has(Shape.of(covered))
  }
}

expect Shape.of([Cell { row: 2, column: 2 }, Cell { row: 2, column: 2 }]) == drawn("#")
