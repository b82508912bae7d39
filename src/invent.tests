fn is_in_one_piece(cells: [Cell]) -> Bool {
  var reached = Set.of([cells[0]])
  for _ in cells {
    for cell in cells {
      if reached.any(near => (near.row - cell.row).abs() + (near.column - cell.column).abs() == 1) {
        reached.add(cell)
      }
    }
  }

  reached.size == cells.size
}

test "a set has eight different pieces that hold together, and cover 41 squares" (seed: u64) {
  var rng = random.new(seed)
  set = pieces(edit rng)
  expect set.size == 8 and set.sum(piece => piece.cells.size) == 41
  expect set.all(piece => 4 <= piece.cells.size <= 6 and is_in_one_piece(piece.cells))
  expect Set.of(set.map(piece => piece.placements().sorted())).size == 8
}

test "a seed always gives the same set" (seed: u64) {
  var first = random.new(seed), second = random.new(seed)
  expect pieces(edit first) == pieces(edit second)
}

test "every tetromino and pentomino can be grown" {
  var rng = random.new(1)
  for (size, known_count) in [(4, 5), (5, 12)] {
    var seen = Set<List<Cell>>()
    for _ in 0..1000 {
      seen.add(grown(edit rng, size).orientations().map(way => copy way.cells).sorted()[0])
    }

    expect seen.size == known_count
  }
}
