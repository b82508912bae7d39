// Squares 0 to 3 are in a row.
fn covering(squares: [Int]) -> Squares {
  var all: Squares = 0
  for square in squares { all |= board.only(square) }
  all
}

test "the choice doesn't depend on the order of the solutions" {
  dominoes = [covering([0, 1]), covering([1, 2]), covering([2, 3])]
  placements: List<List<Squares>> = [copy dominoes[..], copy dominoes[..]]
  first: Layout = [dominoes[0], dominoes[2]]
  second: Layout = [dominoes[2], dominoes[0]]
  expect choose(placements, [first, second]) == first
  expect choose(placements, [second, first]) == first
}

expect choose([], []) is none
