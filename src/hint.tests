test "a hint adds the first other pieces to those that stay, or all if fewer remain" {
  solution: Layout = [1, 2, 4, 8]
  staying: Layout = [0, 2, 0, 0]
  expect shown(solution, staying, 0) == [0, 2, 0, 0]
  expect shown(solution, staying, 1) == [1, 2, 0, 0]
  expect shown(solution, staying, 2) == [1, 2, 4, 0]
  expect shown(solution, staying, each(3, 4, 8)) == solution
}
