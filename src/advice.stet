// How to get from what's on the board to a date's solution, moving as few pieces as possible.
import ./board { Squares }
import ./calendar { Date }
import ./model
import ./painting { Layout, has_in_place }
import ./preference
import ./puzzle { Puzzle }

pub data Advice {
  solution_count: Size,  // of the date, whatever is on the board
  take_off: List<Int>,   // in alphabetical order
  staying: Layout,
  ways_to_finish: Size,
  solution: Layout,  // one of those ways
}

pub fn of(problem: Puzzle, date: Date, placed: [Squares]) -> Advice {
  require placed.size == problem.placements.size
  claim result.solution_count == model.solutions_on(problem.placements, date)

  // The solution is a real one, in which each piece that doesn't come off stays where it lies.
  claim problem.is_solved_by(date, result.solution)
  claim are_the_rest(result.staying, placed, result.take_off)
  claim has_in_place(result.solution, result.staying)

  // No layout that keeps the rules has fewer of the pieces in its way.
  claim every layout: Layout {
    if problem.is_solved_by(date, layout) {
      result.take_off.size <= in_the_way(placed, layout).size
    }
  }

  claim result.ways_to_finish
    == problem.every_solution(date).count(layout => has_in_place(layout, result.staying))

  solutions = problem.every_solution(date)
  staying = best_to_keep(solutions, placed) else panic("a design exposes every date")
  finishes = those_keeping(solutions, staying)
  Advice {
    solution_count: solutions.size,
    take_off: taken_off(placed, staying),
    staying,
    ways_to_finish: finishes.size,
    solution: preference.choose(problem.placements, finishes)
      else panic("the staying pieces came from a solution"),
  }
}

// Nobody need take off a piece that's where the solution wants it. So the only choices worth
// comparing are what each solution has in common with the board. Returns none if there are none.
fn best_to_keep(solutions: [Layout], placed: [Squares]) -> Layout? {
  claim (result is none) == solutions.is_empty()
  claim if result is some(staying) { has_in_place(placed, staying) }
  claim if result is some(staying) {
    every solution in solutions {
      differences(placed, staying).size <= in_the_way(placed, solution).size
    }
  }

  common = solutions.map(solution => in_common(solution, placed))
  choices = Set.of(common).keys()
  prove every at in 0..solutions.size { choices.has(common[at]) }

  // The fewest come off. Ties go to the most ways to finish, and then by the alphabet.
  largest = try choices.min_by(staying => taken_off(placed, staying).size)
  fewest = taken_off(placed, largest).size
  prove every staying in choices { fewest <= differences(placed, staying).size }

  choices.filter(staying => taken_off(placed, staying).size == fewest).min_by(staying => {
    (-solutions.count(solution => keeps(solution, staying)), taken_off(placed, staying))
  })
}

fn in_common(solution: [Squares], placed: [Squares]) -> Layout {
  claim has_in_place(placed, result) and differences(placed, result) == in_the_way(placed, solution)

  List.filled_by(placed.size, piece => if solution[piece] == placed[piece] {
    placed[piece]
  } else {
    0
  })
}

fn taken_off(placed: [Squares], staying: [Squares]) -> List<Int> {
  claim result == differences(placed, staying)
  claim if has_in_place(placed, staying) { are_the_rest(staying, placed, result) }

  List.filled_by(placed.size, piece => piece).filter(piece => staying[piece] != placed[piece])
}

fn those_keeping(solutions: [Layout], staying: [Squares]) -> List<Layout> {
  claim result.size == solutions.count(solution => has_in_place(solution, staying))
  claim every solution in result { solutions.has(solution) and has_in_place(solution, staying) }

  solutions.filter(solution => keeps(solution, staying))
}

fn keeps(solution: [Squares], staying: [Squares]) -> Bool {
  claim result == has_in_place(solution, staying)

  if solution.size != staying.size { return false }
  for piece, squares in staying {
    if squares != 0 and solution[piece] != squares { return false }
  }

  true
}

// The pieces that are on the board, but not where the layout has them.
spec fn in_the_way(placed: [Squares], layout: [Squares]) -> [Int] {
  range_list(0, placed.size)
    .filter(piece => placed.get(piece) != 0 and placed.get(piece) != layout.get(piece))
}

spec fn differences(a: [Squares], b: [Squares]) -> [Int] {
  range_list(0, a.size).filter(piece => a.get(piece) != b.get(piece))
}

// This is the board once those pieces have come off it.
spec fn are_the_rest(staying: [Squares], placed: [Squares], take_off: [Int]) -> Bool {
  staying.size == placed.size and every piece, squares in placed {
    staying[piece] == if take_off.has(piece) { 0 } else { squares }
  }
}
