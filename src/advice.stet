// How to get from what's on the board to a date's solution, moving as few pieces as possible.
import ./board { Squares }
import ./calendar { Date }
import ./painting { Layout }
import ./preference
import ./puzzle { Puzzle }

pub data Advice {
  solution_count: Size,  // of the date, whatever is on the board
  take_off: List<Int>,   // in alphabetical order
  staying: Layout,
  ways_to_finish: Size,
  solution: Layout,  // one of those ways
}

pub fn of(problem: Puzzle, date: Date, placed: [Squares]) -> Advice {
  require placed.size == problem.placements.size

  solutions = problem.every_solution(date)
  staying = best_to_keep(solutions, placed) else panic("a design exposes every date")
  finishes = solutions.filter(solution => keeps(solution, staying))
  Advice {
    solution_count: solutions.size,
    take_off: taken_off(placed, staying),
    staying,
    ways_to_finish: finishes.size,
    solution: preference.choose(problem.placements, finishes)
      else panic("the staying pieces came from a solution"),
  }
}

// Nobody need take off a piece that's where the solution wants it. So the only choices worth
// comparing are what each solution has in common with the board. Returns none if there are none.
fn best_to_keep(solutions: [Layout], placed: [Squares]) -> Layout? {
  choices = Set.of(solutions.map(solution => in_common(solution, placed))).keys()
  choices.min_by(staying => {
    take_off = taken_off(placed, staying)
    (take_off.size, -solutions.count(solution => keeps(solution, staying)), take_off)
  })
}

fn in_common(solution: [Squares], placed: [Squares]) -> Layout {
  List.filled_by(placed.size, piece => if solution[piece] == placed[piece] {
    placed[piece]
  } else {
    0
  })
}

fn taken_off(placed: [Squares], staying: [Squares]) -> List<Int> {
  List.filled_by(placed.size, piece => piece).filter(piece => staying[piece] != placed[piece])
}

fn keeps(solution: [Squares], staying: [Squares]) -> Bool {
  for piece, squares in staying {
    if squares != 0 and solution[piece] != squares { return false }
  }

  true
}
