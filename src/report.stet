// What the command prints for a finished design. Nothing in it depends on the number of threads.
import ./calendar { Date }
import ./design { Design, Goal }
import ./model { solutions_on }
import ./painting { Layout }
import ./picture
import ./puzzle { Puzzle }
import ./tally { is_earlier }

// What there is to say about the solutions.
data Findings { total: Int, cruellest: Date, fewest: Size, layout: Layout }

pub fn of(seed: u64, goal: Goal, chosen: Design) -> Text {
  claim result.starts_with("{first_line(seed, goal, chosen.index)}\n")

  Findings { total, cruellest, fewest, layout } = findings_for(chosen)
  [
    "{first_line(seed, goal, chosen.index)}\n",
    "The board:\n{picture.of_board([])}",
    "The pieces, which may be turned and flipped:\n{picture.of_pieces(chosen.puzzle.pieces)}",
    "The 366 dates have {total.with_commas()} solutions in all.\n"
      + "The cruellest day is {cruellest}, with {fewest.with_noun("solution", "solutions")}:\n"
      + picture.of_board(layout),
  ].join("\n")
}

// Names the puzzle. `index` is how many of the seed's sets come before it.
pub fn first_line(seed: u64, goal: Goal, index: Size) -> Text {
  "Seed {seed}, {how_it_was_chosen(goal, index)}."
}

fn how_it_was_chosen(goal: Goal, index: Size) -> Text {
  match goal {
    :first_of(_) => "after rejecting {index.with_noun("set", "sets")} that missed a date"
    :kindest_of(sets) => "set {index + 1}, the kindest of {sets}"
  }
}

// The numbers and the day are what the plain search gives, so the pieces alone decide them.
fn findings_for(chosen: Design) -> Findings {
  spec placements = chosen.puzzle.placements
  claim result.total == calendar.dates().sum(date => solutions_on(placements, date))
  claim result.fewest == solutions_on(placements, result.cruellest) and result.fewest > 0
  claim every date: Date { result.fewest <= solutions_on(placements, date) }
  claim every date: Date {
    if is_earlier(date, result.cruellest) { result.fewest < solutions_on(placements, date) }
  }

  claim puzzle.is_solution(placements, result.cruellest, result.layout)

  // The day has a solution for `solve` to find, so the panic below can't happen.
  claim before Puzzle.solve(solved, date) { not solved.misses(date) }

  solutions = chosen.census.tally
  cruellest = solutions.cruellest()
  Findings {
    total: solutions.total(),
    cruellest,
    fewest: solutions.solutions_on(cruellest),
    layout: chosen.puzzle.solve(cruellest) else panic("a design exposes every date"),
  }
}
