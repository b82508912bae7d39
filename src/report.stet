// What the command prints for a finished design. Nothing in it depends on the number of threads.
import ./design { Design }
import ./picture

pub fn of(seed: u64, chosen: Design) -> Text {
  solutions = chosen.census.tally
  cruellest = solutions.cruellest()
  fewest = solutions.solutions_on(cruellest)
  layout = chosen.puzzle.solve(cruellest) else panic("a design exposes every date")
  [
    "Seed {seed}, after rejecting {chosen.rejected.with_noun("set", "sets")} that missed a date.\n",
    "The board:\n{picture.of_board([])}",
    "The pieces, which may be turned and flipped:\n{picture.of_pieces(chosen.puzzle.pieces)}",
    "The 366 dates have {solutions.total().with_commas()} solutions in all.\n"
      + "The cruellest day is {cruellest}, with {fewest.with_noun("solution", "solutions")}:\n"
      + picture.of_board(layout),
  ].join("\n")
}
