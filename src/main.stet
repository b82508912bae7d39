// Designs a calendar puzzle.
import ./board
import ./calendar

fn main() {
  Console.print("The board has {board.square_count} squares, for {calendar.dates().size} dates.")
}
