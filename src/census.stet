// What a count finds: how many solutions each date has, and one of them as evidence.
import ./board
import ./calendar { Date }
import ./painting { Painting }
import ./tally { Tally, slot, slot_count }

// Which solution becomes a date's example depends on the threads, so examples are never printed.
pub type Census { pub readonly tally: Tally, examples: [Painting; slot_count] }

Census is Equal

pub fn Census.new() -> Census {
  claim every date: Date { result.tally.solutions_on(date) == 0 }

  Census { tally: Tally.new(), examples: [Painting.blank(); slot_count] }
}

pub inline fn Census.record(edit self, solution: Painting) {
  // The solution is counted once, for the date that it shows, and for no other.
  claim every date: Date {
    if board.is_month_and_day(solution.bare()) {
      @tally.solutions_on(date)
        == (old @tally).solutions_on(date) + Int(solution.bare() == board.exposed_on(date))
    }
  }

  (month, day) = board.showing(solution.bare())
  @tally.record(month, day)
  @examples[slot(month, day)] = solution
}

pub fn Census.add(edit self, other: Census) {
  claim every date: Date {
    @tally.solutions_on(date) == (old @tally).solutions_on(date) + other.tally.solutions_on(date)
  }

  @tally.add(other.tally)
  for at, example in other.examples {
    if example != Painting.blank() { @examples[at] = example }
  }
}

// Returns none if the date has no solution.
pub fn Census.example(self, date: Date) -> Painting? {
  claim (result is none) == (@tally.solutions_on(date) == 0)

  if @tally.solutions_on(date) == 0 { none } else { @examples[slot(date.month, date.day)] }
}
