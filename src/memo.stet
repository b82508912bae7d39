// Remembers what the search found below the positions that it finished lately.
//
// Many ways to lay the first pieces leave the same columns open, and so have the same endings.
// Every solution goes in a log, where a position's solutions are next to each other. When the same
// columns come up again, those are copied instead of being searched for. Both the log and the table
// write over their old contents, which only costs a repeated search.
import ./links { Columns }
import ./painting { Painting }

// Some solutions, by their numbers in the log.
pub data Run { start: Size, end: Size }

type Entry { open: Columns, run: Run }

pub type Memo {
  entries: List<Entry>,
  log: List<Painting>,            // only the latest solutions
  pub readonly logged: Size = 0,  // how many there have been in all
}

pub fn Memo.new(entry_count: Size, log_size: Size) -> Memo {
  require entry_count > 0, log_size.is_power_of_two()

  Memo {
    entries: List.filled(entry_count, Entry { open: 0, run: Run { start: 0, end: 0 } }),
    log: List.filled(log_size, Painting.blank()),
  }
}

pub inline fn Memo.add(edit self, solution: Painting) {
  @log[@logged & (@log.size - 1)] = solution
  @logged += 1
}

// Notes that the solutions from `start` on are all that there are with these columns open.
pub inline fn Memo.finish(edit self, open: Columns, start: Size) {
  @entries[@slot(open)] = Entry { open, run: Run { start, end: @logged } }
}

// Returns all the solutions with these columns open, or none if they aren't known. They can be read
// in order even if another is added after each.
pub inline fn Memo.recall(self, open: Columns) -> Run? {
  require open != 0

  entry = @entries[@slot(open)]
  if entry.open != open { return none }
  if entry.run.start == entry.run.end or @logged - entry.run.start <= @log.size {
    entry.run
  } else {
    none
  }
}

pub inline fn Memo.solution(self, number: Size) -> Painting { @log[number & (@log.size - 1)] }

// Fibonacci hashing, whose top bits depend on all of the columns.
inline fn Memo.slot(self, open: Columns) -> Int {
  Int((open *% 0x9e37_79b9_7f4a_7c15).mul_high(u64(@entries.size)))
}
