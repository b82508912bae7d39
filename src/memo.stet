// Remembers what the search found below the positions that it finished lately.
//
// Many ways to lay the first pieces leave the same columns open, and so have the same endings.
// Every solution goes in a log, where a position's solutions are next to each other. When the same
// columns come up again, those are copied instead of being searched for. Both the log and the table
// write over their old contents, which only costs a repeated search.
import ./links { Columns }
import ./painting { Painting }

// Some solutions, by their numbers in the log.
pub data Run { start: Size, end: Size }

type Entry { open: Columns, run: Run }

pub type Memo {
  dead_ends: List<Columns>,       // most positions have no solutions, and need no more than this
  entries: List<Entry>,           // the positions that have some
  log: List<Painting>,            // only the latest solutions
  pub readonly logged: Size = 0,  // how many there have been in all
}

// How many of each a memo has room for.
pub data Room { dead_ends: Size, entries: Size, solutions: Size }
  where dead_ends > 0 and entries > 0 and solutions.is_power_of_two()

pub fn Memo.new(room: Room) -> Memo {
  Memo {
    dead_ends: List.filled(room.dead_ends, Columns(0)),
    entries: List.filled(room.entries, Entry { open: 0, run: Run { start: 0, end: 0 } }),
    log: List.filled(room.solutions, Painting.blank()),
  }
}

pub inline fn Memo.add(edit self, solution: Painting) {
  @log[@logged & (@log.size - 1)] = solution
  @logged += 1
}

// Notes that the solutions from `start` on are all that there are with these columns open.
pub inline fn Memo.finish(edit self, open: Columns, start: Size) {
  if start == @logged {
    @dead_ends[slot(open, @dead_ends.size)] = open
  } else {
    @entries[slot(open, @entries.size)] = Entry { open, run: Run { start, end: @logged } }
  }
}

// Returns all the solutions with these columns open, or none if they aren't known. They can be read
// in order even if another is added after each.
pub inline fn Memo.recall(self, open: Columns) -> Run? {
  require open != 0

  if @dead_ends[slot(open, @dead_ends.size)] == open { return Run { start: 0, end: 0 } }
  entry = @entries[slot(open, @entries.size)]
  if entry.open == open and @logged - entry.run.start <= @log.size { entry.run } else { none }
}

pub inline fn Memo.solution(self, number: Size) -> Painting { @log[number & (@log.size - 1)] }

// Fibonacci hashing, whose top bits depend on all of the columns.
inline fn slot(open: Columns, slot_count: Size) -> Int {
  Int((open *% 0x9e37_79b9_7f4a_7c15).mul_high(u64(slot_count)))
}
