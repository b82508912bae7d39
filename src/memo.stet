// Remembers what the search found below the positions that it finished lately.
//
// Many ways to lay the first pieces leave the same columns open, and so have the same endings.
// Every solution goes in a log, where a position's solutions are next to each other. When the same
// columns come up again, those are copied instead of being searched for. Both the log and the table
// write over their old contents, which only costs a repeated search.
import ./board { Squares }
import ./links { Columns, Row }
import ./model
import ./painting { Painting }

// Some solutions, by their numbers in the log.
pub data Run { start: Size, end: Size }

type Entry { open: Columns, run: Run }

pub type Memo {
  dead_ends: List<Columns>,  // most positions have no solutions, and need no more than this
  entries: List<Entry>,  // the positions that have some
  log: List<Painting>,  // only the latest solutions
  pub readonly logged: Size = 0,  // how many there have been in all
  pub readonly history: ProofOnly<List<Painting>>,  // all of them
  pub readonly rows: ProofOnly<List<Row>>,  // the problem that they solve
}
  // The log has the latest solutions, just as they were added.
  claim @history.size == @logged and is_ring_size(@log.size)
  claim every number, solution in @history {
    if @logged - number <= @log.size { @log[ring_place(number, @log.size)] == solution }
  }
  // Whatever the tables say of a position is what the plain search finds there.
  claim every open in @dead_ends { open == 0 or are_the_endings([], @rows, open) }
  claim every entry in @entries {
    entry.open == 0 or is_run_of(entry.run, @history, @rows, entry.open)
  }

// How many of each a memo has room for.
pub data Room { dead_ends: Size, entries: Size, solutions: Size }
  where dead_ends > 0 and entries > 0 and solutions.is_power_of_two()

pub fn Memo.new(room: Room, rows: ProofOnly<List<Row>>) -> Memo {
  claim result.rows == rows

  Memo {
    dead_ends: List.filled(room.dead_ends, Columns(0)),
    entries: List.filled(room.entries, Entry { open: 0, run: Run { start: 0, end: 0 } }),
    log: List.filled(room.solutions, Painting.blank()),
    history: proof_only([]),
    rows,
  }
}

pub inline fn Memo.add(edit self, solution: Painting) {
  claim @history == old @history + [solution]
    and @rows == old @rows
    and @room() == (old self).room()

  prove every number in 0..@logged {
    if @logged - number < @log.size {
      ring_place(number, @log.size) != ring_place(@logged, @log.size)
    }
  } by {
    near_numbers_have_other_places(number, @logged, @log.size)
  }

  @log[@logged & (@log.size - 1)] = solution
  @logged += 1
  @history = proof_only(@history + [solution])
}

// Notes that the solutions from `start` on are all that there are with these columns open.
pub inline fn Memo.finish(edit self, open: Columns, start: Size) {
  proved require start <= @logged and are_the_endings(@history[start..], @rows, open)
  claim @history == old @history and @rows == old @rows and @room() == (old self).room()

  if start == @logged {
    @dead_ends[slot(open, @dead_ends.size)] = open
  } else {
    @entries[slot(open, @entries.size)] = Entry { open, run: Run { start, end: @logged } }
  }
}

// Returns all the solutions with these columns open, or none if they aren't known. They can be read
// in order even if another is added after each.
pub inline fn Memo.recall(self, open: Columns) -> Run? {
  require open != 0
  claim if result is some(run) {
    is_run_of(run, @history, @rows, open)
      and (run.start == run.end or @logged - run.start <= @room())
  }

  if @dead_ends[slot(open, @dead_ends.size)] == open { return Run { start: 0, end: 0 } }
  entry = @entries[slot(open, @entries.size)]
  if entry.open == open and @logged - entry.run.start <= @log.size { entry.run } else { none }
}

pub inline fn Memo.solution(self, number: Size) -> Painting {
  proved require 0 < @logged - number <= @room()
  claim result == @history[number]

  @log[number & (@log.size - 1)]
}

// Fibonacci hashing, whose top bits depend on all of the columns.
inline fn slot(open: Columns, slot_count: Size) -> Int {
  Int((open *% 0x9e37_79b9_7f4a_7c15).mul_high(u64(slot_count)))
}

// How many solutions the log can hold.
pub spec fn Memo.room(self) -> Int { @log.size }

// For each way to leave some of the open squares bare, there are as many of these solutions as the
// plain search finds.
pub spec fn are_the_endings(solutions: [Painting], rows: [Row], open: Columns) -> Bool {
  opaque

  every bare: Squares {
    solutions.count(solution => solution.bare() & open == bare) == model.endings(rows, open, bare)
  }
}

pub spec fn is_run_of(run: Run, history: [Painting], rows: [Row], open: Columns) -> Bool {
  run.start <= run.end <= history.size and are_the_endings(history[run.start..run.end], rows, open)
}

spec fn is_ring_size(size: Size) -> Bool { size > 0 and size & (size - 1) == 0 }

spec fn ring_place(number: Size, size: Size) -> Int {
  require size > 0
  claim 0 <= result < size

  number & (size - 1)
}

proof fn near_numbers_have_other_places(earlier: Size, later: Size, size: Size) {
  require is_ring_size(size), 0 < later - earlier < size
  claim ring_place(earlier, size) != ring_place(later, size) by bits
}
