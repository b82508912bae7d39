// Tries one set of pieces after another, until one can expose every date.
import parallel
import random
import ./calendar { Date }
import ./invent
import ./puzzle { Puzzle }

pub type Tries = Int where it >= 1

pub data Design { puzzle: Puzzle, rejected: Size }

// Returns the seed's first set that misses no date, or none if all of its first `tries` sets do.
pub fn first_survivor(seed: u64, tries: Tries) -> Design? {
  claim if result is some(design) {
    every date: Date { design.puzzle.solve(date) is not none }
  }

  var rng = random.new(seed)
  for rejected in 0..tries {
    candidate = Puzzle.new(invent.pieces(edit rng))
    if exposes_every_date(candidate) { return Design { puzzle: candidate, rejected } }
  }

  none
}

// One solution for each date is enough, which is far quicker to find than all of them.
fn exposes_every_date(candidate: Puzzle) -> Bool {
  claim result == every date: Date { candidate.solve(date) is not none }

  parallel.find_where(calendar.dates(), date => candidate.solve(date) is none) is none
}
