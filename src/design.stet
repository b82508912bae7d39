// Tries one set of pieces after another, until one can expose every date.
import parallel
import random
import ./calendar { Date }
import ./invent
import ./puzzle { Puzzle }

pub type Tries = Int where it >= 1

pub data Design { puzzle: Puzzle, rejected: Size }

// Returns the seed's first set that misses no date, or none if all of its first `tries` sets do.
pub fn first_survivor(seed: u64, tries: Tries) -> Design? {
  claim if result is some(design) {
    every date: Date { design.puzzle.can_expose(date) }
  }

  var rng = random.new(seed)
  for rejected in 0..tries {
    candidate = Puzzle.new(invent.pieces(edit rng))
    if exposes_every_date(candidate) { return Design { puzzle: candidate, rejected } }
  }

  none
}

fn exposes_every_date(candidate: Puzzle) -> Bool {
  claim result == every date: Date { candidate.can_expose(date) }

  parallel.find_where(calendar.dates(), date => not candidate.can_expose(date)) is none
}
