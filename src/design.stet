// Tries one set of pieces after another, until one can expose every date.
import parallel
import random
import ./calendar { Date }
import ./census { Census }
import ./count { ThreadCount }
import ./invent
import ./puzzle { Puzzle }

pub type Tries = Int where it >= 1

pub data Design { puzzle: Puzzle, census: Census, rejected: Size }

// Most sets that miss a date miss one that leaves an awkward pocket, so it's far quicker to try
// these first than to count. Of the first sets of seeds 1,000 to 6,999, these catch 97% of those
// that fail, and the first alone catches 61%. Any other dates would give the same answers.
const awkward_dates: List<Date> = [
  11_06, 4_06, 4_08, 10_24, 8_23, 3_08, 7_02, 3_01,
  12_24, 8_24, 3_06, 8_01, 4_24, 12_05, 7_06, 3_24,
  5_06, 3_15, 10_05, 11_24, 10_06, 3_25, 2_24, 2_06,
  7_15, 2_02, 4_14, 7_24, 9_06, 4_15, 9_02, 10_02,
].map(month_day => Date { month: month_day / 100, day: month_day % 100 })

// Returns the seed's first set that misses no date, or none if all of its first `tries` sets do.
pub fn first_survivor(seed: u64, tries: Tries, threads: ThreadCount) -> Design? {
  claim if result is some(design) {
    every date: Date { has_evidence(design.puzzle, design.census, date) }
  }

  var rng = random.new(seed)
  for rejected in 0..tries {
    candidate = Puzzle.new(invent.pieces(edit rng))
    if misses_an_awkward_date(candidate) { continue }

    census = count.every_solution(candidate, threads)
    if shows_every_date(candidate, census) { return Design { puzzle: candidate, census, rejected } }
  }

  none
}

fn misses_an_awkward_date(candidate: Puzzle) -> Bool {
  parallel.find_where(awkward_dates, date => not candidate.can_expose(date)) is not none
}

fn shows_every_date(candidate: Puzzle, census: Census) -> Bool {
  claim result == every date: Date { has_evidence(candidate, census, date) }

  for date in calendar.dates() {
    example = census.example(date) else return false
    candidate.check(date, example.layout(candidate.pieces.size))
  }

  true
}

// The count found a solution for the date, and it keeps the rules.
spec fn has_evidence(candidate: Puzzle, census: Census, date: Date) -> Bool {
  census.example(date) is some(example)
    and puzzle.is_solution(candidate.placements, date, example.layout(candidate.pieces.size))
}
