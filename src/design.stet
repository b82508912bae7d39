// Tries one set of pieces after another, and keeps the first or the kindest that misses no date.
import parallel
import random { Rng }
import ./calendar { Date }
import ./census { Census }
import ./count { ThreadCount }
import ./invent
import ./model
import ./puzzle { Puzzle }

part proofs/design

pub type Tries = Int where it >= 1
pub type SetCount = Int where 1 <= it <= 1000

// Which set to keep, and how many to look at.
pub type Goal = first_of(Tries) | kindest_of(SetCount)

pub type Design {
  pub readonly puzzle: Puzzle,
  pub readonly census: Census,
  pub readonly index: Size,  // how many of the seed's sets come before this one
}
  claim is_count_of(@census, @puzzle) and not misses_a_date(@puzzle)

// Most sets that miss a date miss one that leaves an awkward pocket, so it's far quicker to try
// these first than to count. Of the first sets of seeds 1,000 to 6,999, these catch 97% of those
// that fail, and the first alone catches 61%. Any other dates would give the same answers.
const awkward_dates: List<Date> = [
  11_06, 4_06, 4_08, 10_24, 8_23, 3_08, 7_02, 3_01,
  12_24, 8_24, 3_06, 8_01, 4_24, 12_05, 7_06, 3_24,
  5_06, 3_15, 10_05, 11_24, 10_06, 3_25, 2_24, 2_06,
  7_15, 2_02, 4_14, 7_24, 9_06, 4_15, 9_02, 10_02,
].map(month_day => Date { month: month_day / 100, day: month_day % 100 })

// Returns none if every set that it looks at misses a date.
pub fn choose(seed: u64, goal: Goal, threads: ThreadCount) -> Design? {
  claim match goal {
    :first_of(tries) => any first_survivor(tried, limit, given) returned found {
      tried == seed and limit == tries and given == threads and identical(found, result)
    }
    :kindest_of(set_count) => any kindest(tried, limit, given) returned found {
      tried == seed and limit == set_count and given == threads and identical(found, result)
    }
  }

  match goal {
    :first_of(tries) => first_survivor(seed, tries, threads)
    :kindest_of(set_count) => kindest(seed, set_count, threads)
  }
}

// Returns the seed's first set that misses no date, or none if all of its first `tries` sets do.
fn first_survivor(seed: u64, tries: Tries, threads: ThreadCount) -> Design? {
  claim if result is some(design) {
    every date: Date { has_evidence(design.puzzle, design.census, date) }
  }

  // It's the seed's next set after those that were rejected. Each of those did miss a date, so no
  // good set is passed over, and it doesn't give up early.
  claim if result is some(design) {
    design.index < tries
      and nth_attempt(seed, design.index) is some(kept)
      and identical(design.puzzle, kept.candidate)
  }

  claim every index in 0..(result?.index else tries) { is_hopeless(seed, index) }

  // Each count gets all of the threads.
  claim before count.take_census(_, given) { given == threads }

  var walk = Walk.new(seed)
  walk.next_survivor(tries, threads)
}

// Returns the kindest of the seed's first sets, or none if they all miss a date. A set that misses
// one needs no count, as any set that doesn't is kinder.
fn kindest(seed: u64, set_count: SetCount, threads: ThreadCount) -> Design? {
  claim if result is some(design) {
    is_kindest(seed, set_count, design)
      and every date: Date { has_evidence(design.puzzle, design.census, date) }
  }

  claim if result is none {
    every index in 0..set_count { is_hopeless(seed, index) }
  }

  // Each count gets all of the threads.
  claim before count.take_census(_, given) { given == threads }

  var walk = Walk.new(seed), best: Design? = none
  while walk.next_survivor(set_count, threads) is some(design) {
    invariant walk.seed == seed and walk.index <= set_count
    invariant if best is none {
      every other in 0..walk.index { is_hopeless(seed, other) }
    }

    invariant if best is some(kept) {
      is_kindest(seed, walk.index, kept)
        and every date: Date { has_evidence(kept.puzzle, kept.census, date) }
    }

    if best is some(rival) and design.kindness() <= rival.kindness() { continue }
    best = design
  }

  best
}

// The cruellest day's solutions, and then those of all the dates. The greater pair is the kinder.
fn Design.kindness(self) -> (Int, Int) {
  claim result.0 == fewest_solutions(@puzzle) and result.1 == total_solutions(@puzzle)

  solutions = @census.tally
  (solutions.solutions_on(solutions.cruellest()), solutions.total())
}

// Goes through a seed's sets in order. `rng` is ready to make the one at `index`.
type Walk { seed: u64, index: Size, rng: Rng }
  claim is_ready_for(@seed, @index, @rng)

fn Walk.new(seed: u64) -> Walk { Walk { seed, index: 0, rng: random.new(seed) } }

// Returns the next set that misses no date, or none if the seed's first `limit` have no more.
fn Walk.next_survivor(edit self, limit: Int, threads: ThreadCount) -> Design? {
  proved require @index <= limit
  claim @seed == old @seed
  claim if result is some(design) {
    old @index <= design.index < limit
      and @index == design.index + 1
      and nth_attempt(@seed, design.index) is some(kept)
      and identical(design.puzzle, kept.candidate)
      and every date: Date { has_evidence(design.puzzle, design.census, date) }
  }

  claim every index in (old @index)..(result?.index else limit) { is_hopeless(@seed, index) }

  while @index < limit {
    invariant old @index <= @index <= limit and is_ready_for(@seed, @index, @rng)
    invariant every earlier in (old @index)..@index { is_hopeless(@seed, earlier) }

    index = @index
    attempt = next_attempt(@rng)
    prove nth_attempt(@seed, index) is some(this) and identical(this, attempt)
    @rng = attempt.rng
    @index += 1
    if if_it_survives(take attempt.candidate, index, threads) is some(design) { return design }
  }

  none
}

// A set to try, and the generator that makes the next.
type Attempt { candidate: Puzzle, rng: Rng }

fn next_attempt(take rng: Rng) -> Attempt {
  candidate = Puzzle.new(invent.pieces(edit rng))
  Attempt { candidate, rng }
}

// The claims make their sets with this. It's optional so that they needn't show that it returns.
fn attempt_if_it_returns(rng: Rng) -> Attempt? { next_attempt(rng) }

// Counts a set's solutions, or returns none if it misses a date.
fn if_it_survives(take candidate: Puzzle, index: Size, threads: ThreadCount) -> Design? {
  claim (result is none) == misses_a_date(old candidate)
  claim if result is some(design) {
    design.index == index
      and identical(design.puzzle, old candidate)
      and every date: Date { has_evidence(design.puzzle, design.census, date) }
  }

  if misses_an_awkward_date(candidate) { return none }
  census = count.take_census(candidate, threads)
  check_examples(candidate, census)
  if shows_every_date(census) { Design { puzzle: candidate, census, index } } else { none }
}

fn misses_an_awkward_date(candidate: Puzzle) -> Bool {
  claim if result { misses_a_date(candidate) }

  parallel.find_where(awkward_dates, date => if_missed(candidate, date) is not none) is not none
}

// This is optional, and not a Bool, so that a proof needn't show that the search returns.
fn if_missed(candidate: Puzzle, date: Date) -> Date? {
  claim if result is not none { candidate.misses(date) }

  if candidate.can_expose(date) { none } else { date }
}

// Panics if the solution that the count kept for any date breaks the rules.
fn check_examples(candidate: Puzzle, census: Census) {
  claim every date: Date {
    census.example(date) is none or has_evidence(candidate, census, date)
  }

  dates = calendar.dates()
  for done, date in dates {
    invariant every earlier in dates[..done] {
      census.example(earlier) is none or has_evidence(candidate, census, earlier)
    }

    example = census.example(date) else continue
    candidate.check(date, example.layout(candidate.pieces.size))
  }
}

fn shows_every_date(census: Census) -> Bool {
  claim result == every date: Date { census.tally.solutions_on(date) > 0 }

  calendar.dates().all(date => census.tally.solutions_on(date) > 0)
}
