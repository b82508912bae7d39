// The terms that design's claims use, and what follows from a set's being the kindest.
part of design

// The count found a solution for the date, and it keeps the rules.
spec fn has_evidence(candidate: Puzzle, census: Census, date: Date) -> Bool {
  census.example(date) is some(example)
    and puzzle.is_solution(candidate.placements, date, example.layout(candidate.pieces.size))
}

spec fn misses_a_date(candidate: Puzzle) -> Bool {
  any date: Date { candidate.misses(date) }
}

spec fn is_count_of(census: Census, candidate: Puzzle) -> Bool {
  every date: Date {
    census.tally.solutions_on(date) == model.solutions_on(candidate.placements, date)
  }
}

// The first set's index is 0. This is only none if inventing one panics or never ends.
spec fn nth_attempt(seed: u64, index: Int) -> Attempt? {
  if index <= 0 { return attempt_if_it_returns(random.new(seed)) }
  before = try nth_attempt(seed, index - 1)
  attempt_if_it_returns(before.rng)
}

// The generator has made just the seed's sets before this one.
spec fn is_ready_for(seed: u64, index: Int, rng: Rng) -> Bool {
  if index == 0 { return identical(rng, random.new(seed)) }
  nth_attempt(seed, index - 1) is some(earlier) and identical(rng, earlier.rng)
}

spec fn is_hopeless(seed: u64, index: Int) -> Bool {
  nth_attempt(seed, index) is some(attempt) and misses_a_date(attempt.candidate)
}

// It's one of the seed's first sets. None of those is kinder, and it's kinder than any before it.
spec fn is_kindest(seed: u64, set_count: Int, design: Design) -> Bool {
  design.index < set_count
    and nth_attempt(seed, design.index) is some(kept)
    and identical(design.puzzle, kept.candidate)
    and every index in 0..set_count {
      nth_attempt(seed, index) is some(other)
        and not is_kinder(other.candidate, design.puzzle)
        and (index >= design.index or is_kinder(design.puzzle, other.candidate))
    }
}

spec fn is_kinder(a: Puzzle, b: Puzzle) -> Bool {
  fewest_solutions(a) > fewest_solutions(b)
    or (fewest_solutions(a) == fewest_solutions(b) and total_solutions(a) > total_solutions(b))
}

// What the plain search finds for the cruellest day.
spec fn fewest_solutions(candidate: Puzzle) -> Int {
  claim every date: Date { result <= model.solutions_on(candidate.placements, date) }
  claim any date: Date { result == model.solutions_on(candidate.placements, date) }

  fewest_among(candidate, calendar.dates())
}

spec fn fewest_among(candidate: Puzzle, dates: [Date]) -> Int {
  require not dates.is_empty()
  claim every date in dates { result <= model.solutions_on(candidate.placements, date) }
  claim any date in dates { result == model.solutions_on(candidate.placements, date) }

  last = model.solutions_on(candidate.placements, dates[dates.size - 1])
  if dates.size == 1 { last } else { min(fewest_among(candidate, dates[..dates.size - 1]), last) }
}

spec fn total_solutions(candidate: Puzzle) -> Int {
  calendar.dates().sum(date => model.solutions_on(candidate.placements, date))
}

// Whatever the threads do, a seed and a number of sets leave only one choice.
pub proof fn only_one_is_kindest(seed: u64, set_count: SetCount, a: Design, b: Design) {
  require is_kindest(seed, set_count, a), is_kindest(seed, set_count, b)
  claim a.index == b.index and identical(a.puzzle, b.puzzle)
}

// No set that was passed over would have made every day easier than my hardest.
pub proof fn no_gentler_set_is_passed_over(
  seed: u64,
  set_count: SetCount,
  kept: Design,
  index: Int,
  mine: Date,
) {
  require is_kindest(seed, set_count, kept), 0 <= index < set_count
  claim nth_attempt(seed, index) is some(other) and any theirs: Date {
    model.solutions_on(other.candidate.placements, theirs)
      <= model.solutions_on(kept.puzzle.placements, mine)
  }
}
