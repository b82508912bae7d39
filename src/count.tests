import random
import ./invent
import ./plain
import ./samples
import ./tally { Tally }

fn counts_of(found: Tally) -> List<Int> {
  calendar.dates().map(date => Int(found.solutions_on(date)))
}

test "every date's count is the plain search's, on any number of threads" {
  problem = Puzzle.new(samples.large_pieces())
  expected = plain.counts_for_the_year(problem.pieces)
  for threads in [1, 2, 3, 16] {
    expect counts_of(take_census(problem, threads).tally) == expected
  }
}

test "invented pieces get the plain search's count too" (seed: u64, date: Date) {
  set_time_limit(120s)
  var rng = random.new(seed)
  pieces = invent.pieces(edit rng)
  found = take_census(Puzzle.new(pieces), 2).tally
  expect found.solutions_on(date) == plain.count_for(pieces, date)
}

// Straight bars fit in few places, which keeps a run short enough to try many orders.
const bar_drawings = "####### ####### ####### ####### ###### ##### ##"

const tiny_room = Room { dead_ends: 7, entries: 7, solutions: 4 }

// The whole test runs again for each order, so the build works out all that it can.
const bars = Puzzle.new(bar_drawings.words().map(drawing => samples.drawn(drawing)))
const bar_prefixes: List<Position> = bars.search.prefixes(bars.start(), 4)
const bar_counts: List<Int> = plain.counts_for_the_year(bars.pieces)

test "the counts are the same in whatever order the threads claim and hand in" {
  found = simulate(only: [], () => share_out(bars, bar_prefixes, 3, tiny_room)).tally
  expect bar_prefixes.size >= 4 and found.total() > 0
  expect counts_of(found) == bar_counts
}

// With one piece left to lay and a tiny memo, a run is short enough for over a hundred orders.
test "a few short prefixes are each counted once, in whatever order the threads run" {
  problem = Puzzle.new([samples.drawn("##")])
  prefixes = List.filled_by(4, index => last_move(problem, Date { month: 1, day: 1 + index % 3 }))
  found = simulate(only: [], () => share_out(problem, prefixes, 3, tiny_room)).tally
  expect [1, 2, 3].map(day => found.solutions_on(Date { month: 1, day })) == [2, 1, 1]
}

// Only the date, the 30th and the 31st are open.
fn last_move(problem: Puzzle, date: Date) -> Position {
  free = board.only(board.day_square(30)) | board.only(board.day_square(31))
  others = board.all_squares & ~(free | board.exposed_on(date))
  Position.start(problem.start().open ^ others).after(columns.markers | board.exposed_on(date))
}

test "batches shrink to single prefixes, and take in every number once" {
  var ledger = Ledger { prefix_count: 12, threads: 2, handed_in: Share.empty([]) }
  var batches = List<(Int, Int)>()
  while ledger.claim_next() is some(batch) { batches.push((batch.start, batch.end)) }
  expect batches == [(0, 3), (3, 6), (6, 8), (8, 9), (9, 10), (10, 11), (11, 12)]
}

test "there are plenty of prefixes for the most threads" {
  problem = Puzzle.new(samples.classic_pieces())
  expect problem.search.prefixes(problem.start(), prefixes_per_thread * 256).size >= 64 * 256
}

test "the classic puzzle has its published 24,405 solutions, and October 6 has the fewest" {
  set_time_limit(120s)
  found = take_census(Puzzle.new(samples.classic_pieces()), 4).tally
  expect found.total() == 24_405
  expect found.cruellest() == Date { month: 10, day: 6 }
  expect found.solutions_on(found.cruellest()) == 7
}

test "pieces that can't cover the board have no solutions" {
  expect take_census(Puzzle.new([samples.drawn("##")]), 2).tally.total() == 0
}

// Counts the prefixes from `start` up to `end`, as one thread would if it claimed only those.
fn share_of(start: Size, end: Size) -> Share {
  ledger = Ledger { prefix_count: end, threads: 1, claimed: start, handed_in: Share.empty([]) }
  with Work = ledger { own_share(bars, bar_prefixes, tiny_room) }
}

test "a sum of shares is refused if a prefix is missing or repeated, or the pieces differ" {
  early = share_of(0, 2)
  var sum = share_of(2, bar_prefixes.size)
  expect sum.census_of(bars.placements, bar_prefixes) is none

  sum.add(early)
  expect sum.census_of(bars.placements, bar_prefixes).map(all => counts_of(all.tally)) == bar_counts
  expect sum.census_of(bars.placements[1..], bar_prefixes) is none

  sum.add(early)
  expect sum.census_of(bars.placements, bar_prefixes) is none
}
