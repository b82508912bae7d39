import ./plain
import ./samples
import ./shape { Shape }

fn dates_missed_by(pieces: [Shape]) -> Int {
  counts = plain.solution_counts(pieces, calendar.dates().map(date => (date.month, date.day)))
  counts.count(solutions => solutions == 0)
}

fn exposes_every_date(candidate: Puzzle) -> Bool {
  shows_every_date(candidate, count.every_solution(candidate, 2))
}

test "the classic pieces pass, and pieces that expose only some dates don't" {
  expect exposes_every_date(Puzzle.new(samples.classic_pieces()))
  expect not exposes_every_date(Puzzle.new(samples.large_pieces()))
}

test "the survivor is the seed's first set that the plain search finds no fault with" {
  set_time_limit(120s)
  design = first_survivor(7, 100, 2) else panic("seed 7 has a survivor")
  var rng = random.new(7)
  expect design.index == 1
  expect dates_missed_by(invent.pieces(edit rng)) > 0
  expect design.puzzle.pieces == invent.pieces(edit rng)
  expect dates_missed_by(design.puzzle.pieces) == 0
}

test "it tries just as many sets as it's told to" {
  expect first_survivor(7, 1, 2) is none
  expect first_survivor(7, 2, 2) is not none
}

test "a set that passes the awkward dates is still rejected if it misses another" {
  set_time_limit(120s)
  var rng = random.new(98)
  pieces = invent.pieces(edit rng)
  expect not misses_an_awkward_date(Puzzle.new(pieces)) and dates_missed_by(pieces) == 1
  expect first_survivor(98, 1, 2) is none
}
