import ./plain
import ./samples
import ./shape { Shape }

fn dates_missed_by(pieces: [Shape]) -> Int {
  plain.counts_for_the_year(pieces).count(solutions => solutions == 0)
}

fn exposes_every_date(candidate: Puzzle) -> Bool {
  census = count.take_census(candidate, 2)
  check_examples(candidate, census)
  shows_every_date(census)
}

test "the classic pieces pass, and pieces that expose only some dates don't" {
  expect exposes_every_date(Puzzle.new(samples.classic_pieces()))
  expect not exposes_every_date(Puzzle.new(samples.large_pieces()))
}

test "the survivor is the seed's first set that the plain search finds no fault with" {
  set_time_limit(120s)
  design = first_survivor(7, 100, 2) else panic("seed 7 has a survivor")
  var rng = random.new(7)
  expect design.index == 1
  expect dates_missed_by(invent.pieces(edit rng)) > 0
  expect design.puzzle.pieces == invent.pieces(edit rng)
  expect dates_missed_by(design.puzzle.pieces) == 0
}

test "it tries just as many sets as it's told to" {
  expect first_survivor(7, 1, 2) is none
  expect first_survivor(7, 2, 2) is not none
}

test "a set that passes the awkward dates is still rejected if it misses another" {
  set_time_limit(120s)
  var rng = random.new(98)
  pieces = invent.pieces(edit rng)
  expect not misses_an_awkward_date(Puzzle.new(pieces)) and dates_missed_by(pieces) == 1
  expect first_survivor(98, 1, 2) is none
}

// Returns the kindness of a seed's first two sets, and the index of the one that's kept.
fn contest(seed: u64) -> ((Int, Int), (Int, Int), Int) {
  var rng = random.new(seed)
  first = if_it_survives(Puzzle.new(invent.pieces(edit rng)), 0, 2) else panic("set 1 works")
  second = if_it_survives(Puzzle.new(invent.pieces(edit rng)), 1, 2) else panic("set 2 works")
  kept = kindest(seed, 2, 2) else panic("one is kept")
  (first.kindness(), second.kindness(), kept.index)
}

test "the cruellest day decides which set is kinder, whatever the totals" {
  set_time_limit(120s)
  expect contest(129) == ((4, 28_645), (7, 18_606), 1)
  expect contest(209) == ((2, 9419), (1, 17_351), 0)
}

test "if the cruellest days tie, the larger total is kinder" {
  set_time_limit(120s)
  expect contest(437) == ((1, 14_821), (1, 17_845), 1)
  expect contest(552) == ((1, 12_635), (1, 6277), 0)
}

test "of equally kind sets, the first is kept" {
  set_time_limit(120s)
  expect contest(69_182) == ((6, 20_814), (6, 20_814), 0)
}

test "it looks at just as many sets as it's told to, and keeps none that misses a date" {
  set_time_limit(120s)
  expect kindest(7, 1, 2) is none
  expect kindest(7, 2, 2)?.index == 1
  expect kindest(7, 3, 2)?.index == 2
  expect kindest(98, 1, 2) is none
}
