// One thread's part of a count, or several threads' parts added together.
//
// A proof can't follow a value through the threads' ledger. So a share carries what it counted,
// its claim says that its census is right for that, and the sum is checked against the whole job.
import ./board { Squares }
import ./calendar { Date }
import ./census { Census }
import ./columns { max_pieces }
import ./links { Row }
import ./model
import ./search { Position, endings_of }

// Some prefixes that have been exhausted, and the number of the first.
pub data Finished { start: Size, prefixes: List<Position> }

pub type Share {
  pub readonly placements: List<List<Squares>>,
  pub readonly batches: List<Finished>,
  pub readonly census: Census,
}
  claim is_census_of(@census, @placements, @batches)

pub fn Share.empty(take placements: List<List<Squares>>) -> Share {
  require placements.size <= max_pieces

  Share { placements, batches: [], census: Census.new() }
}

pub fn Share.new(
  take placements: List<List<Squares>>,
  take batches: List<Finished>,
  take counted: Census,
) -> Share {
  proved require is_census_of(counted, placements, batches)

  Share { placements, batches, census: counted }
}

pub fn Share.add(edit self, other: Share) {
  require other.placements == @placements
  claim @batches == old @batches + other.batches

  @batches.extend(other.batches)
  @census.add(other.census)
}

// Returns the census, or none unless the batches have each of these prefixes exactly once.
pub fn Share.census_of(self, placements: [List<Squares>], prefixes: [Position]) -> Census? {
  claim if result is some(whole) {
    placements.size <= max_pieces and every date: Date {
      whole.tally.solutions_on(date)
        == endings_of(prefixes, model.rows_of(placements), board.exposed_on(date))
    }
  }

  in_order = @batches.sorted_by(batch => batch.start)
  if @placements != placements or in_order.flat_map(batch => copy batch.prefixes) != prefixes {
    return none
  }

  prove every date: Date {
    endings_in(@batches, model.rows_of(placements), board.exposed_on(date))
      == endings_of(prefixes, model.rows_of(placements), board.exposed_on(date))
  } by {
    order_is_ignored(@batches, in_order, model.rows_of(placements), board.exposed_on(date))
  }

  @census
}

// Each date has as many solutions as the plain search finds below the batches' prefixes.
pub spec fn is_census_of(
  counted: Census,
  placements: [List<Squares>],
  batches: [Finished],
) -> Bool {
  placements.size <= max_pieces and every date: Date {
    counted.tally.solutions_on(date)
      == endings_in(batches, model.rows_of(placements), board.exposed_on(date))
  }
}

pub spec fn endings_in(batches: [Finished], rows: [Row], bare: Squares) -> Int {
  batches.sum(batch => endings_of(batch.prefixes, rows, bare))
}

proof fn order_is_ignored(batches: [Finished], in_order: [Finished], rows: [Row], bare: Squares) {
  require is_permutation(batches, in_order)
  claim endings_in(batches, rows, bare)
    == endings_of(in_order.flat_map(batch => batch.prefixes), rows, bare)

  batches_add_up(in_order, rows, bare)
}

proof fn batches_add_up(batches: [Finished], rows: [Row], bare: Squares) {
  decreases batches.size
  claim endings_in(batches, rows, bare)
    == endings_of(batches.flat_map(batch => batch.prefixes), rows, bare)

  if batches.last() is some(last) { batches_add_up(batches[..batches.size - 1], rows, bare) }
}
