// Counts every solution of a puzzle, on several threads.
//
// The top of the search is cut into numbered prefixes. Each thread has its own links and its own
// census, and keeps claiming the next numbers until there are none left. Then it hands its share
// in. Sums don't depend on their order, so it doesn't matter which thread got which prefix.
import cores
import ./board { Squares }
import ./calendar { Date }
import ./census { Census }
import ./columns
import ./links { Row }
import ./memo { Memo, Room }
import ./model
import ./painting { Painting, count_showing }
import ./puzzle { Puzzle }
import ./search { Next, Position, Search, Visitor, endings_of }
import ./share { Finished, Share }

// The runtime can start no more than this.
pub type ThreadCount = Int where 1 <= it <= 256

// One prefix can take far longer than another. With this many for each thread, the last ones to
// finish hold up the rest only briefly.
const prefixes_per_thread = 64

// The size of each thread's memo.
const memo_room = Room { dead_ends: 16_384, entries: 2048, solutions: 4096 }

// All that the threads share.
locked port Work = Ledger { claim_next, hand_in, combined_share }

type Ledger { prefix_count: Size, threads: ThreadCount, claimed: Size = 0, handed_in: Share }

// The prefixes whose numbers are from `start` up to `end`.
data Batch { start: Size, end: Size }

// Returns some prefixes that nobody has had yet, or none if they've all been claimed. Neighbors
// share many positions, so the first batches are long, to make the most of a thread's memo. The
// last are short, so that the threads finish together.
fn Ledger.claim_next(edit self) -> Batch? {
  // The numbers go out in order, with none skipped or repeated.
  claim @prefix_count == old @prefix_count and @handed_in == old @handed_in
  claim if old @claimed < @prefix_count {
    result == Batch { start: old @claimed, end: @claimed }
      and old @claimed < @claimed <= @prefix_count
  } else {
    result is none and @claimed == old @claimed
  }

  // Nobody gets more than an even share of what's left, rounded up.
  claim @threads == old @threads
  claim if result is some(batch) {
    (batch.end - batch.start - 1) * @threads < @prefix_count - batch.start
  }

  if @claimed >= @prefix_count { return none }
  start = @claimed
  @claimed += (@prefix_count - start).ceil_div(2 * @threads)
  Batch { start, end: @claimed }
}

fn Ledger.hand_in(edit self, part: Share) {
  claim @prefix_count == old @prefix_count and @claimed == old @claimed
  claim @handed_in.batches == (old @handed_in).batches + part.batches

  @handed_in.add(part)
}

fn Ledger.combined_share(self) -> Share { @handed_in }

// Counts the solutions of all the dates at once.
pub fn take_census(problem: Puzzle, threads: ThreadCount) -> Census {
  // Each date's count is the plain search's, whatever the number of threads and their order.
  claim every date: Date {
    result.tally.solutions_on(date) == model.solutions_on(problem.placements, date)
  }

  // Each thread has dozens of prefixes to claim, unless the cut has reached the solutions.
  claim before share_out(_, cut, sharers, _) {
    sharers == threads and (cut.size >= 64 * threads or every prefix in cut { prefix.open == 0 })
  }

  var prefixes = problem.search.prefixes(problem.start(), prefixes_per_thread * threads)
  prefixes.sort_by(prefix => prefix.open)  // Those that have used the same pieces come together.
  prove every bare: Squares {
    endings_of(prefixes, problem.search.rows(), bare)
      == problem.start().endings(problem.search.rows(), bare)
  }

  proof prefixes_show_only_dates(prefixes, problem.search.rows(), problem.start())
  prove every date: Date {
    problem.start().endings(problem.search.rows(), board.exposed_on(date))
      == model.solutions_on(problem.placements, date)
  } by {
    model.endings_of_a_date(problem.placements, date)
  }

  share_out(problem, prefixes, threads, memo_room)
}

fn share_out(problem: Puzzle, prefixes: [Position], threads: ThreadCount, room: Room) -> Census {
  proved require every prefix in prefixes { is_prefix_for(problem.search, prefix) }
  claim every date: Date {
    result.tally.solutions_on(date)
      == endings_of(prefixes, problem.search.rows(), board.exposed_on(date))
  }

  // Every thread comes for a share.
  claim own_share.calls.size == threads

  nothing_yet = Share.empty(problem.placements)
  with Work = Ledger { prefix_count: prefixes.size, threads, handed_in: nothing_yet } {
    cores.each(threads, _ => Work.hand_in(own_share(problem, prefixes, room)))
    Work.combined_share().census_of(problem.placements, prefixes)
      else panic("each prefix is handed in exactly once")
  }
}

// Claims batches and exhausts them, until there are none left.
fn own_share(problem: Puzzle, prefixes: [Position], room: Room) -> Share {
  proved require every prefix in prefixes { is_prefix_for(problem.search, prefix) }

  var own_search = copy problem.search, own_memo = Memo.new(room, problem.search.rows())
  var counter = Counter {}, finished = List<Finished>()
  spec rows = problem.search.rows()
  while Work.claim_next() is some(Batch { start, end }) {
    invariant own_search.has_problem_of(problem.search) and own_search.is_at_rest()
    invariant own_memo.rows == rows and counter.has_only_dates()
    invariant every bare: Squares {
      count_showing(counter.solutions, bare) == share.endings_in(finished, rows, bare)
    }

    batch = prefixes[start..end]
    for done, prefix in batch {
      invariant every bare: Squares {
        count_showing(counter.solutions, bare)
          == share.endings_in(finished, rows, bare) + endings_of(batch[..done], rows, bare)
      }

      exhaust(edit own_search, edit own_memo, prefix, edit counter)
    }

    finished.push(Finished { start, prefixes: copy batch })
  }

  Share.new(problem.placements, finished, counter.census)
}

// The inner search, where nearly all of the time goes.
fn exhaust(edit own_search: Search, edit own_memo: Memo, prefix: Position, edit counter: Counter) {
  proved require own_search.is_at_rest() and is_prefix_for(own_search, prefix)
  proved require own_memo.rows == own_search.rows() and counter.has_only_dates()
  claim never allocates
  claim own_search.is_at_rest() and own_search.has_problem_of(old own_search)
  claim own_memo.rows == old own_memo.rows and counter.has_only_dates()
  claim every bare: Squares {
    count_showing(counter.solutions, bare)
      == count_showing(old counter.solutions, bare) + prefix.endings(own_memo.rows, bare)
  }

  own_search.each_solution(edit own_memo, prefix, edit counter)
}

// Puts each solution that one thread finds in its census.
type Counter {
  census: Census = Census.new(),
  solutions: ProofOnly<List<Painting>> = proof_only([]),
}
  claim if show_only_dates(@solutions) {
    every date: Date {
      @census.tally.solutions_on(date) == count_showing(@solutions, board.exposed_on(date))
    }
  }

Counter is Visitor {
  spec fn seen(self) -> [Painting] { @solutions }
  spec fn has_enough(self) -> Bool { false }

  inline fn visit(edit self, solution: Painting) -> Next {
    @census.record(solution)
    @solutions = proof_only(@solutions + [solution])
    :go_on
  }
}

spec fn Counter.has_only_dates(self) -> Bool { show_only_dates(@solutions) }

// Here a date is any month with any day.
spec fn show_only_dates(solutions: [Painting]) -> Bool {
  every bare: Squares {
    board.is_month_and_day(bare) or count_showing(solutions, bare) == 0
  }
}

spec fn is_prefix_for(whole: Search, prefix: Position) -> Bool {
  whole.can_start_at(prefix) and leads_only_to_dates(prefix, model.rows_of(whole.placements()))
}

spec fn leads_only_to_dates(prefix: Position, rows: [Row]) -> Bool {
  every bare: Squares {
    board.is_month_and_day(bare) or prefix.endings(rows, bare) == 0
  }
}

proof fn prefixes_show_only_dates(prefixes: [Position], rows: [Row], start: Position) {
  require start.painting.bare() == 0, start.open & columns.markers == columns.markers
  require every bare: Squares {
    endings_of(prefixes, rows, bare) == start.endings(rows, bare)
  }

  claim every prefix in prefixes { leads_only_to_dates(prefix, rows) }

  prove every at in 0..prefixes.size {
    every bare: Squares {
      board.is_month_and_day(bare) or prefixes[at].endings(rows, bare) == 0
    }
  } by {
    prove if model.can_leave(start.open, bare) { board.is_month_and_day(bare) } by bits
  }
}
