// Counts every solution of a puzzle, on several threads.
//
// The top of the search is cut into numbered prefixes. Each thread has its own links and its own
// census, and keeps claiming the next numbers until there are none left. Then it hands its census
// in. Sums don't depend on their order, so it doesn't matter which thread got which prefix.
import cores
import ./calendar { Date }
import ./census { Census }
import ./memo { Memo, Room }
import ./painting { Painting }
import ./puzzle { Puzzle }
import ./search { Next, Position, Search, Visitor }

// The runtime can start no more than this.
pub type ThreadCount = Int where 1 <= it <= 256

// One prefix can take far longer than another. With this many for each thread, the last ones to
// finish hold up the rest only briefly.
const prefixes_per_thread = 64

// The size of each thread's memo.
const memo_room = Room { dead_ends: 16_384, entries: 2048, solutions: 4096 }

// All that the threads share.
locked port Work = Ledger { claim_next, hand_in, total }

type Ledger {
  prefix_count: Size,
  threads: ThreadCount,
  claimed: Size = 0,
  census: Census = Census.new(),
}

// The prefixes whose numbers are from `start` up to `end`.
data Batch { start: Size, end: Size }

// Returns some prefixes that nobody has had yet, or none if they've all been claimed. Neighbors
// share many positions, so the first batches are long, to make the most of a thread's memo. The
// last are short, so that the threads finish together.
fn Ledger.claim_next(edit self) -> Batch? {
  // The numbers go out in order, with none skipped or repeated.
  claim @prefix_count == old @prefix_count and @census == old @census
  claim if old @claimed < @prefix_count {
    result == Batch { start: old @claimed, end: @claimed }
      and old @claimed < @claimed <= @prefix_count
  } else {
    result is none and @claimed == old @claimed
  }

  if @claimed >= @prefix_count { return none }
  start = @claimed
  @claimed += (@prefix_count - start).ceil_div(2 * @threads)
  Batch { start, end: @claimed }
}

fn Ledger.hand_in(edit self, part: Census) {
  claim @prefix_count == old @prefix_count and @claimed == old @claimed
  claim every date: Date {
    @census.tally.solutions_on(date)
      == (old @census).tally.solutions_on(date) + part.tally.solutions_on(date)
  }

  @census.add(part)
}

fn Ledger.total(self) -> Census { @census }

pub fn every_solution(problem: Puzzle, threads: ThreadCount) -> Census {
  var prefixes = problem.search.prefixes(problem.start(), prefixes_per_thread * threads)
  prefixes.sort_by(prefix => prefix.open)  // Those that have used the same pieces come together.
  share_out(problem, prefixes, threads)
}

fn share_out(problem: Puzzle, prefixes: [Position], threads: ThreadCount) -> Census {
  proved require every prefix in prefixes { problem.search.can_start_at(prefix) }

  with Work = Ledger { prefix_count: prefixes.size, threads } {
    cores.each(threads, _ => {
      var own_search = copy problem.search, counter = Counter {}
      var own_memo = Memo.new(memo_room, problem.search.rows())
      while Work.claim_next() is some(batch) {
        for prefix in prefixes[batch.start..batch.end] {
          exhaust(edit own_search, edit own_memo, prefix, edit counter)
        }
      }

      Work.hand_in(counter.census)
    })

    Work.total()
  }
}

// The inner search, where nearly all of the time goes.
fn exhaust(edit own_search: Search, edit own_memo: Memo, prefix: Position, edit counter: Counter) {
  proved require own_search.is_at_rest()
    and own_search.can_start_at(prefix)
    and own_memo.rows == own_search.rows()
  claim never allocates
  claim own_search.is_at_rest()
    and own_search.has_problem_of(old own_search)
    and own_memo.rows == old own_memo.rows

  own_search.each_solution(edit own_memo, prefix, edit counter)
}

// Puts each solution that one thread finds in its census.
type Counter {
  census: Census = Census.new(),
  solutions: ProofOnly<List<Painting>> = proof_only([]),
}

Counter is Visitor {
  spec fn seen(self) -> [Painting] { @solutions }
  spec fn has_enough(self) -> Bool { false }

  inline fn visit(edit self, solution: Painting) -> Next {
    @census.record(solution)
    @solutions = proof_only(@solutions + [solution])
    :go_on
  }
}
