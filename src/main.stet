// calendar-puzzle [--seed N] [--tries N | --kindest N] [--threads N]
// calendar-puzzle --seed N [--tries N | --kindest N] [--threads N]
//   --date MM-DD|all [--placed FILE] [--hint N]
import cli
import cores
import io
import system
import ./answer
import ./columns { max_pieces }
import ./count
import ./design { Design, Goal }
import ./hint { Hint }
import ./painting { Layout }
import ./placed
import ./report

// Invents pieces that can expose every date on a calendar board, counts their solutions, and solves
// the day that has the fewest, or any day that you ask for.
data Options {
  seed: u64?,  // the same seed gives the same puzzle (default: a random one)
  tries: design.Tries?,  // how many sets of pieces to try before giving up (default: 1000)
  kindest: design.SetCount?,  // of the first N sets, take the one whose hardest day is easiest
  threads: count.ThreadCount?,  // how many threads to use (default: one for each core)
  date: answer.Dates?,  // solve this date, or every date for "all", in place of the report
  placed: cli.File?,  // the board as it is now: seven rows of a to h, or . for a bare square
  hint: Hint?,  // draw only this many more pieces of the solution
}
  where date is none or seed is not none, "--date needs --seed",
    hint is none or date is not none, "--hint needs --date",
    placed is none or date is not none, "--placed needs --date",
    placed is none or date != :all, "--placed can't be used with --date all"

Options is cli.Cli { date as "--date MM-DD", placed as "--placed FILE" }

fn Options.goal(self) -> Goal {
  require @kindest is none or @tries is none  // read_options has seen to that.

  if @kindest is some(set_count) { :kindest_of(set_count) } else { :first_of(@tries else 1000) }
}

fn main() -> u8 {
  // With good options it prints once, unless it gives up or the board is wrong.
  claim cli.read<Options> called
  claim after read_options() returned _ { design.choose called or is_board_wrong() }
  claim if design.choose returned some(_) and not is_board_wrong() {
    result == 0 and Console.print.calls.size == 1
  }

  // A failure prints nothing.
  claim if design.choose returned none { result == 1 and Console.print never called }
  claim if is_board_wrong() { result == 2 and Console.print never called }

  // It reads at most one file, and only a board that was given can be wrong.
  claim io.read.calls.size <= 1
  claim not is_board_wrong()
    or any cli.read<Options>(_, _, _, _, _) returned asked { asked.placed is not none }

  options = read_options() catch e { return cli.report(e) }
  var on_board: Layout? = none
  if options.placed is some(file) {
    contents = io.read(file.path(), placed.max_file_bytes) catch e { return refuse_board("{e}") }
    on_board = placed.parse(contents) catch e { return refuse_board("{e}") }
  }

  seed = options.seed else u64(Random.below(1_000_000_000))  // This is short enough to write down.
  threads = options.threads else cores.count()
  cores.at_most(threads)

  goal = options.goal()
  chosen = design.choose(seed, goal, threads) else return admit_failure(seed, goal)

  if on_board is some(layout) {
    placed.check_shapes(layout, chosen.puzzle.placements) catch e { return refuse_board("{e}") }
  }

  text = if options.date is some(dates) {
    answer.of(seed, goal, chosen, dates, on_board, options.hint else max_pieces)
  } else {
    report.of(seed, goal, chosen)
  }

  Console.print(text.trim_end())
  0
}

// --help comes first, then a clash, and then any other mistake.
fn read_options() -> Options {
  // Options that cli accepts are refused only for a clash.
  claim succeeds == (cli.read<Options> returned _ and refuse_a_clash never failed)

  options = cli.read<Options>("calendar-puzzle") catch mistake {
    refuse_a_clash()
    fail mistake
  }

  refuse_a_clash()
  options
}

// This can't be in Options' `where`, since cli stops at a bad value before it looks there, and the
// clash has to be named whatever the values are.
fn refuse_a_clash() {
  if is_given("--kindest") and is_given("--tries") {
    fail cli.invalid("calendar-puzzle", "--kindest can't be used with --tries")
  }
}

fn is_given(option: Str) -> Bool { Env.args().any(word => word.cut('=').0 == option) }

fn admit_failure(seed: u64, goal: Goal) -> u8 {
  limit: LogLine = match goal {
    :first_of(tries) => "--tries {tries}"
    :kindest_of(set_count) => "--kindest {set_count}"
  }

  io.report(1, "calendar-puzzle: with seed {seed} and {limit}, every set missed a date")
}

fn refuse_board(reason: Str) -> u8 {
  io.report(2, "calendar-puzzle: --placed: {system.unquoted_line(reason)}")
}

// The rules for the whole program, in the order of the calls that they're about.

// It gives up on a file of more than 4,096 bytes, and has no other way to reach one.
claim before io.read(_, max_bytes) { max_bytes == 4096 }
claim never uses files except [io.read]

// It looks for a set with the seed, the tries or the --kindest, and the threads that were given.
claim before design.choose(seed, goal, threads) {
  any cli.read<Options>(_, _, _, _, _) returned asked {
    (asked.seed is none or asked.seed == seed)
      and (asked.threads is none or asked.threads == threads)
      and match goal {
        :first_of(tries) => asked.kindest is none and tries == (asked.tries else 1000)
        :kindest_of(set_count) => asked.kindest == set_count and asked.tries is none
      }
  }
}

// A report is for the chosen set, and only with no date.
claim before report.of(seed, goal, reported) {
  was_chosen(seed, goal, reported)
    and any cli.read<Options>(_, _, _, _, _) returned asked { asked.date is none }
}

// An answer is for the chosen set, and the date, the board and the hint that were given.
claim before answer.of(seed, goal, answered, dates, on_board, more) {
  was_chosen(seed, goal, answered)
    and (on_board is none or any placed.parse(_) returned layout { on_board == layout })
    and any cli.read<Options>(_, _, _, _, _) returned asked {
      asked.date == dates
        and more == (asked.hint else 8)
        and (asked.placed is none) == (on_board is none)
    }
}

// It prints nothing but a report or an answer, and that begins by naming the chosen set.
claim before Console.print(printed) {
  is_report_or_answer(printed) and any design.choose(seed, goal, _) returned found {
    found is some(chosen) and printed.starts_with(report.first_line(seed, goal, chosen.index))
  }
}

spec fn was_chosen(seed: u64, goal: Goal, set: Design) -> Bool {
  any design.choose(tried, sought, _) returned found {
    tried == seed and sought == goal and found is some(chosen) and identical(chosen, set)
  }
}

spec fn is_report_or_answer(printed: Str) -> Bool {
  (any report.of(_, _, _) returned text { printed == text.trim_end() })
    or any answer.of(_, _, _, _, _, _) returned text { printed == text.trim_end() }
}

spec fn is_board_wrong() -> Bool {
  io.read failed or placed.parse failed or placed.check_shapes failed
}
