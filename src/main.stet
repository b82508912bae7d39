// calendar-puzzle [--seed N] [--tries N] [--threads N]
import cli
import cores
import io
import ./count
import ./design
import ./report

// Invents pieces that can expose every date on a calendar board, counts their solutions, and solves
// the day that has the fewest.
data Options {
  seed: u64?,                   // the same seed gives the same puzzle (default: a random one)
  tries: design.Tries = 1000,   // how many sets of pieces to try before giving up
  threads: count.ThreadCount?,  // how many threads to use (default: one for each core)
}

Options is cli.Cli

fn main() -> u8 {
  options = cli.read<Options>("calendar-puzzle") catch e { return cli.report(e) }
  seed = options.seed else u64(Random.below(1_000_000_000))  // This is short enough to write down.
  threads = options.threads else cores.count()
  cores.at_most(threads)

  chosen = design.first_survivor(seed, options.tries, threads) else return io.report(
    1,
    "calendar-puzzle: with seed {seed} and --tries {options.tries}, every set missed a date",
  )

  Console.print(report.of(seed, chosen).trim_end())
  0
}
