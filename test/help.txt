usage: calendar-puzzle [options]
Invents pieces that can expose every date on a calendar board, counts their solutions, and solves
the day that has the fewest, or any day that you ask for.
  --seed N       the same seed gives the same puzzle (default: a random one)
  --tries N      how many sets of pieces to try before giving up (default: 1000) (at least 1)
  --kindest N    of the first N sets, take the one whose hardest day is easiest (1 to 1000)
  --threads N    how many threads to use (default: one for each core) (1 to 256)
  --date MM-DD   solve this date, or every date for "all", in place of the report
  --placed FILE  the board as it is now: seven rows of a to h, or . for a bare square
  --hint N       draw only this many more pieces of the solution (0 to 8)
  -h, --help
