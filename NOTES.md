# Notes

## Rules that must always hold
1. The pieces that I'm given can expose every date of the year, February 29 included. If no set
   does, the command says so and fails.
2. Every count has each solution exactly once, so the totals match a plain search on one thread, and
   the dates add up to the report's total.
3. No day has fewer solutions than the cruellest, and of the days that tie it's the earliest.
4. A whole solution that's printed works: each piece is used once, none overlaps another or the edge,
   and only that day's month and number show.
5. The seed, and any N for `--kindest`, typed back just as they're printed, give me the same pieces,
   totals and cruellest day on any number of cores, in the report and in help alike.
6. A full count takes seconds: the inner search never allocates, and no core is left without work.
7. With `--kindest N`, none of the seed's first N sets is kinder than the one that I get. A set is
   kinder if its cruellest day has more solutions, or as many and its 366 dates have more in all.
   Of equally kind sets, I get the one with the lowest number.
8. Help never misleads me. It names the puzzle that it's really for, in the report's own words. The
   pieces drawn are all part of one real solution for that date, staying pieces never move, and I'm
   never told to take off more than I must.
9. A bigger hint only adds pieces to a smaller one, on any number of cores.
10. Spaces, tabs, carriage returns, blank lines and a leading byte-order mark never change a board's
    answer, within the file's limit of 4,096 bytes.

## Other rules
- Two solutions differ if some piece covers other squares. Turning a symmetric piece over in its
  place isn't a new solution.
- The board can show six days that never come, such as February 30. A set needn't expose those, no
  total includes them, and `--date` refuses them.
- A piece has four, five or six squares, joined by their sides. No two in a set are alike, even when
  turned or flipped.
- `--kindest` with `--tries` is refused under `--kindest`'s name, even if a value is wrong too.
- Which solution is drawn depends only on the puzzle, the date and the staying pieces. For the
  cruellest day with no staying piece, it's the report's.
- A `--placed` file's rows are checked from the top, so a wrong row is named even if there aren't
  seven. Blank lines, which may have spaces, tabs and carriage returns, count in its line's number.
  A leading byte-order mark isn't part of line 1, so it never brings on `may be invisible`.
- A file that can't be read, is too large or has wrong rows exits with 2 even if `--tries` or
  `--kindest` would run out of sets. A letter can only be checked once there's a puzzle, so there
  running out comes first.
- A failure prints nothing on standard output, unless it's the printing that fails partway, as on a
  full disk.
