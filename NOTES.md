# Notes

## Open questions
- **Does "a plain single-threaded search" count mirror images apart?** Here two solutions differ if
  some piece covers other squares. Turning a symmetric piece over in its place isn't a new solution.
- **Is February 29 a date?** Here it is, so there are 366. The board can also show six days that
  never come, such as February 30. A set needn't expose those, and no total includes them.
- **Does "dancing links" mean Knuth's algorithm as he wrote it?** Here clashing rows are unlinked and
  linked back in, but a node holds all of a piece's rows for a square, the squares are filled in a
  fixed order, and a lookahead and a memo spare the links much of their work.

## Rules that must always hold
1. The pieces that I saw out can expose every date of the year, February 29 included.
2. Every solution is counted exactly once, so the totals match a plain search on one thread.
3. No day has fewer solutions than the cruellest, and of the days that tie it's the earliest.
4. The solution that's printed works: each piece is used once, none overlaps another or the edge,
   and only that day's month and number show.
5. A seed gives me the same pieces, totals and cruellest day on any number of cores.
6. If no set works, the command says so and fails. It never hands me a set that misses a date.
7. A full count takes seconds: the inner search never allocates, and no core is left without work.

## Other rules
- Pieces may be turned and flipped, so both faces of the wood get used.
- A piece has four, five or six squares, joined by their sides. No two in a set are alike, even when
  turned or flipped.
- `--tries` only says when to give up. A seed's puzzle is the same for any number that reaches it.
- A failure prints nothing on standard output, unless it's the printing that fails partway, as on a
  full disk.
