# Calendar Puzzle Maker

Designs a wooden puzzle: a board of 12 months and 31 days, and eight pieces that cover everything
except today's date. It invents sets of pieces from a seed, rejects any that miss a date, and counts
every solution of the first one that doesn't, with dancing links on all cores. Then it draws the
board and the pieces, and solves the cruellest day, which is the one with the fewest solutions. It
can also pick the kindest of many sets. Once the puzzle is sawn, it can solve any other day, give
hints, and help when you're stuck.

    stet build -o tmp/calendar-puzzle
    tmp/calendar-puzzle --seed 7

[All that this prints](test/seed-7.txt) ends with:

    The 366 dates have 11,980 solutions in all.
    The cruellest day is October 6, with 1 solution:
    ┌───────┬───┬───────────┐
    │ g   g │ e │ d   d   d │
    │   ┌───┘   ├───┐       │
    │ g │ e   e │Oct│ d   d │
    │   └───┐   └───┼───┬───┼───┐
    │ g   g │ e   e │ c │ 6 │ b │
    ├───────┼───────┤   ├───┘   │
    │ a   a │ f   f │ c │ b   b │
    │       ├───┐   │   └───┐   │
    │ a   a │ h │ f │ c   c │ b │
    │       │   │   └───┐   │   │
    │ a   a │ h │ f   f │ c │ b │
    ├───────┘   ├───────┴───┴───┘
    │ h   h   h │
    └───────────┘

| Option | Meaning |
|-|-|
| `--seed N` | From 0 to 2^64 - 1. Without it, the command picks a seed and prints it. |
| `--tries N` | How many sets to try, 1,000 by default. About one set in five works. |
| `--kindest N` | From 1 to 1,000. Take the kindest of the seed's first N sets. It can't go with `--tries`. |
| `--threads N` | From 1 to 256, and one for each core by default. It never changes the output. |
| `--date MM-DD` | In place of the report, count that date's solutions and draw one. It needs `--seed`. |
| `--date all` | An answer book: the same for each of the 366 dates, in order. |
| `--placed FILE` | What's on the board now, in at most 4,096 bytes. It needs a single `--date`. |
| `--hint N` | From 0 to 8. Draw only the staying pieces and the first N others by letter. It needs `--date`. |

It exits with 1 if every set missed a date, with 2 for a bad option or a bad `--placed` file, with 101
if it panics or can't write its output, and with 102 if it runs out of memory.

On four cores, the seeds from 0 to 199 take about 3.3 s in all. Of those, seed 11 has the most
solutions, 231,259, and takes 0.04 s and 3.7 MB. Its answer book takes 0.4 s, or 1.1 s on one thread.

## A kinder set
The first set that works is often hard: seed 7's has a day with one solution. `--kindest N` looks at
the seed's first N sets, and takes the one whose cruellest day has the most solutions. Of those that
tie, it takes the one with the most over the 366 dates, and then the one with the lowest number. The
sets are numbered from 1, and those that miss a date are among the N, though they're never chosen.

    tmp/calendar-puzzle --seed 7 --kindest 10

[Its report](test/seed-7-kindest-10.txt), whose cruellest day has 13 solutions, begins:

    Seed 7, set 3, the kindest of 10.

**Write down N along with the seed, since you'll need both to get help.** Type them just as they're
printed, with no commas. With another N, or none, the answer may be for other pieces.

    tmp/calendar-puzzle --seed 7 --kindest 10 --date 03-05 --hint 2

Help begins with the first line of the report for the same seed and N, and an answer book has it once,
at the top. **Compare that line with your report's.** If they differ, the help may not be for the
pieces that you sawed.

If all N sets miss a date, it says so and exits with 1. **That's common with a small N.** Of the seeds
from 0 to 199, it happens to 161 with `--kindest 1`, 64 with 5, 24 with 10 and none with 20.

`--kindest 1000` takes under 2 s and 7 MB on four cores, or 5 s on one thread. Help takes as long,
since it picks the set again.

## When you're stuck
Write the board's seven rows in a file, with each piece's letter from the report, and a dot for a bare
square. A piece may cover the date. Spaces, tabs, carriage returns and blank lines are ignored, and so
is a UTF-8 byte-order mark at the very start. Any other mark is refused by its line, even after the
seventh row. If that line has something that isn't visible ASCII, such as a no-break space, the message
adds that the mark `may be invisible`.

    . . a a a .
    . . a a a .
    . . . . . . .
    . . . . g g .
    . . . . g . .
    . . . . g g .
    . . .

Then `tmp/calendar-puzzle --seed 7 --date 03-01 --placed board.txt --hint 1` prints:

    Seed 7, after rejecting 1 set that missed a date.
    March 1 has 11 solutions.
    Take off: a, g.
    Ways to finish: 11.
    ┌───┬───┬───┬───┬───┬───┐
    │Jan│Feb│Mar│Apr│May│Jun│
    ├───┼───┼───┼───┼───┼───┤
    │Jul│Aug│Sep│Oct│Nov│Dec│
    ├───┼───┼───┼───┼───┼───┼───┐
    │ 1 │ 2 │ 3 │ 4 │ 5 │ 6 │ 7 │
    ├───┼───┼───┼───┼───┼───┴───┤
    │ 8 │ 9 │10 │11 │12 │ a   a │
    ├───┼───┼───┼───┼───┤       │
    │15 │16 │17 │18 │19 │ a   a │
    ├───┼───┼───┼───┼───┤       │
    │22 │23 │24 │25 │26 │ a   a │
    ├───┼───┼───┼───┴───┴───────┘
    │29 │30 │31 │
    └───┴───┴───┘

`Take off` appears only if no solution keeps all of your pieces. It names as few as it can. Of equally
small choices, it takes the one that leaves the most ways to finish, and then the first alphabetically.
With `--hint 0` and no staying piece, no board is drawn.

A board's file may have at most 4,096 bytes, ignored ones included. A longer one is refused at once as
`too large`, before its rows are checked. The board may come through a pipe, as with
`--placed /dev/stdin`.

## How it works
| File in src/ | What it has |
|-|-|
| calendar, board, shape | The dates, the squares, and the places where a piece fits |
| columns, links | The puzzle as an exact cover problem that covers every date, and dancing links |
| search, lookahead, memo | The search and its prefixes, seeing dead ends early, and recalling endings |
| painting, puzzle, preference | A solution, the rules that it keeps, and which one is printed |
| invent, design | Growing pieces, rejecting sets, and picking the kindest |
| count, share, census, tally | The threads, what each hands in, and each date's count and example |
| placed, advice, hint | Reading a board, what to take off it, and how much of a solution to show |
| picture, report, answer, main | The drawings, the words and the command |
| model, proofs/ | The plain search that the claims are about, and the longer proofs |

## What's proved
"The plain search" is a slow, simple search for one date's solutions, with no threads or shortcuts.
It's `solutions_on` in src/model.stet.

Counting
- **Each date's count is the plain search's,** on any number of threads and in any order. One part of
  that is checked on every count instead: that the threads hand in each part of the search just once.
- **The total and the cruellest day are the plain search's.** Each date is in the total once. No date
  has fewer solutions than the cruellest, and every earlier date has more.
- **Every way to turn, flip and slide a piece onto the board is considered,** once, and no others.
- The inner search, where a count spends its time, never allocates.
- A count is cut into at least 64 parts for each thread, unless it's too small for that. No thread takes
  more at once than an even share of the parts that are left.

Choosing the pieces
- **Without `--kindest`, you get the seed's first set that misses no date.**
- **With `--kindest N`, you get one of the seed's first N sets, and none of those is kinder.** It misses
  no date, and of equally kind sets it's the first.
- Either way, the number of threads can't change the set, and the command gives up only if every set
  that it may look at misses a date. A date counts as missed only if there's no way at all to expose it.

Help with a date
- **Help takes every solution of the date into account,** and finds as many as the report counted for
  it. That they're all valid and different is checked on every call.
- **Its solution is a real one, in which the staying pieces don't move.**
- **You're never told to take off more pieces than you must.**
- The ways to finish are the solutions that keep every staying piece.
- **A hint has only pieces of that solution,** and all of the staying ones. A bigger hint only adds
  pieces to a smaller one, and 8 has them all.

The command
- It chooses the set by the seed, and the `--tries` or `--kindest`, that you gave.
- Then it prints that set's report or, with `--date`, help for that set. Help with a single date is for
  the date, the board and the hint that you gave.
- **Help begins with the same line as that set's report.** The words of that line are only tested.
- If it gives up, it prints nothing and exits with 1. If it refuses your board, it prints nothing and
  exits with 2.
- It reads at most one file, and tells Stet's reader to refuse one of more than 4,096 bytes.

### Where the proofs stop
- They're about runs that finish. None says that the program never panics, or that it ends.
- They don't cover inventing pieces, or turning the results into words and drawings.
- They don't cover reading a date or a board's file, or that the right boards are refused.
- They don't cover putting the answer book (`--date all`) together.
- They don't say that the threads are really started, or that every core is kept busy.
- In the full count, they follow how many solutions show each date, and not which piece lies where.
- They share the program's calendar and board, its idea of which squares show a date, and its way of
  making a seed's sets.
- They take Stet's threads and locks on trust.

## What's checked on every run
If one of these fails, the command panics before it prints a puzzle.
- The threads' shares are for the same pieces, and between them have each part of the search once.
- One solution for each date, and the one that's printed, keeps the rules: every piece is used once,
  in one of its placements, with no overlap, and only the date shows.
- With `--date`, every solution of that date keeps those rules, and no two are the same.
- Each piece's placements fit in its eight lanes of the lookahead, and in the links' bundles.

## What's only tested
- That those checks pass. The threads are simulated in over a hundred orders, and test/same-seed-same-report.sh runs
  up to 256 real ones.
- That the solutions which are counted are all valid and all different. That's tried with tiny memos,
  on parts of the board and on the whole of it.
- That the calendar, the board's labels and the plain search itself are right. The counts are
  compared with a second plain search that has its own board (src/plain.tests), and with the 24,405
  solutions that are known for the classic A-Puzzle-A-Day pieces.
- Which of the cruellest day's solutions is printed, and that it's the same on any number of threads.
- How ties between pieces to take off are broken, how many pieces a hint adds and which, and the words
  and drawings of the help. test/stuck.py checks these for random boards, with a search of its own.
- That the solution which help draws depends only on the puzzle, the date and the staying pieces, and
  is the report's for the cruellest day.
- Reading dates and boards, refusing a letter that isn't its piece, and the messages for mistakes.
  That what's ignored in a board's file never changes the answer is tried on generated boards.
- That a file of over 4,096 bytes really is refused at once, and that a pipe works (test/pipes.py).
- The report's first line, with the kindest set's number, and how a bad `--kindest` is refused.
- That the seed and N can be typed back as they're printed. That's tried with every N.
- That `--date all` prints the first line once, and then just what the 366 dates do (test/book.sh).
- That the seeds from 0 to 199 print just what they did before the program was tuned (test/first-200-seeds-unchanged.sh).
- That the pieces have four to six squares, hold together and are all different.
- That the pieces are drawn as they are, and what's printed is what was counted. test/recount.py
  reads the drawings back, and works out the total and the cruellest day with a search of its own.
- That the lookahead does see dead ends, and the memo does recall.
- Times are measured by hand. So is that a count starts the threads that you ask for, or one for each
  core, and that they run side by side.
