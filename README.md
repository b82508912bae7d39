# Calendar Puzzle Maker

This command designs a wooden puzzle for you to saw out. The board has a square for each of the 12
months and 31 days, and eight pieces cover everything except today's date. The pieces may be turned
and flipped.

You give it a seed, which is just a number. It invents sets of pieces from that seed until it finds
one that can expose all 366 dates, and counts every solution of that set. Then it prints a report,
which draws the board and the pieces, and solves the cruellest day, the one with the fewest solutions.
Once the puzzle is sawn, the command can solve any other day, give hints, and help when you're stuck.

## Making a puzzle
With Stet installed, run these commands in this folder:

    stet build -o tmp/calendar-puzzle
    tmp/calendar-puzzle --seed 7

[The report](test/seed-7.txt) ends like this:

    The 366 dates have 11,980 solutions in all.
    The cruellest day is October 6, with 1 solution:
    ┌───────┬───┬───────────┐
    │ g   g │ e │ d   d   d │
    │   ┌───┘   ├───┐       │
    │ g │ e   e │Oct│ d   d │
    │   └───┐   └───┼───┬───┼───┐
    │ g   g │ e   e │ c │ 6 │ b │
    ├───────┼───────┤   ├───┘   │
    │ a   a │ f   f │ c │ b   b │
    │       ├───┐   │   └───┐   │
    │ a   a │ h │ f │ c   c │ b │
    │       │   │   └───┐   │   │
    │ a   a │ h │ f   f │ c │ b │
    ├───────┘   ├───────┴───┴───┘
    │ h   h   h │
    └───────────┘

Write the seed down, since it gives the same puzzle again, with any `--tries` that reaches it.

| Option | Meaning |
|-|-|
| `--seed N` | Use this seed, from 0 to 2^64 - 1. Without it, the command picks one and prints it. |
| `--tries N` | Give up after N sets, or 1,000 by default. About one set in five works. |
| `--kindest N` | Take the kindest of the seed's first N sets, from 1 to 1,000. It can't go with `--tries`. |
| `--threads N` | Use from 1 to 256 threads, or one for each core by default. It never changes the output. |
| `--date MM-DD` | In place of the report, count that date's solutions and draw one. It needs `--seed`. |
| `--date all` | Print an answer book, which does the same for each of the 366 dates in order. |
| `--placed FILE` | Help from the pieces that are on the board now. It needs a single `--date`. |
| `--hint N` | Draw only the first N pieces by letter, from 0 to 8, besides any of yours that stay. It needs `--date`. |

It exits with 1 if every set missed a date, with 2 for a bad option or a bad `--placed` file, with 101
if it panics or can't write its output, and with 102 if it runs out of memory.

On four cores, the seeds from 0 to 199 take about 3.3 s in all. Of those, seed 11 has the most
solutions, 231,259, and takes 0.04 s and 3.7 MB. Its answer book takes 0.4 s, or 1.1 s on one thread.

## A kinder set
The first set that works is often hard: seed 7's has a day with one solution. `--kindest N` looks at
the seed's first N sets, and takes the one whose cruellest day has the most solutions. Of those that
tie, it takes the one with the most over the 366 dates, and then the one with the lowest number. The
sets are numbered from 1, and those that miss a date are among the N, though they're never chosen.

    tmp/calendar-puzzle --seed 7 --kindest 10

[Its report](test/seed-7-kindest-10.txt), whose cruellest day has 13 solutions, begins:

    Seed 7, set 3, the kindest of 10.

**Write down N along with the seed, since you'll need both to get help.** Type them just as they're
printed, with no commas. With another N, or none, the answer may be for other pieces.

    tmp/calendar-puzzle --seed 7 --kindest 10 --date 03-05 --hint 2

Help begins with the first line of the report for the same seed and N, and an answer book has it once,
at the top. **Compare that line with your report's.** If they differ, the help may not be for the
pieces that you sawed.

If all N sets miss a date, it says so and exits with 1. **That's common with a small N.** Of the seeds
from 0 to 199, it happens to 161 with `--kindest 1`, 64 with 5, 24 with 10 and none with 20.

`--kindest 1000` takes under 2 s and 7 MB on four cores, or 5 s on one thread. Help takes as long,
since it picks the set again.

## When you're stuck
Write the board's seven rows in a file, with each piece's letter from the report, and a dot for a bare
square. A piece may cover the date.

    cat > tmp/board.txt <<END
    . . a a a .
    . . a a a .
    . . . . . . .
    . . . . g g .
    . . . . g . .
    . . . . g g .
    . . .
    END
    tmp/calendar-puzzle --seed 7 --date 03-01 --placed tmp/board.txt --hint 1

That prints:

    Seed 7, after rejecting 1 set that missed a date.
    March 1 has 11 solutions.
    Take off: a, g.
    Ways to finish: 11.
    ┌───┬───┬───┬───┬───┬───┐
    │Jan│Feb│Mar│Apr│May│Jun│
    ├───┼───┼───┼───┼───┼───┤
    │Jul│Aug│Sep│Oct│Nov│Dec│
    ├───┼───┼───┼───┼───┼───┼───┐
    │ 1 │ 2 │ 3 │ 4 │ 5 │ 6 │ 7 │
    ├───┼───┼───┼───┼───┼───┴───┤
    │ 8 │ 9 │10 │11 │12 │ a   a │
    ├───┼───┼───┼───┼───┤       │
    │15 │16 │17 │18 │19 │ a   a │
    ├───┼───┼───┼───┼───┤       │
    │22 │23 │24 │25 │26 │ a   a │
    ├───┼───┼───┼───┴───┴───────┘
    │29 │30 │31 │
    └───┴───┴───┘

`Take off` appears only if no solution keeps all of your pieces. It names as few as it can. Of equally
small choices, it takes the one that leaves the most ways to finish, and then the first alphabetically.
The rest of your pieces stay where they are. With `--hint 0` and no staying piece, no board is drawn.

In the file, spaces, tabs, carriage returns and blank lines are ignored, and so is a UTF-8 byte-order
mark at the very start. Any mark but a dot or a small letter from a to h is refused by its line, even
after the seventh row. If that line has something that isn't visible ASCII, such as a no-break space,
the message adds that the mark `may be invisible`.

A board's file may have at most 4,096 bytes, ignored ones included. A longer one is refused at once as
`too large`, before its rows are checked. The board may come through a pipe, as with
`--placed /dev/stdin`.

## What's proved, and what's only tested
Stet proves the following for every seed, on any number of threads.
- **The counts are right.** Each date's count, the total and the cruellest day match a slow, simple
  search that tries every way to turn, flip and lay the pieces.
- **You get the right set.** It exposes every date, and it's the seed's first that does, or with
  `--kindest N` the kindest of the first N. The command gives up only if every set misses a date.
- **Help with a date doesn't mislead you.** It draws part of a real solution, leaves your staying pieces
  where they are, and never takes off more than it must. A bigger hint only adds pieces.
- **The command answers what you asked.** It uses your seed, date, board and hint, and help begins with
  the same line as that set's report. If it gives up or refuses your board, it prints no puzzle.

Some of that rests on checks that the command makes on every run: that each part of a count was done
just once, that a solution keeps the rules before it's drawn, and that help counts none twice. If a
check fails, the command panics and prints no puzzle.

The proofs are about runs that finish, so they don't say that it never panics or hangs. They also take
Stet's threads on trust. These things are only tested:
- The calendar, the board and the simple search are right. The proofs rely on them, so tests compare the
  counts with separate searches, and with the 24,405 solutions known for the classic A-Puzzle-A-Day.
- The checks above pass, and the solutions behind the report's total are all valid and different.
- The invented pieces have the right sizes, hold together and are all different.
- Options, dates and a board's file are read correctly, and wrong ones are refused.
- The words, the drawings and the answer book show what was worked out.
- The same solution is drawn on any number of threads, ties between pieces to take off are broken as
  described above, and a hint adds the right pieces.

The times above, and that every core is kept busy, were only measured by hand.

## Working on the code
`stet test --fix` runs the tests. Before a change lands, run `stet prove --thorough` and then
`stet test --thorough --scripts`, which also tries the built command with the scripts in test/.
[NOTES.md](NOTES.md) lists the rules that a change has to keep.

The solutions are counted with dancing links, a way to try pieces and take them back quickly. The
search is cut into many parts, which the threads share out. It's also proved that each thread has
dozens of parts to take unless the search is too small, and that the inner search never allocates.

| Files in src/ | What they have |
|-|-|
| calendar, board, shape | The dates, the squares, and the places where a piece fits |
| columns, links | The puzzle as an exact cover problem, and dancing links |
| search, lookahead, memo | The search, seeing dead ends early, and remembering what was searched |
| painting, puzzle, preference | A solution, the rules that it keeps, and which one is printed |
| invent, design | Growing pieces, rejecting sets, and picking the kindest |
| count, share, census, tally | The threads, what each hands in, and each date's count and example |
| placed, advice, hint | Reading a board, what to take off it, and how much of a solution to show |
| picture, report, answer, main | The drawings, the report, the help with a date, and the command |
| model, proofs/ | The simple search that the counts are proved to match, and the longer proofs |
