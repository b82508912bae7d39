# Calendar Puzzle Maker

Designs a wooden puzzle: a board of 12 months and 31 days, and eight pieces that cover everything
except today's date. It invents sets of pieces from a seed, rejects any that miss a date, and counts
every solution of the first one that doesn't, with dancing links on all cores. Then it draws the
board and the pieces, and solves the cruellest day, which is the one with the fewest solutions.

    stet build -o tmp/calendar-puzzle
    tmp/calendar-puzzle --seed 7

[All that this prints](test/seed-7.txt) ends with:

    The 366 dates have 11,980 solutions in all.
    The cruellest day is October 6, with 1 solution:
    ┌───────┬───┬───────────┐
    │ g   g │ e │ d   d   d │
    │   ┌───┘   ├───┐       │
    │ g │ e   e │Oct│ d   d │
    │   └───┐   └───┼───┬───┼───┐
    │ g   g │ e   e │ c │ 6 │ b │
    ├───────┼───────┤   ├───┘   │
    │ a   a │ f   f │ c │ b   b │
    │       ├───┐   │   └───┐   │
    │ a   a │ h │ f │ c   c │ b │
    │       │   │   └───┐   │   │
    │ a   a │ h │ f   f │ c │ b │
    ├───────┘   ├───────┴───┴───┘
    │ h   h   h │
    └───────────┘

| Option | Meaning |
|-|-|
| `--seed N` | From 0 to 2^64 - 1. Without it, the command picks a seed and prints it. |
| `--tries N` | How many sets to try, 1,000 by default. About one set in five works. |
| `--threads N` | From 1 to 256, and one for each core by default. It never changes the output. |

It exits with 1 if every set missed a date, and with 2 for a bad option. On four cores, the seeds
from 0 to 199 take about 3.3 s in all. Seed 11 has the most solutions, 231,259, and takes 0.04 s
and 3.3 MB.

## How it works
| File in src/ | What it has |
|-|-|
| calendar, board, shape | The dates, the squares, and the places where a piece fits |
| columns, links | The puzzle as an exact cover problem that covers every date, and dancing links |
| search, lookahead, memo | The search and its prefixes, seeing dead ends early, and recalling endings |
| painting, puzzle, preference | A solution, the rules that it keeps, and which one is printed |
| invent, design | Growing pieces, and rejecting sets |
| count, census, tally | The threads that claim prefixes, and each date's count and example |
| picture, report, main | The drawings and the command |

## What's proved
- Given the counts, no date has fewer solutions than the cruellest, and every earlier date has more.
- The inner search, which exhausts a prefix and tallies its solutions, never allocates.
- Prefix numbers are handed out in order, in batches, with none skipped or repeated.
- Recording a solution adds one to its date and to no other, and adding two tallies loses nothing.
- A set is kept only if the count finds a solution for each of the 366 dates.

## What's checked on every run
One solution for each date, and the one that's printed, is checked against the rules: every piece is
used once, in one of its placements, with no overlap, and only the date shows. Listing a piece's
placements is only tested.

## What's only tested
- That the search, with its lookahead and its memo, finds every solution once, and that each lies
  below exactly one prefix. The counts are compared with a plain search on one thread, and with the
  24,405 solutions that are known for the classic A-Puzzle-A-Day pieces.
- That a set is rejected only if it does miss a date.
- That the seeds from 0 to 199 print just what they did before the program was tuned (test/hunt.sh).
- That a seed prints the same on any number of threads, and in whatever order they run.
- That the pieces hold together and are all different.
- That what's printed is what was counted. test/recount.py reads the drawings back, and works out
  the total and the cruellest day with a search of its own.
