# Reviews

## 2027-01-07, of a3cb7ef
**No bug was found.**

### What was tried
- **Counts and the choice of set,** against a separate plain search in C, on 1 to 32 threads. It
  counted every date of seed 7's first 1,000 sets, and of 100 other seeds' first 30. The set that's
  kept, with `--tries` or `--kindest`, its drawn pieces, the total, the cruellest day and the answer
  book's counts all agreed, and so did the failures.
- **Help** with 1,000 random boards for 100 seeds, half of them with `--kindest 40`, against the search
  in test/stuck.py. The pieces to take off, the ways to finish and the hints all agreed.
- **Panics and slow runs.** 5,000 seeds, and 100 more with `--kindest 1000`, all ran cleanly, in 5 s at
  worst on one thread. `--seed 7 --kindest 1000` printed the same bytes on 1, 4, 16 and 256 threads.
- **Options** that are at their limits, malformed, repeated or clashing.
- **A board's file** that's cut short, doubled, empty, 100 MB, oddly named or encoded, behind a link, a
  slow pipe, or the program's own output. Also a full disk and a closed output.

### For the owner to decide
These are all as README.md or NOTES.md says, but could trip a user up.
1. **Help with a forgotten N is for other pieces, with no warning.** After sawing out
   `--seed 7 --kindest 10`, `--seed 7 --date 03-05 --hint 1` says that there are 16 solutions and draws
   a piece that you don't have. Your pieces have 69. Help never names its set, so only a `--placed`
   board whose shapes don't match gets a refusal.
2. **A small N often gives no puzzle,** which is NOTES.md's open question. Of the seeds 0 to 199, it
   exits with 1 for 161 at `--kindest 1`, 64 at 5, 24 at 10 and none at 20.
3. **A board that looks right can be refused for a character that you can't see.** With a byte-order
   mark, which some editors add, it says "line 1 has a mark that isn't a dot or a letter from a to h".
   With a last line of just a tab, it says "line 8 is an eighth".
4. **N can't always be typed as it's printed.** The report says "the kindest of 1,000", but
   `--kindest 1,000` is refused with "has to be an integer".

## 2027-01-07, of f949044
**No bug was found.** This looked where the review above didn't, and its four points still stand.

### What was tried
- **The saw lines,** and not just the letters. In the reports of 30,015 seeds from all over the range,
  every line and corner was right, the pieces were whole and different, and the solution used those
  pieces and showed its date. They had all 52 shapes of four to six squares. None took 0.1 s.
- **Rare and extreme sets.** For 61 seeds that cover every shape, and the most and fewest solutions,
  each page of the answer book was a real solution, the counts added up, and `--date all --hint N`
  drew just its first N pieces.
- **Following the help,** on 351 of those seeds' days, with February 29 and the turn of the year. From
  yesterday's full board and from an empty one, I took off what it said, and then laid one hint at a
  time. It never took back its advice, and always ended at the solution that it first drew. The counts
  and the pieces to take off agreed with the search in test/stuck.py.
- **Threads,** which README.md lists as a gap. A count does start them, and `--kindest 1000` kept 3.3 of
  four cores busy. With `--threads 256` it prints the same, but takes 6 s in place of 1 s.
- **Other machines.** The output was the same when pinned to one, two or three cores, on valgrind's
  emulated processor, with a small stack, with few file handles, and in other locales.
- **Slow people and signals.** A terminal, a full pipe and a socket that weren't read for five minutes
  lost nothing, nor did a board that took as long to arrive. Stopping and resuming changed nothing,
  and Ctrl-C ended it at once.
- **A board's file that's rewritten and replaced while in use.** Each of 400 runs answered for the old
  board or the new one, or refused the file while it was empty.

### For the owner to decide
1. **Running out of memory exits with 102, which README.md doesn't list.** It says "stopped: Memory",
   and prints no puzzle. I only saw it by trying for it: `--seed 7 --threads 256` under
   `ulimit -v 16000000`, and `--placed /dev/zero` under `ulimit -v 4000000`. A board's file has no
   limit on its size, so an endless one is read until the memory is gone.
