# Reviews

## 2027-01-07, of a3cb7ef
**No bug was found.**

### What was tried
- **Counts and the choice of set,** against a separate plain search in C, on 1 to 32 threads. It
  counted every date of seed 7's first 1,000 sets, and of 100 other seeds' first 30. The set that's
  kept, with `--tries` or `--kindest`, its drawn pieces, the total, the cruellest day and the answer
  book's counts all agreed, and so did the failures.
- **Help** with 1,000 random boards for 100 seeds, half of them with `--kindest 40`, against the search
  in test/stuck.py. The pieces to take off, the ways to finish and the hints all agreed.
- **Panics and slow runs.** 5,000 seeds, and 100 more with `--kindest 1000`, all ran cleanly, in 5 s at
  worst on one thread. `--seed 7 --kindest 1000` printed the same bytes on 1, 4, 16 and 256 threads.
- **Options** that are at their limits, malformed, repeated or clashing.
- **A board's file** that's cut short, doubled, empty, 100 MB, oddly named or encoded, behind a link, a
  slow pipe, or the program's own output. Also a full disk and a closed output.

### For the owner to decide
These are all as README.md or NOTES.md says, but could trip a user up.
1. **Help with a forgotten N is for other pieces, with no warning.** After sawing out
   `--seed 7 --kindest 10`, `--seed 7 --date 03-05 --hint 1` says that there are 16 solutions and draws
   a piece that you don't have. Your pieces have 69. Help never names its set, so only a `--placed`
   board whose shapes don't match gets a refusal.
2. **A small N often gives no puzzle,** which is NOTES.md's open question. Of the seeds 0 to 199, it
   exits with 1 for 161 at `--kindest 1`, 64 at 5, 24 at 10 and none at 20.
3. **A board that looks right can be refused for a character that you can't see.** With a byte-order
   mark, which some editors add, it says "line 1 has a mark that isn't a dot or a letter from a to h".
   With a last line of just a tab, it says "line 8 is an eighth".
4. **N can't always be typed as it's printed.** The report says "the kindest of 1,000", but
   `--kindest 1,000` is refused with "has to be an integer".
