#!/bin/sh
# Has the built program, $PROGRAM, pick the kindest set, on real threads.
set -eu
here=$(dirname "$0")
. "$here/helpers.sh"

# The most sets.
"$PROGRAM" --seed 7 --kindest 1000 > out
head -n 1 out | grep -qxF 'Seed 7, set 566, the kindest of 1000.'

# Its help has the same line, and a count of solutions keeps its comma.
"$PROGRAM" --seed 7 --kindest 1000 --date 01-29 --hint 0 > out
printf 'Seed 7, set 566, the kindest of 1000.\nJanuary 29 has 1,187 solutions.\n' | diff - out

# The pieces are the same on any number of threads.
"$PROGRAM" --seed 7 --kindest 50 > report
for threads in 1 3 16; do
  "$PROGRAM" --seed 7 --kindest 50 --threads "$threads" > again
  diff report again
done

# The answer book is for those pieces: it has the report's first line, total and drawing.
"$PROGRAM" --seed 7 --kindest 50 --date all --threads 3 > book
test "$(head -n 1 book)" = "$(head -n 1 report)"
total=$(book_total book)
tr -d , < report | grep -qxF "The 366 dates have $total solutions in all."
cruellest=$(sed -n 's/^The cruellest day is \(.*\), with \(.*\):$/\1 has \2./p' report)
grep -xF -A 15 "$cruellest" book | tail -n 15 > drawing
tail -n 15 report | diff - drawing

# Seed 7's second set is its first that works, so only the first line differs from the plain report.
"$PROGRAM" --seed 7 --kindest 2 > out
sed '1s/.*/Seed 7, set 2, the kindest of 2./' "$here/seed-7.txt" | diff - out

# Without a seed, the seed and N that it prints give the same set again. Of 100 sets, some twenty work.
"$PROGRAM" --kindest 100 > first
seed=$(sed -n 's/^Seed \([0-9]*\),.*/\1/p' first)
n=$(sed -n '1s/.* the kindest of \(.*\)\.$/\1/p' first)
"$PROGRAM" --seed "$seed" --kindest "$n" > again
diff first again
