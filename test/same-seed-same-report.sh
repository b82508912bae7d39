#!/bin/sh
# Checks that the built program, $PROGRAM, gives a seed the same report every time, on real threads.
set -eu
here=$(dirname "$0")

# A seed prints the same bytes on any number of threads.
for threads in 1 2 3 16 256; do
  "$PROGRAM" --seed 7 --threads "$threads" > out
  diff "$here/seed-7.txt" out
done

# The largest seed and the most tries.
"$PROGRAM" --seed 18446744073709551615 --tries 9223372036854775807 > out
grep -qF 'The cruellest day is April 2, with 1 solution:' out

# Without a seed, it picks one, and the one that it prints gives the same puzzle again.
"$PROGRAM" > first
seed=$(sed -n 's/^Seed \([0-9]*\),.*/\1/p' first)
"$PROGRAM" --seed "$seed" > again
diff first again
