#!/bin/sh
# Has the built program, $PROGRAM, print answer books.
set -eu
here=$(dirname "$0")
. "$here/helpers.sh"

# The book is just the report's first line, once, and then the dates, on any number of threads.
"$PROGRAM" --seed 7 --date all --threads 16 > book
head -n 1 "$here/seed-7.txt" > first_line
month=0
for days in 31 29 31 30 31 30 31 31 30 31 30 31; do
  month=$((month + 1))
  for day in $(seq "$days"); do
    "$PROGRAM" --seed 7 --date "$(printf %02d-%02d "$month" "$day")" > page
    head -n 1 page | cmp - first_line >&2
    tail -n +2 page
  done
done > pages
cat first_line pages | cmp - book

# The dates add up to the report's total. Of seeds 0 to 199, this has the most solutions.
"$PROGRAM" --seed 11 --date all > book
test "$(book_total book)" = 231259
"$PROGRAM" --seed 11 | grep -qF 'The 366 dates have 231,259 solutions in all.'

# With no pieces to draw, it's just that line and the counts.
"$PROGRAM" --seed 7 --date all --hint 0 > counts
diff "$here/seed-7-counts.txt" counts
