# For the shell scripts here to source.

# Prints the sum of the dates' counts in an answer book, with no commas.
book_total() {
  tr -d , < "$1" | awk '$3 == "has" { total += $4 } END { print total }'
}
