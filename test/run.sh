#!/bin/sh
# Tests the built program, $PROGRAM. It runs in an empty folder.
set -eu

"$PROGRAM" > out
grep -qF '43 squares, for 366 dates' out
