#!/bin/sh
# Runs the built program, $PROGRAM, on each of the seeds 0 to 199. The checksum is of what the first
# version printed, before any tuning, so no seed's puzzle can change unnoticed.
set -eu

for seed in $(seq 0 199); do
  "$PROGRAM" --seed "$seed"
done > reports

test "$(cksum < reports)" = "2572473188 661593"
