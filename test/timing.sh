#!/bin/sh
# The timing line has to cover the whole run. On four cores, three quarters of this one is spent
# making its copies. So a half is far from both the right answer and one that leaves that out.
set -eu

# One thread keeps a stretch, and four share a ladder.
for threads in 1 4; do
  start=$(date +%s.%N)
  STET_CORES=$threads "$PROGRAM" --cells 12 --copies 1000 --rounds 1 --sweeps 1 > out 2> err
  end=$(date +%s.%N)
  awk -v start="$start" -v end="$end" '
    { reported = $3; print $0, "in a run of", end - start, "s" }
    END { exit !(reported >= 0.5 * (end - start)) }
  ' err
done
