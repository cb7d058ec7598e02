#!/bin/sh
# Runs the built program, $PROGRAM, on real threads.
set -eu
. "$(dirname "$0")/helpers.sh"

# The first has tiny jobs, so that threads compete at their borders, and in the next two they often
# sleep.
same_on_any_threads --cells 2 --sweeps 1 --rounds 2000
same_on_any_threads --copies 3 --rounds 300 --seed 7
same_on_any_threads --copies 9 --rounds 100 --sweeps 4
same_on_any_threads --rounds 100 --atoms Pt=2 --atoms Co=1 --atoms Ni=1 --bond Pt-Co=-60 --bond Co-Ni=25

# The largest lattice, with the most elements and the strongest bonds.
same_on_any_threads --cells 25 --copies 4 --rounds 4 --sweeps 2 --coldest 1 --hottest 100000 \
  --atoms Pt=3 --atoms Pd=1 --atoms Rh=1 --atoms Ir=1 \
  --atoms Ru=1 --atoms Co=1 --atoms Ni=1 --atoms Cu=1 \
  --bond Pt-Pt=-1000 --bond Pd-Pd=-1000 --bond Pt-Pd=1000

# Pt3Co's lowest energy is known. Each Co has 12 bonds of -60 meV, which is -180 for each atom, and
# the short-range order is -1/3. The coldest temperature has to find it, and the hottest stay mixed.
"$PROGRAM" --coldest 200 --hottest 1500 --rounds 1000 --warm-up 600 > out 2> err
cat out
awk '$1 == "200.0" && $2 == "-180.00" && $5 == "-0.333"' out | grep -q .
awk '$1 == "1500.0" && $2 > -155 && $6 < 0.2' out | grep -q .
grep -Eq '^[0-9]+ threads?, [0-9.]+ s, idle [0-9.]+%$' err

# Threads beyond the cores would only queue for the shared ladder's lock.
STET_CORES=3 "$PROGRAM" --copies 300 --rounds 2 --sweeps 4 --threads 256 > out 2> err
cat err
grep -q '^3 threads, ' err
