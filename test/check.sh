#!/bin/sh
# Runs --check in the built program, $PROGRAM, on real threads.
set -eu
. "$(dirname "$0")/helpers.sh"

end_kelvins() {
  awk 'NR == 5 { print $1 } END { print $1 }' "$1"
}

checks() {
  "$PROGRAM" "$@" > plain
  same_on_any_threads "$@" --check
  head -c "$(wc -c < plain)" out | diff plain -

  "$PROGRAM" --cells 2 --rounds 1 --sweeps 1 --ladder "$(sed -n 's/^next: --ladder //p' out)" > next
  test "$(end_kelvins next)" = "$(end_kelvins plain)"
}

# The first has stretches whose borders move, and the second shares one ladder.
checks --cells 2 --sweeps 1 --rounds 2000
grep -q '^round trips: [1-9]' out
checks --cells 2 --sweeps 32 --rounds 300 --copies 9
grep -q '^round trips: [1-9]' out

# The widest range, and the narrowest ones at its two ends.
checks --cells 2 --sweeps 1 --rounds 13 --copies 1000 --coldest 1 --hottest 1000000
checks --cells 2 --sweeps 1 --rounds 13 --copies 100 --coldest 1 --hottest 2
checks --cells 2 --sweeps 1 --rounds 13 --copies 100 --coldest 999999 --hottest 1000000

# The most temperatures, with the most digits, give the longest ladder that has to be pasted.
most="--cells 2 --sweeps 1 --rounds 10 --warm-up 0 --check"
"$PROGRAM" $most --copies 10000 --coldest 100000 --hottest 1000000 > out
ladder=$(sed -n 's/^next: --ladder //p' out)
test ${#ladder} -eq 90000
"$PROGRAM" --cells 2 --sweeps 1 --rounds 1 --ladder "$ladder" > next
test "$(wc -l < next)" -eq 10004
