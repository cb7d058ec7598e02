#!/bin/sh
# Without AVX-512, no alloy may take much longer than its moves would one by one. Run it as
# `stet build --no-avx512 -o tmp/narrow && PROGRAM=tmp/narrow slow/batches.sh`, on a quiet machine.
set -eu
status=0

seconds() { "$PROGRAM" --threads 1 "$@" 2>&1 > /dev/null | awk '{ print $3 }'; }

# The second options are nearly the first, but with a bond that isn't round, so they go one by one.
compare() {
  for _ in 1 2 3 4 5; do echo "$(seconds $1) $(seconds $2)"; done | awk -v options="$1" '
    NR == 1 || $1 < round { round = $1 }
    NR == 1 || $2 < plain { plain = $2 }
    END {
      is_ok = plain > 0 && round > 0 && round <= 1.4 * plain
      print (is_ok ? "ok  " : "SLOW"), round, "s against", plain, "s:", options
      exit !is_ok
    }
  ' || status=1
}

bonds="--bond Pt-Co=-60 --bond Pt-Ni=-40 --bond Co-Ni"
for atoms in "Pt=1 Pd=1 Co=1 Ni=1 Fe=1 Cu=1" "Pt=2 Co=1 Ni=1"; do
  options="--cells 3 --rounds 200 $(printf -- '--atoms %s ' $atoms)$bonds"
  compare "$options=-20" "$options=-21"
done

options="--cells 2 --rounds 600 --atoms Co=8 --bond Pt-Co=-60"
compare "$options --atoms Pt=24" "$options --atoms Pt=23 --atoms X=1 --bond X-Co=-61"

exit $status
