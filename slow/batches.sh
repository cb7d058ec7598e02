#!/bin/sh
# Without AVX-512, no alloy may take much longer than its moves would one by one. Run it as
# `stet build --no-avx512 -o tmp/main && PROGRAM=tmp/main slow/batches.sh`, on a quiet machine.
set -eu
status=0

seconds() { "$PROGRAM" --threads 1 "$@" 2>&1 > /dev/null | awk '{ print $3 }'; }

# The second options are nearly the first, but with a bond that isn't round, so they go one by one.
compare() {
  for _ in 1 2 3 4 5; do echo "$(seconds $1) $(seconds $2)"; done | awk -v options="$1" '
    NR == 1 || $1 < round { round = $1 }
    NR == 1 || $2 < one_by_one { one_by_one = $2 }
    END {
      is_ok = one_by_one > 0 && round > 0 && round <= 1.4 * one_by_one
      print (is_ok ? "ok  " : "SLOW"), round, "s against", one_by_one, "s:", options
      exit !is_ok
    }
  ' || status=1
}

bonds="--bond Pt-Co=-60 --bond Pt-Ni=-40 --bond Co-Ni"
for atoms in "Pt=1 Pd=1 Co=1 Ni=1 Fe=1 Cu=1" "Pt=2 Co=1 Ni=1"; do
  options="--cells 3 --rounds 200 $(printf -- '--atoms %s ' $atoms)$bonds"
  compare "$options=-20" "$options=-21"
done

# Pt fills the sites that the others leave. In the twin, one Pt gives way to an X that's much like it.
alloy() {
  left=$sites
  options="--cells $cells --rounds $((12000 / sites)) $ladder --bond Pt-Co=-60"
  for element in "$@"; do
    left=$((left - ${element#*=}))
    options="$options --atoms $element"
  done

  compare "$options --atoms Pt=$left" "$options --atoms Pt=$((left - 1)) --atoms X=1 --bond X-Co=-61"
}

# A batch's time depends on the lattice, the elements, and how many of its moves are accepted.
for cells in 2 3 4 5 8; do
  sites=$((4 * cells * cells * cells))
  for kelvins in "100 200" "500 1000" "1300 1390" "50000 100000"; do
    ladder="--coldest ${kelvins% *} --hottest ${kelvins#* }"
    for cobalt in 1 $((sites / 8)) $((sites / 4)) $((sites / 2)); do alloy Co=$cobalt; done
    alloy Co=$((sites / 4)) Ni=$((sites / 4))
    alloy $(printf "%s=$((sites / 7)) " Co Ni Fe Cu Pd Rh)
  done
done

exit $status
