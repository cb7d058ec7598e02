#!/bin/sh
# The study that the program is tuned on. Run it as `PROGRAM=tmp/main slow/study.sh`.
# Each run prints its time, and its results have to be those from before the program was tuned.
set -eu

study() {
  expected=$1
  shift
  test "$("$PROGRAM" --threads 4 "$@" | cksum)" = "$expected"
}

study "3782180483 1506" --cells 3 --sweeps 1 --rounds 200000
study "3334567380 1470" --cells 4 --sweeps 1 --rounds 150000
study "1262462697 2581" --cells 8 --sweeps 10 --rounds 1000 --copies 48 --coldest 300 \
  --atoms Pt=2 --atoms Co=1 --atoms Ni=1 --bond Pt-Co=-60 --bond Pt-Ni=-40 --bond Co-Ni=-20
