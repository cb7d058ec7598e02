#!/bin/sh
# A seed's results mustn't change. These checksums are of what the program printed before it was
# tuned, and a run is chaotic, so one different move would show. A development build has no AVX-512,
# and makes most of these moves one by one. So after changing a kernel, run this with --thorough,
# which optimizes the build.
set -eu

# The cases run side by side, since a development build has no vectors, and is slow.
cases=
prints() {
  expected=$1
  shift
  for threads in 1 4; do
    test "$("$PROGRAM" --threads $threads "$@" | cksum)" = "$expected" || {
      echo "different results on $threads threads: $*"
      exit 1
    }
  done &
  cases="$cases $!"
}

# Two elements.
prints "480241773 561" --cells 2 --sweeps 3 --rounds 3000 --copies 7
prints "3342691024 1507" --cells 3 --sweeps 1 --rounds 5000
prints "3834178425 1465" --cells 4 --sweeps 1 --rounds 5000
prints "751557275 1460" --rounds 200 --seed 5
prints "2869076918 1275" --cells 5 --sweeps 2 --rounds 300 --atoms Pt=1 --atoms Au=4 --bond Pt-Au=17
prints "1547733782 1281" --cells 4 --sweeps 5 --rounds 300 --atoms Pt=1 --atoms Au=1 --bond Pt-Au=17
prints "1742722847 1371" --cells 3 --rounds 50 --bond Pt-Co=0
prints "3997776686 1788" --cells 3 --rounds 50 --coldest 1 --hottest 9000000000000000000
prints "3796955561 1376" --cells 9 --rounds 10

# More elements, with round bonds and with uneven ones.
prints "4040445605 2517" --cells 8 --sweeps 10 --rounds 40 --copies 48 --coldest 300 \
  --atoms Pt=2 --atoms Co=1 --atoms Ni=1 --bond Pt-Co=-60 --bond Pt-Ni=-40 --bond Co-Ni=-20
prints "3122708411 1436" --cells 3 --sweeps 1 --rounds 2000 \
  --atoms Pt=2 --atoms Co=1 --atoms Ni=1 --bond Pt-Co=-61 --bond Pt-Ni=-40 --bond Co-Ni=23
prints "1305250605 1339" --cells 6 --sweeps 1 --rounds 300 --bond A-B=-50 --bond C-H=25 --bond D-D=50 \
  --atoms A=1 --atoms B=1 --atoms C=1 --atoms D=1 --atoms E=1 --atoms F=1 --atoms G=1 --atoms H=1

status=0
for case in $cases; do wait "$case" || status=1; done
exit $status
