#!/bin/sh
# Runs --save in the built program, $PROGRAM, on real threads and real files.
set -eu
. "$(dirname "$0")/helpers.sh"

# Prints a file's Pt atoms, its Co atoms, and the pairs of those that are nearest neighbors.
census() {
  awk '
    NR == 2 { sides = int($5 / 1.96 + 0.5) }
    NR > 2 { at[int($2 / 1.96 + 0.5), int($3 / 1.96 + 0.5), int($4 / 1.96 + 0.5)] = $1 }
    END {
      for (x = 0; x < sides; x++) for (y = 0; y < sides; y++) for (z = 0; z < sides; z++) {
        if ((x + y + z) % 2) continue
        count[at[x, y, z]]++
        if (at[x, y, z] != "Co") continue
        for (i = -1; i <= 1; i++) for (j = -1; j <= 1; j++) for (k = -1; k <= 1; k++) {
          if (i * i + j * j + k * k != 2) continue
          pairs += at[(x + i + sides) % sides, (y + j + sides) % sides, (z + k + sides) % sides] == "Pt"
        }
      }
      print count["Pt"], count["Co"], pairs
    }
  ' "$1"
}

# The alloy is the default one, Pt3Co with -60 meV for each unlike pair.
saves() {
  cells=$1
  shift
  "$PROGRAM" --cells "$cells" "$@" > plain
  same_on_any_threads --cells "$cells" "$@" --save saved.xyz
  head -n -2 out | diff plain -

  cobalt=$((cells * cells * cells))
  energy=$(awk '$1 == "lowest:" { print $2 }' out | tr -d ,)
  test "$(wc -l < saved.xyz)" -eq $((4 * cobalt + 2))
  test "$(census saved.xyz)" = "$((3 * cobalt)) $cobalt $((energy / -60))"
}

# Many copies tie in the first two, on stretches and on one ladder. The last two are the largest
# lattices of the planes and of moves made one by one.
saves 2 --sweeps 1 --rounds 2000
saves 2 --sweeps 32 --rounds 100 --copies 9
saves 8 --sweeps 1 --rounds 20 --copies 4
saves 25 --sweeps 1 --rounds 3 --copies 4

# If either the file or the results can't be written, the other still is.
"$PROGRAM" --cells 2 --rounds 4 --save expected.xyz > expected
mkdir folder
for file in missing/low.xyz folder /dev/full; do
  status=0
  "$PROGRAM" --cells 2 --rounds 4 --save $file > out 2> err || status=$?
  test $status -eq 1
  diff expected out
  grep -qF "\"$file\"" err
done

status=0
"$PROGRAM" --cells 2 --rounds 4 --save out.xyz > /dev/full || status=$?
test $status -eq 1
cmp expected.xyz out.xyz

# If FILE is where standard output goes, the arrangement follows the results, and nothing is replaced.
cat expected expected.xyz > both
ln out hard
ln -s out soft
ln -s . here
for file in out ./out "$PWD/out" folder/../out here/out hard soft /dev/stdout /dev/fd/3; do
  "$PROGRAM" --cells 2 --rounds 4 --save "$file" > out 3>> out
  diff both out
  "$PROGRAM" --cells 2 --rounds 4 --save "$file" >> out 3>> out
  cat both both | diff - out
done

test hard -ef out
"$PROGRAM" --cells 2 --rounds 4 --save /dev/stdout | diff both -

# Any other FILE is replaced, even one with the same name and contents.
cp expected folder/out
"$PROGRAM" --cells 2 --rounds 4 --save folder/out > out
diff expected out
cmp expected.xyz folder/out
