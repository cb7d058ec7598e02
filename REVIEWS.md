# Reviews

## 2027-01-08, of 2cb1d63

**No bug was found.** Four cases below are for the owner to decide.

### What was tried
- **3,700 random commands** with `--check --save`, against a separate model in C and Python that draws
  the same random numbers and recounts every bond after each round. They had 2 to 25 cells, 2 to 8
  elements, bonds up to ±1,000 meV, 1 to 1,000,000 kelvin and 1 to 16 threads. The table, errors, trips,
  warnings, next ladder, `lowest:` line and saved file all agreed, but for which way an exact half is
  printed (-14.905 as -14.90, and -16.125 as -16.13).
- **Exact Boltzmann averages,** from every arrangement of three alloys on 2 cells. Energy and Cv/k agreed
  to 0.01, from 300 to 1,000,000 kelvin.
- **The edges of the options,** malformed ladders, repeated bonds, 100,000 copies, 256 threads, and a
  busy machine.
- **Saving** through links, to pipes and devices, under odd names, from six runs at once, with the
  output closed, and with the run killed or the write cut short. The last two left the old file whole.

### For the owner to decide
README.md already warns of the first three.

1. **A stuck run can print `no warnings`, with tiny errors.** At 300 kelvin,
   `--cells 8 --ladder 300,300.5 --check` gives a Cv/k of 5.76 ± 0.078. With `--seed 2` it finds the
   ground state, and gives 0.00 ± 0.001. Both make over 1,200 round trips and print `no warnings`. A
   ladder that stays cold passes both checks easily. Should something warn of it?
2. **Several runs of short rounds at once are over 20 times slower than they need be.** On four cores,
   start `--cells 2 --copies 4 --rounds 4000000 --sweeps 1` with seeds 1 to 4 together. Each takes 100 s,
   and is 98% idle. With `--threads 1`, each takes under 5 s. Even one run alone takes 6.8 s on its
   default four threads. Four runs with no options lose much less: 2 to 3 s in place of 1.2. Should so
   small a run start fewer threads?
3. **A very long suggestion can't be pasted back,** though rule 12 in NOTES.md says "always".
   `--cells 2 --copies 20000 --coldest 100000 --hottest 1000000 --rounds 20 --sweeps 1 --check` suggests
   a ladder of 180,000 bytes, which Linux refuses with "Argument list too long". The last ticket settled
   that a ladder needn't be read from a file, so only the rule's wording is in question.
4. **`--save out > out` loses the table without a word.** The file ends up with just the arrangement,
   and the exit code is 0. The ticket does say that FILE's contents are replaced, and
   `--save /dev/stdout > out` keeps both.

## 2027-01-08, of 5bd6114

**No bug was found.** This review looked where the one above didn't. Its four cases are still open, and
there are two more below.

### What was tried
- **Long runs, and processors without AVX-512.** 219 random commands, of 10 billion moves in all, were
  run on the usual build, on `stet build --no-avx512`, and on a scratch copy that makes every move one
  by one. That's long enough to reach the rare paths of the batched random numbers. They had 2 to 8
  cells, 2 to 8 elements, some with a single atom, up to 10^17 kelvin and 1 to 7 threads. The output
  and the saved files agreed byte for byte.
- **Exact averages of `short` and `long`,** as well as energy and Cv/k, from every arrangement of nine
  alloys with 1 to 4 minority atoms, on 2, 3 and 5 cells. Order agreed to 0.001, Cv/k to 0.01 and
  energy to 0.03 meV/atom, even with one atom of an element or no bond energy.
- **Whether the standard errors are honest.** Over 100 seeds of `--copies 8`, they matched the spread
  among seeds to about 20%, wherever the table has enough places to tell.
- **Signals,** with both ways of sharing the copies. An interrupt or a hang-up ends the run at once, and
  leaves the old FILE. A run that's stopped and continued gives the same results.
- **Limits and surroundings:** little memory, stack or file descriptors, `taskset`, odd `STET_CORES`, a
  closed or full standard error, a private FILE, and `--hottest` up to 2^63 - 1. Each run worked, or
  said why not.
- **Growth.** The same work takes about as long on 1,000 copies as on 16,000, and memory stayed at
  3.2 MB through 6 million rounds with `--check --save`.
- **README.md's first table, `lowest:` line and first checked run,** and slow/study.sh, which all agreed.

### For the owner to decide
5. **Without AVX-512, batches can be over three times slower than moves made one by one.** README.md says
   that they take "about as long", and most laptops have no AVX-512. On `stet build --no-avx512`, this
   takes 14 s, or 68 ns a move:

       --cells 3 --threads 1 --atoms Pt=1 --atoms Pd=1 --atoms Co=1 --atoms Ni=1 --atoms Fe=1 \
         --atoms Cu=1 --bond Pt-Co=-60 --bond Pt-Ni=-40 --bond Co-Ni=-20

   With `Co-Ni=-21`, which isn't round and so goes one by one, it takes 4.2 s. Pt3Co on 2 cells takes
   25 ns a move, where README.md says 7 to 10, and one by one takes 10. On 8 cells the two ways are about
   even. The results are the same, so only time is lost. Should small crystals go one by one on such
   processors, or should README.md's figures change?
6. **A dilute alloy's peak in Cv/k can't be seen.** NOTES.md says that results are per atom, to fixed
   places. With `--cells 12 --atoms Pt=6910 --atoms Co=2 --bond Pt-Co=60 --ladder 50,100,200,1000
   --rounds 400 --check`, the two Co atoms part at about 200 kelvin, as `short` shows. But every Cv/k is
   0.00 ± 0.000, and the energy only goes from 0.19 to 0.21. That's rounded correctly, yet reads as if
   nothing happens. Should small values get more places?
