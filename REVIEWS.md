# Reviews

## 2027-01-08, of 2cb1d63

**No bug was found.** Four cases below are for the owner to decide.

### What was tried
- **3,700 random commands** with `--check --save`, against a separate model in C and Python that draws
  the same random numbers and recounts every bond after each round. They had 2 to 25 cells, 2 to 8
  elements, bonds up to ±1,000 meV, 1 to 1,000,000 kelvin and 1 to 16 threads. The table, errors, trips,
  warnings, next ladder, `lowest:` line and saved file all agreed, but for which way an exact half is
  printed (-14.905 as -14.90, and -16.125 as -16.13).
- **Exact Boltzmann averages,** from every arrangement of three alloys on 2 cells. Energy and Cv/k agreed
  to 0.01, from 300 to 1,000,000 kelvin.
- **The edges of the options,** malformed ladders, repeated bonds, 100,000 copies, 256 threads, and a
  busy machine.
- **Saving** through links, to pipes and devices, under odd names, from six runs at once, with the
  output closed, and with the run killed or the write cut short. The last two left the old file whole.

### For the owner to decide
README.md already warns of the first three.

1. **A stuck run can print `no warnings`, with tiny errors.** At 300 kelvin,
   `--cells 8 --ladder 300,300.5 --check` gives a Cv/k of 5.76 ± 0.078. With `--seed 2` it finds the
   ground state, and gives 0.00 ± 0.001. Both make over 1,200 round trips and print `no warnings`. A
   ladder that stays cold passes both checks easily. Should something warn of it?
2. **Several runs of short rounds at once are over 20 times slower than they need be.** On four cores,
   start `--cells 2 --copies 4 --rounds 4000000 --sweeps 1` with seeds 1 to 4 together. Each takes 100 s,
   and is 98% idle. With `--threads 1`, each takes under 5 s. Even one run alone takes 6.8 s on its
   default four threads. Four runs with no options lose much less: 2 to 3 s in place of 1.2. Should so
   small a run start fewer threads?
3. **A very long suggestion can't be pasted back,** though rule 12 in NOTES.md says "always".
   `--cells 2 --copies 20000 --coldest 100000 --hottest 1000000 --rounds 20 --sweeps 1 --check` suggests
   a ladder of 180,000 bytes, which Linux refuses with "Argument list too long". The last ticket settled
   that a ladder needn't be read from a file, so only the rule's wording is in question.
4. **`--save out > out` loses the table without a word.** The file ends up with just the arrangement,
   and the exit code is 0. The ticket does say that FILE's contents are replaced, and
   `--save /dev/stdout > out` keeps both.
