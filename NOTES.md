# Notes

## Open questions
None.

## Rules that must always hold
1. A seed gives identical results, including all that `--check` and `--save` add. They never depend on
   the number of threads, on how copies are shared or moves are made, or on whether there's AVX-512.
2. Each copy keeps its exact count of each atom.
3. Every temperature has exactly one owner.
4. A swap that would give the colder temperature the lower energy, or an equal one, is always accepted.
5. A copy waits only for its partner, and never holds a thread while it waits.
6. In a long enough run, the averages at each temperature are those of the Boltzmann distribution.
7. The energy that a copy offers at a meeting is that of its arrangement.
8. A run starts no more threads than were asked for, or than there are cores or copies. Without
   `--threads`, it starts none that its rounds are too small to gain from, by the rule in README.md.
9. Neither checking nor saving changes a run. The table is the same, and the output without `--check`
   is exactly the start of the output with it.
10. Every round trip is counted exactly once.
11. A suggested ladder can always be pasted into a command, and `--ladder` accepts it. It keeps the
    run's coldest and hottest temperatures.
12. Memory doesn't grow with the rounds, with or without `--check` and `--save`.
13. The saved file has exactly the alloy's atoms, one on each site. Their bonds add up to the printed
    energy, and no copy ends a round with a lower one.
14. A run that exits with 0 has lost neither its results nor the arrangement that it was asked to save.

## Other rules

### Options
- An alloy has 2 to 8 elements, named in letters, and 2 to 25 cells along an edge. A bond is from
  -1,000 to 1,000 meV. These limits keep the inner loop's numbers in 16 bits.
- Shares have to divide the sites into whole atoms. They're never rounded.
- Any `--bond` replaces the default bond, and a pair that isn't listed has no energy. `--atoms` with
  no `--bond` is refused. So is an element that's given twice, or a pair, in either order.
- Without `--ladder`, temperatures are spaced by a fixed ratio from `--coldest` to `--hottest`, which
  are whole kelvins.
- In `--ladder`, a point needs a digit on each side, and leading zeros are allowed. Signs, exponents,
  spaces and empty items are refused. If it's given twice, the last counts, as with `--copies`.
- A run within the limit of 10,000 temperatures may still run out of memory.
- If `STET_CORES` is set, it's taken as the number of cores.

### Results
- In even rounds, counting from 0, the coldest temperature meets the second, the third meets the
  fourth, and so on. Odd rounds have the other pairs. An end with no partner goes straight on.
- Warm-up rounds count toward neither the averages nor the swap rates.
- A pair that never met in a measured round shows `-`.
- Results are per atom, to a fixed number of places, so a very dilute alloy can show `-0.00`.
- A bad option exits with 2, and results that can't be written exit with 1.

### `--check`
- Of M measured rounds, numbered from 0, block b of ten begins at b×M/10, rounded down. A standard
  error is the standard deviation of the blocks' values (dividing by 9), over √10. A block's Cv/k
  takes its deviations from the mean energy of all M rounds.
- A round trip counts only if its three rounds are all measured. A copy has to run at an end, so being
  swapped there after the last round isn't enough.
- The next ladder comes exactly from the kelvins and swap rates as printed. Each gap's length is 101
  minus its swap percentage, and as many points as copies are spaced evenly along the gaps, including
  both ends. Each is placed linearly in kelvins within its gap, and rounded to tenths, halves upward.
  Repeats are dropped.

### `--save`
- FILE is written after the results are printed, even if they couldn't be. Unless it's where standard
  output goes at that moment, it's replaced whole or not at all, so its folder has to be writable. If
  looking that up fails, nothing is saved. An empty name and `-` are refused.

### Speed
- Without AVX-512, no alloy takes over 1.4 times as long as its moves would one by one.
