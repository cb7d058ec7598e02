# Notes

## Open questions
- The spec names no lattice and no units. This program uses platinum's own, face-centered cubic,
  with bonds between nearest neighbors only, in meV, and temperatures in kelvin. Is another needed?
- The spec gives no figure for "low" idle time. It's taken to mean a few percent, when there are
  several copies for each thread, a core for each thread and a few thousand moves in a round. A
  round of one sweep on 3 or 4 cells is as short as a message between cores, and leaves 20 to 30%.
  One copy for each thread leaves 50%, and two runs of short rounds on the same cores leave 80%.
  Is that low enough?
- Should a run give error bars, or warn when it hasn't settled? It does neither. With `--cells 8`,
  seeds 1, 2 and 3 give a Cv/k of 4.3, 5.3 and 11.9 at 636 K, where swap rates are 2 to 7%.
- Is `long` the wanted measure of ordering? Pt3Co's ground state scores about 0.65, since its layers
  slide freely. Bonds to second neighbors would pin them.
- Are very dilute alloys in scope? The table is per atom, to two places, so 2 Co among 2,046 Pt with
  only a Co-Co bond show `-0.00` at every temperature. More places would change what each seed prints.

## Rules that must always hold
1. A seed gives identical results on any number of threads.
2. Each copy keeps its exact count of each atom.
3. Every temperature has exactly one owner.
4. A swap that would give the colder temperature the lower energy is always accepted.
5. A copy waits only for its partner, and never holds a thread while it waits.
6. In a long enough run, the averages at each temperature are those of the Boltzmann distribution.
7. The way that moves are made, or that copies are shared, never changes a seed's results.
8. The energy that a copy offers at a meeting is that of its arrangement.
9. A run starts no more threads than were asked for, or than there are cores or copies.

## Other rules
- Temperatures are spaced by a fixed ratio from `--coldest` to `--hottest`, which are whole kelvins.
- In even rounds, counting from 0, the coldest temperature meets the second, the third meets the
  fourth, and so on. Odd rounds have the other pairs. An end with no partner goes straight on.
- A swap between equal energies is accepted.
- Shares have to divide the sites into whole atoms. They're never rounded.
- An alloy has 2 to 8 elements, named in letters, and 2 to 25 cells along an edge. A bond is from
  -1,000 to 1,000 meV. These limits keep the inner loop's numbers in 16 bits.
- Any `--bond` replaces the default bond, and a pair that isn't listed has no energy. `--atoms` with
  no `--bond` is refused.
- Warm-up rounds count toward neither the averages nor the swap rates. A pair that never met in a
  measured round shows `-`.
- `--threads` is an upper limit. The timing line says how many threads were used. If `STET_CORES` is
  set, it's taken as the number of cores.
- A bad option exits with 2, and results that can't be written exit with 1.
