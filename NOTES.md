# Notes

## Open questions
- The spec names no lattice and no units. This program uses platinum's own, face-centered cubic,
  with bonds between nearest neighbors only, in meV, and temperatures in kelvin. Is another needed?
- The spec gives no figure for "low" idle time. It's taken to mean a few percent, when there are
  several copies for each thread and a core for each thread.

## Rules that must always hold
1. A seed gives identical results on any number of threads.
2. Each copy keeps its exact count of each atom.
3. Every temperature has exactly one owner.
4. A swap that would give the colder temperature the lower energy is always accepted.
5. A copy waits only for its partner, and never holds a thread while it waits.
6. The averages at each temperature are those of the Boltzmann distribution.
