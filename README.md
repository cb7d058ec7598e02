# tempering

A replica exchange runner for platinum alloys. It simulates copies of a small face-centered cubic
crystal at a ladder of temperatures, and lets neighbors trade temperatures so that cold copies don't
get stuck. There's no barrier across the ladder: a copy that reaches a meeting first leaves its
offer and frees its thread, and its partner completes the exchange.

## Running it

    stet build -o tmp/tempering
    tmp/tempering --copies 12 --coldest 450

With no alloy given, it simulates Pt3Co, with -60 meV for each Pt-Co bond:

    192 Pt, 64 Co on an fcc lattice, seed 1
    4,000 rounds of 20 sweeps, with 1,000 of them to warm up

    kelvin  meV/atom  Cv/k  swaps   short   long  ordering
     450.0   -179.80  0.06  88.8%  -0.332  0.655  #############
     483.9   -179.57  0.11  78.9%  -0.330  0.652  #############
     520.3   -179.05  0.22  66.6%  -0.326  0.652  #############
     559.5   -178.06  0.35  58.5%  -0.319  0.642  #############
     601.6   -176.26  0.73  38.6%  -0.306  0.626  #############
     646.9   -171.49  1.92  23.8%  -0.270  0.538  ###########
     695.6   -163.35  1.19  49.9%  -0.210  0.330  #######
     748.0   -160.04  0.47  63.3%  -0.185  0.242  #####
     804.3   -158.04  0.31  67.9%  -0.171  0.203  ####
     864.9   -156.72  0.22  71.5%  -0.161  0.188  ####
     930.0   -155.50  0.20  75.5%  -0.152  0.174  ###
    1000.0   -154.36  0.16      -  -0.143  0.164  ###

| Column | Meaning |
|-|-|
| meV/atom | The mean energy |
| Cv/k | The heat capacity per atom, which peaks where the alloy orders |
| swaps | How often a meeting with the next hotter temperature ended in a swap |
| short | Warren-Cowley order: 0 for a random mix, down to -1/3 if unlike atoms attract, and positive if like atoms cluster |
| long, ordering | Near 0 for a random mix, and 1 if each of the four sublattices holds one element |

`long` levels off near 0.65 above, even in the ground state. With only nearest-neighbor bonds,
ordered layers can slide past each other at no cost, and the run averages over all those stackings.

For your own alloy, give each element's share and the bonds in meV. `--help` lists the other options.

    tmp/tempering --atoms Pt=2 --atoms Co=1 --atoms Ni=1 \
      --bond Pt-Co=-60 --bond Pt-Ni=-40 --bond Co-Ni=-20 --coldest 200 --seed 7 --threads 3

## Speed

A seed's results are the same whichever of these makes its moves. The times are for one core with
AVX-512. With only AVX2, the first takes 7 to 10 ns, and the second about as long as the third.

| Alloy | Its moves are made | A move |
|-|-|-:|
| Two elements, on up to 4 cells | 64 at a time, in src/binary.stet | 2 ns |
| Two elements, or more with round bonds, on up to 8 cells | 64 at a time, in src/planes.stet | 2.7 ns |
| Any other | One by one, in src/replica.stet | 13 ns |

Bonds are round if they're small multiples of one number, as -60, -40 and -20 are. The second row
also needs 48 atoms besides those of the commonest element.

slow/study.sh times the study that the program is tuned on. On four cores:

| Run | Seconds | Idle | Memory |
|-|-:|-:|-:|
| Pt3Co on 3 cells, 200,000 rounds of 1 sweep | 0.56 | 30% | 2.4 MB |
| Pt3Co on 4 cells, 150,000 rounds of 1 sweep | 0.67 | 19% | 2.4 MB |
| Pt2CoNi on 8 cells, 48 copies, 1,000 rounds of 10 sweeps | 0.69 | 3% | 2.7 MB |

## Idle time

A line such as `4 threads, 0.28 s, idle 2.4%` goes to standard error, so that standard output is the
same on any number of threads. Idle time is all that threads spend outside simulating and measuring,
including time at a lock.

Threads share the copies in one of two ways.

- **One ladder.** Any thread takes any copy that's ready.
- **Stretches.** Each thread keeps some neighboring temperatures, and gives one up if its neighbor
  has been more idle. That's used on one thread, for rounds of under 1,000 moves, and for long runs
  with at least 6 copies for each thread (12 for the second row above, and never for the third). It
  starts no more threads than there are cores or copies, and its time at locks is sampled.

These were measured on four cores:

| Options | Seconds | Idle |
|-|-:|-:|
| The defaults: 24 copies, and 490 million moves | 0.28 | 3% |
| `--threads 1` | 0.82 | 0.3% |
| `--copies 8` | 0.14 | 5% |
| `--copies 1000 --rounds 100` | 0.45 | 4% |
| `--cells 25 --copies 1000 --rounds 4`, in 1.1 GB | 26 | 0.1% |
| `--sweeps 1` | 0.02 | 20% |
| `--copies 4` | 0.14 | 50% |

So give each thread at least two copies, and each round a few thousand moves. More threads than
cores gain nothing, and dozens for each core can be much slower.

## What's proved

- The rule that settles every meeting accepts a swap that would give the colder temperature the
  lower energy. That the energies offered are right is only tested.

Where moves are made one by one:

- Each copy keeps its exact count of each element, with one atom on every site. Turning shares into
  those counts is only tested.

Where threads share one ladder:

- Every temperature has exactly one owner, and no copy owns two.
- When two copies meet, and a swap would give the colder temperature the lower energy, they trade
  places, whichever arrived first.
- The ladder turns a thread away only if no copy is ready, and until the run ends, some copy is
  always ready or running. Waking a sleeping thread is only tested.

## What's only tested

- Those same rules, where moves are made 64 at a time or threads keep stretches, as they do in the
  default run. The moves are compared with those made one by one, on generated alloys, and stretches
  with a plain run in lockstep.
- A seed gives identical results on any number of threads. Shuffled jobs and simulated races are
  compared with a plain run in lockstep, and the built program is compared on 1 to 9 threads, and
  with what it printed before it was tuned.
- The physics. Moves are compared with a version that adds up every bond, mean energies with exact
  Boltzmann averages, and order with textbook structures and Pt3Co's known ground state.
- Idle time is low. That's tested in simulated time, and the tables above were measured by hand.

Indexes and sums that aren't proved safe are checked at run time, except that the inner loops' sums
wrap, and only tests show that their totals fit.
