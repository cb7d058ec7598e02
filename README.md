# tempering

This command shows at what temperature a platinum alloy's atoms fall into order. You give it the
elements and the energies of the bonds between them, and it prints the alloy's energy, heat capacity
and order at each of a range of temperatures.

A cold simulation easily gets stuck in one arrangement. So the program uses *replica exchange*: it
simulates many copies of the alloy at once, each at its own temperature, and lets neighbors trade
temperatures. A stuck copy can then warm up, come loose and cool down again.

## How a run works

- The **crystal** is face-centered cubic. It's a cube with `--cells` cells along each edge, and four
  atoms in each cell. Only nearest neighbors have bonds.
- The **ladder** is the list of temperatures, from the coldest to the hottest. There's one **copy** of
  the crystal at each.
- A **move** tries to make two atoms of different elements trade sites, within one copy. It's always
  accepted if it doesn't raise the energy. Otherwise it's left to chance, and is likelier in a hotter
  copy.
- A **sweep** is one move for each atom.
- In a **round**, a copy makes `--sweeps` sweeps, and then **meets** the copy at a neighboring
  temperature. The two may **swap** temperatures, and always do if that gives the colder one the lower
  energy.
- The **warm-up** is the first rounds, which are left out of the averages. It's a quarter of the
  `--rounds`, unless you give `--warm-up`.

The copies are shared among a few threads, and there's no barrier across the ladder. A copy that
reaches a meeting first leaves its offer and frees its thread, and its partner completes the exchange.
A seed gives the same results on any number of threads.

## Running it

Build the program and run it, from the project's top folder:

    stet build -o tmp/tempering
    tmp/tempering --copies 12 --coldest 450

With no alloy given, it simulates Pt3Co, with -60 meV for each Pt-Co bond. This run has 12
temperatures, from 450 to 1,000 kelvin. Within a few seconds, it prints:

    192 Pt, 64 Co on an fcc lattice, seed 1
    4,000 rounds of 20 sweeps, with 1,000 of them to warm up

    kelvin  meV/atom  Cv/k  swaps   short   long  ordering
     450.0   -179.80  0.06  88.8%  -0.332  0.655  #############
     483.9   -179.57  0.11  78.9%  -0.330  0.652  #############
     520.3   -179.05  0.22  66.6%  -0.326  0.652  #############
     559.5   -178.06  0.35  58.5%  -0.319  0.642  #############
     601.6   -176.26  0.73  38.6%  -0.306  0.626  #############
     646.9   -171.49  1.92  23.8%  -0.270  0.538  ###########
     695.6   -163.35  1.19  49.9%  -0.210  0.330  #######
     748.0   -160.04  0.47  63.3%  -0.185  0.242  #####
     804.3   -158.04  0.31  67.9%  -0.171  0.203  ####
     864.9   -156.72  0.22  71.5%  -0.161  0.188  ####
     930.0   -155.50  0.20  75.5%  -0.152  0.174  ###
    1000.0   -154.36  0.16      -  -0.143  0.164  ###

| Column | Meaning |
|-|-|
| kelvin | The temperature |
| meV/atom | The mean energy |
| Cv/k | The heat capacity per atom, which peaks where the alloy orders |
| swaps | How often a meeting with the next hotter temperature ended in a swap |
| short | Warren-Cowley order: near 0 for a random mix, down to -1/3 if unlike atoms attract, and positive if like atoms cluster |
| long, ordering | Near 0 for a random mix, and 1 if each of the four sublattices holds one element |

Here Cv/k peaks at 646.9 kelvin, so the alloy is ordered below about that temperature, and mixed above
it.

`long` levels off near 0.65, even in the ground state. With only nearest-neighbor bonds,
ordered layers can slide past each other at no cost, and the run averages over all those stackings.
In a random mix it's about 0.1 on 4 cells, and 0.3 on 2.

A line such as `4 threads, 0.40 s, idle 3.1%` also goes to standard error. It's the only part of the
output that differs from run to run.

For your own alloy, give each element's share and the bonds in meV. `--help` lists the other options.

    tmp/tempering --atoms Pt=2 --atoms Co=1 --atoms Ni=1 \
      --bond Pt-Co=-60 --bond Pt-Ni=-40 --bond Co-Ni=-20 --coldest 200 --seed 7 --threads 3

To place the temperatures yourself, give `--ladder 400,612.5,900` in place of `--coldest`, `--hottest`
and `--copies`. They have to be strictly rising, from 1 to 1,000,000 kelvin, in digits with at most one
decimal place.

A run has 2 to 10,000 temperatures, whether by `--copies` or by `--ladder`. More are refused with exit
code 2.

## Checking a run

`--check` adds standard errors, round trips, warnings and a ladder for the next run. It doesn't change
the run. It needs at least 10 rounds after the warm-up, and no temperature above 1,000,000 kelvin.

    tmp/tempering --cells 6 --check

These are the rows near the peak in Cv/k, where the alloy orders:

    kelvin  meV/atom  Cv/k  swaps   short   long  ordering
     ...
     617.4   -174.71  0.98  46.3%  -0.294  0.596  ############
     636.3   -172.15  2.83  14.7%  -0.275  0.549  ###########
     655.8   -164.25  3.58  45.3%  -0.217  0.287  ######
     675.9   -161.26  0.74  64.7%  -0.195  0.178  ####
     ...

    standard errors
    kelvin  meV/atom   Cv/k   short    long
     ...
     617.4     0.042  0.038  0.0003  0.0061
     636.3     0.165  0.245  0.0012  0.0056
     655.8     0.272  0.350  0.0020  0.0113
     675.9     0.039  0.042  0.0003  0.0022
     ...

    round trips: 14
    warning: fewer round trips than copies
    warning: few swaps between 636.3 and 655.8
    next: --ladder 500.0,521.8,540.4,558.5,576.6,593.1,607.9,621.1,632.5,641.3,648.7,656.4,668.3,682.6,702.2,725.1,749.7,776.4,805.5,836.9,872.7,911.8,953.7,1000.0

- **Standard errors** come from the spread among ten blocks of the measured rounds.
- **A round trip** takes a copy from the coldest temperature to the hottest and back, after the
  warm-up. That's how cold copies get unstuck.
- **Warnings** are for fewer round trips than copies, and for each swap rate below 20.0%. The exit
  code is still 0.
- **The next ladder** keeps both ends, and crowds the temperatures where swaps are rare.

Here few copies get across the gap above 636.3 K, so the 24 of them make only 14 trips. Paste the
suggestion into a second run:

    tmp/tempering --cells 6 --check \
      --ladder 500.0,521.8,540.4,558.5,576.6,593.1,607.9,621.1,632.5,641.3,648.7,656.4,668.3,682.6,702.2,725.1,749.7,776.4,805.5,836.9,872.7,911.8,953.7,1000.0

It prints:

    kelvin  meV/atom  Cv/k  swaps   short   long  ordering
     ...
     632.5   -172.78  2.29  63.2%  -0.280  0.567  ###########
     641.3   -170.42  4.49  58.3%  -0.262  0.500  ##########
     648.7   -167.13  5.72  58.7%  -0.238  0.392  ########
     656.4   -163.95  3.43  63.1%  -0.214  0.275  ######
     ...

    standard errors
    kelvin  meV/atom   Cv/k   short    long
     ...
     632.5     0.091  0.130  0.0007  0.0069
     641.3     0.184  0.196  0.0014  0.0056
     648.7     0.186  0.144  0.0014  0.0077
     656.4     0.115  0.148  0.0009  0.0046
     ...

    round trips: 39
    no warnings
    next: --ladder 500.0,521.1,542.4,...

Now every pair swaps over half the time, and the same work makes 39 trips. It also finds a Cv/k of 5.7
at 648.7 K, a peak that the first ladder stepped over.

**Errors are too small in a run that hasn't settled,** since a copy that's stuck gives much the same
value in every block. **And `no warnings` doesn't prove that a run has settled.** Compare a few seeds
and a longer run, above all near the peak in Cv/k.

## Saving the lowest arrangement

`--save FILE` keeps the arrangement with the lowest energy that any copy has at the end of any round,
including the warm-up. Of equals, it keeps the one from the earliest round, and then from the coldest
temperature. It doesn't change the table.

    tmp/tempering --copies 12 --coldest 450 --save low.xyz

A blank line and this one follow the table. What `--check` adds comes after them.

    lowest: -46,080 meV (-180.00 meV/atom), at 520.3 kelvin in round 6

That's the temperature at which the copy ran the round, and rounds count from 1. The file is in
extended XYZ form, and replaces anything that was there:

    256
    Lattice="15.68 0 0 0 15.68 0 0 0 15.68"
    Pt 0.00 0.00 0.00
    Pt 0.00 0.00 3.92
    Pt 0.00 0.00 7.84
    ...

It has the number of atoms, the crystal's edges, and each atom's element, x, y and z, in rising order
of x, then y, then z. Lengths are in ångströms, and a cell's edge is always platinum's 3.92. If the
file can't be written, the results are still printed, standard error names it, and the exit code is 1.

If FILE is the file that standard output goes to, under any name, nothing is replaced, and the
arrangement is printed after the results. So `--save out >> out` adds both to `out`. The program can't
see past a pipe, so don't save to the file that `| tee` writes.

## What's proved

`stet prove` checks these statements. The proofs cover the steps that threads take, in every order, on
any number of threads, and however they share the copies. A statement marked † also assumes that a
copy's round comes out the same whichever thread runs it, and beside whichever other copies. The next
section lists that assumption, and all else that the proofs leave out.

**Atoms and energy,** whichever way the moves are made (src/alloy.stet and src/engine.stet):

- Each element gets exactly its share of the sites.
- Each copy starts with exactly those atoms, one on every site, and has them after every round.
- The energy that a copy brings to a meeting is exactly that of its arrangement: the sum of the bonds
  between every two atoms that touch.

**Meetings** (src/ladder.stet, src/exchange.stet, src/stretch.stet and src/interleaving.stet):

- Every temperature has exactly one owner, and no copy owns two. That holds even while a copy waits
  for another thread, or a temperature changes threads.
- The copy that's run at a temperature is the one that owns it.
- When two copies meet, and a swap would give the colder temperature the lower energy, they trade
  places, whichever arrived first.
- Meetings can't deadlock: until the run ends, some thread has a step that it can take. Where threads
  share one ladder, a thread that asks for work gets some if any copy is ready.
- A seed gives the same results on any number of threads.† They're those of the textbook method, in
  which all the copies run, then all the pairs meet, and so on (src/lockstep.stet).

**Checking** (src/trips.stet, src/series.stet and src/temperatures.stet):

- Every round trip is counted exactly once.†
- The round trips, and the blocks that the errors come from, are the same on any number of threads.†
- A temperature never keeps more than ten blocks, however long the run.
- A suggested ladder keeps the coldest and hottest of the temperatures that it's made from, and
  `--ladder` reads it back exactly. It's shorter than the 128 KB that Linux allows an argument.

**Saving** (src/lowest.stet, src/xyz.stet and src/main.stet):

- No copy ends a round, even in the warm-up, with a lower energy than the one that's kept. Of equals,
  the one that's kept is from the earliest round, and then the coldest temperature.†
- What's kept is the arrangement that a copy really had, in that round and at that temperature. It has
  exactly the alloy's atoms, one on each site, and their bonds add up to its energy.†
- The list that the file is written from has just those atoms, in order.
- A command that's refused with exit code 2 writes no file.
- A file is replaced only after it has been compared with /dev/stdout, and found to be another.

**Limits** (src/main.stet and src/sharing.stet):

- The options never give more than 10,000 temperatures.
- The timing line's count of threads is the number that was asked for, or else the one that the rule
  under "Threads" gives, but never more than there are cores or copies.

## What's only tested

`stet test --scripts` runs the tests.

- **A round comes out the same (†),** on any thread and however its moves are made. Generated alloys
  are run in random groups and compared with moves made one by one. The built program is compared on
  up to 9 threads, and with what it printed before it was tuned. Examples are run both as if with
  AVX-512 and as if without.
- **The real threads take the proved steps.** src/board.stet and src/relay.stet also have to start as
  many as the timing line says, hold the right lock, and wake a thread that's asleep. A slip there could
  hang a run or change its results, which simulated races look for.
- **The right moves and uphill swaps are accepted.** The proofs would still hold if moves were judged
  at the wrong temperature. Moves are compared with a version that adds up every bond, and mean energies
  with exact Boltzmann averages.
- **Order is measured correctly.** It's compared with textbook structures and Pt3Co's known ground
  state.
- **The options are read correctly, and the averages are worked out and printed correctly.** Examples
  cover the bonds, what `--ladder` refuses, that 10,000 temperatures are accepted, and the message and
  exit code for more.
- **The rest of `--check` is right.** The errors and the suggestion's inner temperatures are compared
  with plain versions. Examples cover the warnings, the printing, that the suggestion is made from the
  table's own numbers, and that the output without `--check` is the start of the output with it.
- **The rest of `--save` is right,** including the file's text. Saved files are read back, up to the
  largest lattice, to count their atoms and add up their bonds. Examples cover the `lowest:` line, a file
  that can't be written, and printing the arrangement if FILE is where standard output goes. Runs with
  `--save` and without are compared, to see that it never changes the table.
- **Idle time is low.** That's tested in simulated time. A script compares the timing line's seconds
  with the real time.
- **Every round comes to an end, and the program doesn't crash.** These are checked as it runs, and
  stop it if they fail:
  - Each atom that's picked for a batch of moves is in range.
  - A temperature that changes threads fits beside the new thread's own.
  - A checked run's printed kelvins are in range and in order, and there are at most 10,000.
  - Any index or sum that isn't proved safe is in range.

Three things were only measured by hand: which way of making moves is quicker, where more threads begin
to pay, and that memory as a whole doesn't grow with the rounds.

## Threads

**Without `--threads`, a run gets one thread for every 128 moves in a round,** rounded down, and at
least one. A round's moves are copies × atoms × sweeps, and there are 4 × cells³ atoms. So
`--cells 2 --copies 4 --sweeps 1` gets one thread, and the defaults get every core, up to 24. With
`--threads` or without, a run starts no more threads than there are cores or copies. The timing line
says how many it used.

**If you start several runs at once, or the machine is busy, divide the cores by hand.** For four
seeds on four cores, give each `--threads 1`. The rule can't tell what else is running, and threads
that have to share their cores can make a run of short rounds tens of times slower.

The timing line's idle time is all that threads spend outside simulating and measuring, including making
the copies and time at a lock. To keep it low, give each thread at least two copies, and each copy's
round a few thousand moves.

Threads share the copies in one of two ways.

- **They share one ladder.** One thread makes all the copies. Then any thread takes any that's ready.
- **Each keeps a stretch** of neighboring temperatures, and gives one up if its neighbor has been more
  idle. That's used on one thread, for rounds of under 1,000 moves a copy, and for long runs with at
  least 6 copies for each thread (12 in src/planes.stet, and never for moves made one by one). Its time
  at locks is sampled.

## Speed

The program has three ways of making moves, which the code calls *engines*. It chooses one by itself,
and a seed's results are the same whichever it is.

| Alloy | With AVX-512, its moves are made |
|-|-|
| Two elements, on up to 4 cells | In batches of 64, in src/binary.stet |
| Two elements, or more with round bonds, on up to 8 cells | In batches of 64, in src/planes.stet |
| Any other | One by one, in src/replica.stet |

Bonds are round if they're small multiples of one number, as -60, -40 and -20 are. That's checked at the
start of each run. The second row also needs 48 atoms besides those of the commonest element.

Without AVX-512, batches seldom pay, so moves are made one by one, whether or not the bonds are round.
The exception is two elements on 4 or 8 cells, each with at least a quarter of the atoms, if kT at the
hottest temperature is at most |2 A-B - A-A - B-B|. For the default alloy that's up to 1,392 kelvin.
Batches there take about as long near that limit, and as little as half as long on a cold ladder.

These times were all measured together, on four cores of a busy, shared Xeon. Each is the median of five
runs, and a quiet machine can be two or three times as quick. The last column is from
`stet build --no-avx512`, on the same processor.

| Options | Millions of moves | Seconds | Idle | Seconds without AVX-512 |
|-|-:|-:|-:|-:|
| The defaults | 492 | 0.8 | 18% | 3.2 |
| `--threads 1` | 492 | 2.3 | 0% | 11.0 |
| `--copies 8` | 164 | 0.3 | 3% | 0.8 |
| `--copies 4` | 82 | 0.3 | 47% | 0.8 |
| `--cells 3 --sweeps 1 --rounds 200000` | 518 | 2.2 | 60% | 7.0 |
| `--cells 8 --rounds 500` | 492 | 0.9 | 1% | 3.4 |
| `--cells 9 --rounds 500` | 700 | 5.0 | 0% | 5.8 |
| The `--atoms` and `--bond` options for Pt2CoNi above | 492 | 2.3 | 7% | 4.8 |
| The same, with `Co-Ni=-21`, which isn't round | 492 | 4.7 | 1% | 4.8 |

A run on a few cells takes about 3 MB. Memory grows with the copies and their atoms, and not with the
rounds. `--cells 25 --copies 1000` takes 1.1 GB, or 1.2 GB with `--save`.

`--check` adds no time, since every run keeps its blocks and counts its trips. With `--save`, each
temperature copies its crystal whenever it reaches a new low, which adds a few percent at most.

## Where things are in the code

| To change | Start at |
|-|-|
| The options, or what's printed and saved | main.stet, report.stet and xyz.stet |
| What a run is given, or what it records | plan.stet and results.stet |
| The number of threads, or the choice of how they share | sharing.stet |
| How threads share one ladder | board.stet, and below it exchange.stet and ladder.stet |
| How threads keep stretches | relay.stet, and below it stretch.stet |
| The choice of engine | choice.stet |
| How moves are made | engine.stet, and below it replica.stet and kernel.stet |

Those files are in src/, each beside its tests. The whole command is tested in src/main.tests and
src/command/, and the built program by the scripts in test/. Two scripts in slow/ are run by hand.
slow/study.sh times the study that the program is tuned on, and slow/batches.sh checks that without
AVX-512, no kind of alloy takes much longer than its moves would one by one.
