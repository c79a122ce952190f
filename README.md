# driveline

Finds the engine speeds at which a tractor's shafts twist in resonance, in every gear, and picks the catalog coupling that keeps them furthest from the working speeds.

    stet build -o tmp/driveline
    tmp/driveline examples/tractor.txt examples/couplings.csv

The report begins like this:

```
The engine works from 850 to 2350 rpm, with 540 N m.
Recommended: Flex-65, with a margin of 31.8%.

Couplings, widest margin first:
coupling   N m  rating    margin  set by
Flex-40    400  too weak   34.2%  mode 4 in H2, order 4 at 3153 rpm
Flex-65    650  ok         31.8%  mode 4 in H2, order 4 at 3098 rpm
Flex-90    900  ok         16.9%  mode 1 in N, order 2 at 706 rpm
Disc-120  1200  ok        -46.6%  mode 3 in L2, order 2 at 1254 rpm

Resonances inside the working range:
Disc-120: mode 1 in N
Disc-120: mode 3 in L1, L2, H1, H2, R

Resonances with Flex-65, and the rpm that excites each (* is a working speed):
gear  mode       Hz  order 2  order 4  twists most
N        1   18.152      545      272  coupling (100%)
N        2  367.391    11022     5511  crankshaft (89%)
N        3  374.115    11223     5612  input-shaft (84%)
L1       1    1.123       34       17  tires (44%)
L1       2   10.837      325      163  coupling (59%)
```

The last table goes on through every gear. To see it for another coupling, add `--show Disc-120`.

- A resonance at f Hz is excited at 60 f / order rpm. An **order** is a count of torque pulses in each turn of the crankshaft, so a four-cylinder four-stroke fires at order 2.
- A speed's **margin** is how far it lies below `min_rpm` or above `max_rpm`, as a share of that limit. Inside the range it's negative, and says how far the speed has to move to get out. A coupling's margin is the narrowest over all gears, modes and orders.
- **Twists most** names the shaft or coupling with the largest angle between its two ends, and gives its share of all those angles.

The exit code is 0 if a coupling is recommended, 1 if none is both strong enough and clear of the working range, 2 for bad input, and 3 if the report couldn't be written.

## Input

Inertias are in kg m², stiffnesses in N m/rad and torques in N m. Give each part's own values, since the program refers them to engine speed.

The [driveline file](examples/tractor.txt) has a statement on each line, and `#` starts a comment.

| Statement | Meaning |
|-|-|
| `engine NAME min_rpm=850 max_rpm=2350 torque=540 orders=2,4` | The working speeds, the peak torque and the orders that matter |
| `mass NAME inertia=1.1` | A spinning mass |
| `shaft NAME stiffness=9e4` | A springy shaft |
| `coupling NAME` | Where the catalog's coupling goes. There's one, ahead of any gears |
| `mesh NAME ratio=24` | Gears with a fixed ratio, of turns in to turns out |
| `gearbox NAME` | Gears whose ratio depends on the gear |
| `gear NAME main=2.4 range=neutral` | A gear, with a ratio or `neutral` for each gearbox by name. There's at least one |

List the parts from the engine to the wheels, with a mass on each side of every shaft, coupling, mesh and gearbox.

The [catalog](examples/couplings.csv) is CSV, with the columns `name`, `stiffness`, `rated_torque`, `input_inertia` and `output_inertia`. The last two are the hubs on the engine's side and the wheels' side, and may be 0. Other columns are ignored.

## How it works

Holzer's sweep runs in 32 SIMD lanes, each with its own trial frequency and coupling ([src/holzer.stet](src/holzer.stet)). A sweep also counts the modes below its trial, so each mode is found by its number, and two close ones can't be mistaken for none.

Comparing couplings needs few of those modes:
- The sweeps from each end of the chain up to the coupling are the same for every coupling, so they're made once, at shared trial frequencies ([src/trials.stet](src/trials.stet)).
- Counting the modes at the edges of the excited frequencies says which resonances are in the working range ([src/bands.stet](src/bands.stet)).
- A search of wider and wider margins finds the one or two modes that could set a coupling's margin, and only those are solved ([src/ladder.stet](src/ladder.stet)). Any coupling that's too close to call is solved in full.

The catalog is read and surveyed in pieces on all cores, and about 50 bytes are kept for each coupling. The report is written as it's made.

These are for the tractor that [bench/load.py](bench/load.py) writes, with 26 shafts and 49 gears, on four cores with AVX-512. More than half of a large run goes on writing the report to its file.

| Couplings | Report | Time | Memory |
|-|-|-|-|
| 5,000 | 5 MB | 7 ms | 6 MB |
| 100,000 | 104 MB | 60 ms | 13 MB |
| 1,000,000 | 1 GB | 0.5 s | 65 MB |

## What's proved, and what's tested

Proved:
- A coupling that's rated below the engine's torque is never recommended, or called the least bad.
- Given the margins, the best of a page of the catalog is strong enough if any there is, and none there that's strong enough has a wider margin. The same function then picks among the pages' best.
- A pick that's strong enough is recommended exactly when its list of resonances in the working range is empty.
- A gear's full list of frequencies has exactly one entry for each shaft, counting the coupling.
- Given a coupling's frequencies, the plain functions in [src/resonance.stet](src/resonance.stet) find a margin that's no wider than that of any resonance at any order, and list all the resonances in the working range and no others. The program lists resonances, and finds most margins, by the faster ways above, which are only tested against these.

Checked on every run: in the last table, frequencies never fall from one mode to the next.

Only tested:
- Frequencies agree to one part in a billion with a plain matrix solver and with textbook formulas, with none skipped or repeated.
- Each coupling's margin, and its resonances in the working range, are exactly those that solving every mode gives.
- The shaft that twists most agrees with the plain solver's.
- The formula for a margin.
- Reading the files, referring parts through gears, passing results from page to page and step to step, ranking, and the report's text. The whole report is compared with a plain version's, and [test/exact.py](test/exact.py) checks the printed table against a separate model in exact fractions.
