# driveline

A tractor's shafts twist back and forth as they turn, and at some engine speeds that twisting resonates and can break them. This command finds those speeds in every gear. It then goes through a catalog of flexible couplings, and recommends the one that keeps the resonances furthest from the engine's working speeds. If you know the engine's [torque pulses](#with-pulses), it also judges each coupling by the torque that every part carries.

## Running it

Build the program, and give it a file that describes the driveline and a catalog of couplings. These commands run the example, from the top of this project:

    stet build -o tmp/driveline
    tmp/driveline examples/tractor.txt examples/couplings.csv

The report begins like this:

```
The engine works from 850 to 2350 rpm, with 540 N m.
Recommended: Flex-65, with a margin of 31.8%.

Couplings, widest margin first:
coupling   N m  rating    margin  set by
Flex-40    400  too weak   34.2%  mode 4 in H2, order 4 at 3153 rpm
Flex-65    650  ok         31.8%  mode 4 in H2, order 4 at 3098 rpm
Flex-90    900  ok         16.9%  mode 1 in N, order 2 at 706 rpm
Disc-120  1200  ok        -46.6%  mode 3 in L2, order 2 at 1254 rpm

Resonances inside the working range:
Disc-120: mode 1 in N
Disc-120: mode 3 in L1, L2, H1, H2, R

Resonances with Flex-65, and the rpm that excites each (* is a working speed):
gear  mode       Hz  order 2  order 4  twists most
N        1   18.152      545      272  coupling (100%)
N        2  367.391    11022     5511  crankshaft (89%)
N        3  374.115    11223     5612  input-shaft (84%)
L1       1    1.123       34       17  tires (44%)
L1       2   10.837      325      163  coupling (59%)
```

The table of resonances goes on through every gear. To see it for another coupling, add `--show Disc-120`.

## Writing the two files

Inertias are in kg m², stiffnesses in N m/rad and torques in N m. Give each part's own values, since the program refers them to engine speed.

The [driveline file](examples/tractor.txt) has a statement on each line, and `#` starts a comment. Lines end with LF or CRLF, and any other carriage return is bad input.

| Statement | Meaning |
|-|-|
| `engine NAME min_rpm=850 max_rpm=2350 torque=540 orders=2,4` | The working speeds, the peak torque and the orders that matter. [With pulses](#with-pulses), it adds `pulses=900,400`, paired with the orders as they're written |
| `mass NAME inertia=1.1` | A spinning mass |
| `shaft NAME stiffness=9e4` | A springy shaft. It may add `loss_factor=`, which is 0.02 if absent, and `vibratory_limit=` |
| `coupling NAME` | Where the catalog's coupling goes. There's one, ahead of any gears |
| `mesh NAME ratio=24` | Gears with a fixed ratio, of turns in to turns out |
| `gearbox NAME` | Gears whose ratio depends on the gear |
| `gear NAME main=2.4 range=neutral` | A gear, with a ratio or `neutral` for each gearbox by name. There's at least one |

An **order** is a count of torque pulses in each turn of the crankshaft, so a four-cylinder four-stroke fires at order 2.

List the parts from the engine to the wheels, with a mass on each side of every shaft, coupling, mesh and gearbox.

The [catalog](examples/couplings.csv) is CSV, with the columns `name`, `stiffness`, `rated_torque`, `input_inertia` and `output_inertia`. The last two are the hubs on the engine's side and the wheels' side, and may be 0. With pulses, it also needs `loss_factor` and `vibratory_limit`. Other columns are ignored.

A ditto mark (`"`) would open a quoted cell, and swallow the rows after it. So in any column, a quoted cell is bad input if it runs over more than one line and, spaces aside, begins with a comma or a line break.

A loss factor says how much a part damps vibration, and is from 0.001 to 1. Pulses and limits are positive.

## Reading the report

- Each resonance is a **mode**, numbered from the lowest frequency up. One at f Hz is excited at 60 f / order rpm.
- A speed's **margin** is how far it lies below `min_rpm` or above `max_rpm`, as a share of that limit. Inside the range it's negative, and says how far the speed has to move to get out. A coupling's margin is the narrowest over all gears, modes and orders.
- **Twists most** names the shaft or coupling with the largest angle between its two ends, and gives its share of all those angles.

A coupling is **strong enough** if it's rated for the engine's torque, and it's only recommended if it **passes**. Without pulses, it passes if it's strong enough and has no resonance in the working range.

The report's verdict is about one coupling, **the pick**. Without pulses, that's the one with the widest margin of those that are strong enough. It's recommended if it passes, and otherwise it's called the least bad. If every coupling is too weak, the report says so, and its last tables are for the strongest.

The exit code is 0 if a coupling is recommended, 1 if none is, 2 for bad input, and 3 if the report couldn't be written. If the report's reader goes away, as `head` does, it's 141.

## With pulses

With a real engine's orders, every coupling may have some resonance in range, and only the torque tells a harmless one from a destructive one. [This tractor](examples/tractor-pulses.txt) has `orders=2,4,6,8 pulses=900,400,150,60`:

    tmp/driveline examples/tractor-pulses.txt examples/couplings.csv

Its report has a new verdict, and two more tables:

```
Recommended: Flex-65, with a load of 32.5% and a margin of -34.1%.
...
Loads, lightest first:
coupling  rating      load  set by
Flex-40   too weak   22.4%  coupling in N, 22 N m at 850 rpm
Flex-65   ok         32.5%  coupling in N, 52 N m at 850 rpm
Flex-90   ok         69.3%  coupling in N, 156 N m at 850 rpm
Disc-120  ok        667.4%  coupling in H2, 2002 N m at 1170 rpm
...
Vibratory torque with Flex-65:
part           N m  limit   load  worst in
crankshaft    1673      -      -  H2 at 2350 rpm
coupling        52    160  32.5%  N at 850 rpm
input-shaft     20      -      -  H2 at 850 rpm
countershaft     5      -      -  H2 at 902 rpm
pinion-shaft     7      -      -  H2 at 850 rpm
axles          239   1500  15.9%  H2 at 850 rpm
tires           10      -      -  H2 at 850 rpm
```

`--show` chooses the coupling for this table too.

- The **pulses** are torque amplitudes, one for each order. They act on the first mass, alike at every speed.
- A **part** is a shaft or the coupling. In steady vibration its stiffness k acts as k(1 + i × loss factor). Its **vibratory torque** is the size of that times its twist, added up over all orders, in its own N m.
- A part's **worst torque** in a gear is its largest at any speed from `min_rpm` to `max_rpm`, ends included, to one part in a million. The report gives that peak's speed, to the nearest rpm. Damping can move it away from a listed resonance, since modes, margins and "twists most" stay undamped.
- A part's **load** is its worst torque over all gears, divided by its limit. A coupling's is the largest of any part's with it fitted. A shaft with no limit is never judged.

With pulses, a coupling passes if it's strong enough and its load is at most 100%. If any that pass have a positive margin, the pick is the one with the widest. Otherwise it's the one with the lightest load of those that are strong enough, which is recommended if it passes, and is called the least bad if it doesn't.

If any shaft has a `vibratory_limit` and the engine has no pulses, the report's first block ends with this line, whatever the verdict. The exit code doesn't change.

```
The shafts' vibratory limits weren't checked, because the engine has no pulses.
```

## Preferring a coupling

If you already stock a coupling, name it with `--prefer`:

    tmp/driveline examples/tractor.txt examples/couplings.csv --prefer Flex-90

```
Recommended: Flex-90, with a margin of 16.9%.
Without --prefer: Flex-65, with a margin of 31.8%.
```

The pick is made without regard to the option. If it's recommended, yours takes its place when it comes close enough:
- If the pick's margin is positive, any positive margin will do, with or without pulses.
- Otherwise the pick won by its load, and yours may be up to 10 percentage points heavier, before rounding.

**However close it comes, it has to pass, so it has to be strong enough, and with pulses its load has to be at most 100%.** When it takes that place, the tables of resonances and of vibratory torque are for it, unless `--show` names another.

If yours is the one that's recommended anyway, the report doesn't change. In every other case, including when nothing is recommended, the report only gains a line after the verdict:

```
Disc-120 was preferred, but isn't recommended.
```

As with `--show`, the name has to match exactly, and one that isn't in the catalog is bad input. So is a second `--prefer` or a second `--show`, even with the same name. Otherwise the option never changes the exit code, the tables of couplings and loads, or the list of resonances inside the working range.

## Limits

- Speeds below `min_rpm` get no load, however heavy a resonance there is. Lower `min_rpm` to check lugging.
- A shaft with no `vibratory_limit` isn't judged. Only the last table shows its torque.
- A file that's cut short may still be read, since neither format marks its end.
- `orders=1,5` means two orders. Write one and a half as `1.5`.
- The check for ditto marks can't catch every one. A mark with a tab after it, and then a plain mark in a later row, still join their rows, which can give a weak coupling another's rating.
- Only a line feed ends a comment. A form feed, U+0085 or U+2028 doesn't, though a few editors show those as a new line.

## What's proved, and what's tested

The proofs are about the program's decisions, and the main ones are in [src/guarantees.stet](src/guarantees.stet). That its frequencies and torques are the true ones is only tested, and so are reading the files and nearly all of printing the report. The proofs also [take two facts for granted](#what-the-proofs-take-for-granted).

### Proved

These hold whether or not you prefer a coupling:
- A coupling that's rated below the engine's torque is never recommended or called the least bad. You're told that none is rated for that torque just when that's so.
- With pulses, a recommended coupling takes no part over its vibratory limit, in any gear, at any **checked speed**. Those are 101 evenly spaced speeds from `min_rpm` to `max_rpm`, and every working speed at which an order excites one of that gear's modes. **The working speeds in between are only tested**, and a shaft with no limit isn't judged.
- Apart from `--help`, the exit code is 0 only if a coupling is recommended, and no failure to write the report was noticed. Noticing one is only tested.

These hold for the pick, which is the coupling that's recommended, or called the least bad, when you don't use `--prefer` ([src/adviser.stet](src/adviser.stet)):
- Going by the margins and loads that the program worked out, it's the best in the catalog that's strong enough. Without pulses, none of those has a wider margin. With them, it follows the rule under [With pulses](#with-pulses). The first in the catalog wins a tie. That the other couplings' margins and loads are exact is only tested.
- With pulses, it's recommended exactly when its load is at most 100%. Without them, it's recommended exactly when its margin is positive, and then it has no resonance in the working range.
- None of its resonances comes closer than its margin says. A speed's margin is positive outside the working range, and not inside it.
- Every coupling's margin is set by one of its own resonances, at one of the engine's orders. So without pulses, no coupling that's strong enough really has a wider margin than the pick. And if the pick is only the least bad, every one of those really resonates.
- If all are too weak, the first of the strongest is kept for the last tables.

These hold for a coupling that you prefer ([src/preference.stet](src/preference.stet)). Finding it by its name is only tested.
- It takes the pick's place exactly when the rule under [Preferring a coupling](#preferring-a-coupling) says so. Otherwise the verdict stays as it was.
- It never changes whether some coupling is recommended.
- If it replaces a pick whose margin is positive, it has no resonance in the working range.

That the report names every resonance in the working range is proved only in part ([src/bands.stet](src/bands.stet), [src/excited_list.stet](src/excited_list.stet)). To save time, the program groups the couplings that should have the same resonances, and lists those of just one from each group.
- That one's list has all of its resonances in the range, and no others.
- The report gives that whole list for every coupling in the group, under the coupling's own name. **That the couplings in a group really have the same resonances is only tested**, even for the one that's recommended.

These hold for the figures behind the tables:
- Each coupling is ranked once. When the pieces of a catalog are joined, it keeps its own name, rating, margin and load.
- A gear has exactly one frequency for each shaft, counting the coupling. Solving many at once changes none of them.
- Given the shafts' angles, the search for the one that twists most passes over none that's larger.

### What the proofs take for granted

All the proofs share two gaps, which are [only tested](#only-tested):
- They start from the driveline and the couplings as they were read. Except for the list of resonances in the working range, they stop before the report's text is made.
- A frequency or a vibratory torque is the one that the program's solver finds, as [src/one_lane.stet](src/one_lane.stet) and [src/proofs/vibration.stet](src/proofs/vibration.stet) define it. That it's the true one isn't proved.

Some of them also assume one or both of these facts, each of which has a test:
- A larger float never has a smaller square root. IEEE 754 says so, but the prover doesn't know it. The proofs assume this when they say that no checked speed overloads a part, that a recommended coupling has no resonance in the working range, and that none comes closer than the pick's margin. They also assume it for the list of resonances in the range.
- As the solver's trial frequency rises, its count of the modes below that frequency goes from none to all of them, and never falls. That's Sturm's theorem, with rounding. The proofs assume this when they say that every coupling's margin is set by one of its own resonances, and in what follows from that. They also assume it for the list of resonances in the range.

### Checked on every run

A failed check stops the program, with exit code 101.
- The pick is solved again in full, and has the same margin and load as when it was compared with the others. The rules above that call it the best rest on this.
- Every peak torque and load is a finite number.
- The solver is only asked for modes that a gear has.
- In each list of frequencies, none is below the one before.

### Only tested

None of the following is proved.
- Frequencies agree to one part in a billion with a plain matrix solver and with textbook formulas, with none skipped or repeated.
- Vibratory torques agree to one part in a million with a plain matrix solver, with textbook formulas, and with a geared model in [test/exact.py](test/exact.py).
- No working speed takes a part beyond its worst torque, to one part in a million, and the speed that's given is that peak's. The search rests on a bound that's argued in [src/peak_search.stet](src/peak_search.stet). The bound has a test of its own, and the peaks are compared with those of two plain models, which step finely through the whole range.
- A load is no higher than it should be, so that no coupling fails needlessly. In the table of loads, those of the couplings that aren't picked are no lower than they should be, either. A load names the right part, gear and speed, even in a tie.
- The margin of a coupling that isn't picked is set by its closest resonance, and so is no wider than it should be.
- Couplings in the same group have the same resonances, even right at the edge of the range.
- The shafts' angles, and so the shaft that twists most, agree with the plain solver's, even where like parts have almost the same frequency.
- Margins follow their formula, and the couplings are in order of margin and of load.
- The couplings that `--prefer` and `--show` name are found, and a preference leaves the rest of the report and the exit code alone.
- The files and the options are read rightly, and each kind of bad input is refused. Cutting a catalog into pieces loses no row, and parts are rightly referred through gears.
- The rest of the report's text is right. That covers the verdict's wording, all the tables, which coupling the last ones are for, and that no other resonance is named. The whole report is compared with a plain version's, and [test/exact.py](test/exact.py) checks the printed table against a separate model in exact fractions.
- The report is written out, a failure to write it is noticed, and the other exit codes are right. [test/output.sh](test/output.sh) tries a full disk, with a small report and with ones of 100 MB.

## How it works

Holzer's sweep runs in 32 SIMD lanes, each with its own trial frequency and coupling ([src/holzer.stet](src/holzer.stet)). A sweep also counts the modes below its trial, so each mode is found by its number, and two close ones can't be mistaken for none. Close modes are solved to the last bit before their shapes are worked out ([src/close_modes.stet](src/close_modes.stet)).

Comparing couplings needs few of those modes:
- The sweeps from each end of the chain up to the coupling are the same for every coupling, so they're made once, at shared trial frequencies ([src/trials.stet](src/trials.stet)).
- Counting the modes at the edges of the excited frequencies says which resonances are in the working range ([src/bands.stet](src/bands.stet)).
- A search of wider and wider margins finds the one or two modes that could set a coupling's margin, and only those are solved ([src/ladder.stet](src/ladder.stet)). Any coupling that's too close to call is solved in full.
- The pick is then solved in full, and the verdict goes by that ([src/adviser.stet](src/adviser.stet)). A preferred coupling is solved in full too.

With pulses, a damped sweep has a speed in each lane ([src/vibration.stet](src/vibration.stet)). For every coupling and gear, it first tries the checked speeds ([src/checked_speeds.stet](src/checked_speeds.stet)). A search then cuts the range into ever shorter spans ([src/peak_search.stet](src/peak_search.stet)). The change in the sweep's phase across a span limits how high the torque can rise inside it, and a span is only dropped when that's too low to matter.

The catalog is read and surveyed in pieces on all cores ([src/intake.stet](src/intake.stet)), and the report is written as it's made ([src/blocks.stet](src/blocks.stet)).

## Time and memory

The program usually keeps about 50 bytes for each coupling, or 160 with pulses. It needs more if it has to hold the whole catalog, as it does for a pipe, and may for quoted cells that run over several lines. A million couplings took 63 MB, but 206 MB when each had a quoted note of two lines.

The figures below are for the tractor that [bench/load.py](bench/load.py) writes, with 26 shafts and 49 gears, on four cores with AVX-512. More than half of a large run goes on writing the report to its file.

| Couplings | Report | Time | Memory |
|-|-|-|-|
| 5,000 | 5 MB | 7 ms | 6 MB |
| 100,000 | 104 MB | 60 ms | 13 MB |
| 1,000,000 | 1 GB | 0.5 s | 63 MB |

With pulses at its four orders, 5,000 couplings take 2 s and 14 MB, and 250,000 take 90 s and 55 MB. The 5,000 take 3.4 s if every shaft has a limit, and 7 s if each also has a loss factor of 0.001. With 24 orders, they take 18 s. The search is slowest where a torque hardly changes over many powers of ten of speed, which can take seconds for one coupling.
