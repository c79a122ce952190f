# Notes

## Rules that must always hold
1. Each gear's resonances are listed in rising order, each once, and agree with a plain solver's to one part in a billion. None is skipped, however close it is to the next.
2. Every resonance that's found inside my working speed range is named in the report, however light its load.
3. The shaft that's said to twist most is the one that does.
4. A part's worst torque is its largest at any working speed, and agrees with a plain solver's to one part in a million. The report gives that peak's speed.
5. I'm never told to fit a coupling that's rated below my engine's torque. With pulses, nor one that takes any part over its vibratory limit at any working speed, to one part in a million. That goes for one that I prefer, too.
6. Without pulses, no coupling that's strong enough leaves a wider margin than the pick. With pulses, the pick has the widest positive margin of those that rule 5 allows, or if there's none, the lightest load of those that are strong enough.
7. The pick is made without regard to `--prefer`. A preferred coupling takes its place just when the pick is recommended, rule 5 allows the preferred one, and it's close enough. If the pick's margin is positive, that's any positive margin. Otherwise it's a load at most 10 percentage points above the pick's. Preferring a coupling from the catalog never changes the exit code, the tables of couplings and loads, or the list of resonances inside the working range.

## Other rules
Judging a coupling:
- There's no safety factor and no least margin. A rating that equals the engine's torque is strong enough, and any positive margin counts as clear, even if it prints as 0.0%.
- Both ends of the working range are inside it. Speeds and loads are judged before they're rounded for printing.
- Within a coupling's load, a tie goes to the first part, then the first gear, then the lowest speed.

The model:
- A driveline has no branches. Add a stiff branch's inertia to the mass that drives it.
- Both ends of the chain are free. Its turning as one body, at 0 Hz, isn't listed.
- Gear teeth are rigid, and the chain ends at the first gearbox that's in neutral.
- "Twists most" goes by the real shaft's angle.

The report:
- A shaft that's beyond neutral in every gear carries nothing, and has no row in the table of vibratory torque. Without pulses, a limit on it still gets the line about unchecked limits.
- Two modes that are closer than the tolerance each get a row, and may show the same frequency. Each row has a shape of its own, but rounding may swap or blend the two.
- Of two peaks in one gear that are within the tolerance of each other, either one's speed may be given.
- A vibratory torque that's too small for a float, below about 1e-300 N m, counts as 0. That takes a very long or extreme chain.

The input:
- Names are compared exactly, once ordinary spaces are trimmed. No two parts, gears or catalog couplings may share one.
- If neither `--show` nor `--prefer` names a coupling in the catalog, one message gives both names.
- Numbers must be from 1e-15 to 1e15, both as written and once they're referred to engine speed. A hub's inertia may be smaller. Pulses and vibratory limits aren't referred.
- A setting that a statement doesn't take is refused. A shaft's `loss_factor` and `vibratory_limit` have to be valid even without pulses.
- A ratio's minus sign is ignored, and so is a repeated order if there are no pulses. With pulses, a repeated order or a different count of pulses is refused.
- A catalog is refused if it has one of its five columns twice, or with pulses one of its seven. Headings are matched whatever their case.
- In looking for a ditto mark, a lone carriage return counts as a line break, since it could join two rows just as well. A quote that's never closed is judged as a cell that runs to the end of the file.
