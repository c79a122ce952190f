# Notes

## Open questions
- Should a tab after a ditto mark count as a space? The rule says "spaces aside", so today it doesn't, and two marks that each have a tab after them still join their rows.
- Should a form feed, U+0085 or U+2028 in a driveline file's comment be refused too? A few editors show those as a new line. The rule only names the carriage return, so today the comment runs on past them.

## Rules that must always hold
1. Each gear's resonances are listed in rising order, each once. None is skipped, however close it is to the next.
2. Every frequency agrees with a plain solver's, to one part in a billion.
3. I'm never told to fit a coupling that's rated below my engine's torque. With pulses, nor one that takes any part over its vibratory limit at any working speed, to one part in a million. That goes for one that I prefer, too.
4. Every resonance that's found inside my working speed range is named in the report, however light its load.
5. The pick is made without regard to `--prefer`. Without pulses, no coupling that's strong enough leaves a wider margin than the one that's picked. With pulses, a coupling passes if it's strong enough and its load is at most 100%. The pick has the widest positive margin of those that pass, or if there's none, the lightest load of those that are strong enough.
6. The shaft that's said to twist most is the one that does.
7. A part's worst torque is its largest at any working speed, and agrees with a plain solver's to one part in a million. The report gives that peak's speed.
8. The pick is the usual pick if it's recommended. A preferred coupling takes its place just when rule 3 allows it and it's close enough. If the usual pick's margin is positive, that's any positive margin. Otherwise it's a load at most 10 percentage points above the usual pick's.
9. Preferring a coupling from the catalog never changes the exit code, the tables of couplings and loads, or the list of resonances inside the working range.

## Other rules
- A rating needs no safety factor, so one that equals the engine's torque is strong enough.
- A recommendation needs no least margin, even if it's preferred. Any positive one counts as clear, even if it prints as 0.0%.
- Without pulses, every order and mode counts the same. If no coupling that's strong enough avoids them all, the one with the widest (negative) margin is called "least bad".
- A coupling that's only the least bad isn't the usual pick, so if it's preferred, the report says that it isn't recommended.
- If neither `--show` nor `--prefer` names a coupling in the catalog, one message gives both names.
- A driveline has no branches. Add a stiff branch's inertia to the mass that drives it.
- "Twists most" is the real shaft's angle, and the coupling counts as a shaft.
- Names are compared exactly, once ordinary spaces are trimmed.
- Both ends of the working range are inside it. Speeds and loads are judged before they're rounded for printing.
- Both ends of the chain are free. Its turning as one body, at 0 Hz, isn't listed.
- Gear teeth are rigid, and the chain ends at the first gearbox that's in neutral.
- A ratio's minus sign is ignored, and so is a repeated order if there are no pulses. With pulses, a repeated order or a different count of pulses is refused.
- The coupling has to come before any gears, because its rating is compared with the engine's own torque.
- Of couplings with equal margins or equal loads, the first in the catalog wins. Within a coupling's load, a tie goes to the first part, then the first gear, then the lowest speed.
- Of two peaks in one gear that are within the tolerance of each other, either one's speed may be given.
- If every coupling is too weak, the tables of resonances and of vibratory torque are for the strongest.
- A shaft that's beyond neutral in every gear carries nothing, and has no row in the table of vibratory torque.
- A vibratory torque that's too small for a float, below about 1e-300 N m, counts as 0. That takes a very long or extreme chain.
- A shaft's `loss_factor` and `vibratory_limit` have to be valid even without pulses. A limit then gets the line about unchecked limits, even if its shaft is beyond neutral in every gear.
- Two modes that are closer than the tolerance each get a row, and may show the same frequency. Each row has a shape of its own, but rounding may swap or blend the two.
- Numbers must be from 1e-15 to 1e15, both as written and once they're referred to engine speed. A hub's inertia may be smaller. Pulses and vibratory limits aren't referred, and a loss factor is from 0.001 to 1.
- A catalog is refused if it has one of its five columns twice, or with pulses one of its seven. Headings are matched whatever their case.
- In looking for a ditto mark, a lone carriage return counts as a line break, since it could join two rows just as well. A quote that's never closed is judged as a cell that runs to the end of the file.
- No two parts, gears or catalog couplings may share a name. A setting that a statement doesn't take is refused.
