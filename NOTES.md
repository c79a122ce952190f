# Notes

## Open questions
- **Should a coupling's rating need a safety factor?** The spec only rules out a rating below the engine's torque, so an equal one passes. To apply a factor, raise `torque`.
- **Should a recommendation need a least margin?** Any positive one will do. With `max_rpm=3097`, the example says "Recommended: Flex-65, with a margin of 0.0%" and exits with 0, though it resonates at 3098 rpm. To keep a distance, widen the working range.
- **What if no coupling avoids every resonance?** None is recommended. The strong enough one with the widest (negative) margin is called "least bad". That goes by its worst resonance, and not by how many it has.
- **Do all resonances matter equally?** The spec has no damping or pulse strengths, so every listed order and every mode counts the same, even a mode that the engine barely moves in.
- **Are branches needed, such as a power take-off or a driven front axle?** The spec speaks of a chain, so there are none. Add a stiff branch's inertia to the mass that drives it.
- **Is "twists most" an angle or a stress?** It's the real shaft's angle, and the coupling counts as a shaft. Stress would need the shafts' sizes.
- **Should names that only look alike be refused?** They're compared exactly, once ordinary spaces are trimmed. So a catalog may have a weak `A`, and a strong `A` with a no-break space after it, and the report then seems to recommend both.

## Rules that must always hold
1. Each gear's resonances are listed in rising order, each once. None is skipped, however close it is to the next.
2. Every frequency agrees with a plain solver's, to one part in a billion.
3. I'm never told to fit a coupling that's rated below my engine's torque.
4. Every resonance that's found inside my working speed range is named in the report.
5. No coupling that's strong enough leaves a wider margin than the one that's picked.
6. The shaft that's said to twist most is the one that does.

## Other rules
- Both ends of the working range are inside it. Speeds are judged before they're rounded for printing.
- Both ends of the chain are free. Its turning as one body, at 0 Hz, isn't listed.
- Gear teeth are rigid, and the chain ends at the first gearbox that's in neutral.
- A ratio's minus sign is ignored, and so is a repeated order.
- The coupling has to come before any gears, because its rating is compared with the engine's own torque.
- Of couplings with equal margins, the first in the catalog wins.
- If every coupling is too weak, the table of resonances is for the strongest.
- Two modes that are closer than the tolerance each get a row, and may show the same frequency. Each row has a shape of its own, but rounding may swap or blend the two.
- Numbers must be from 1e-15 to 1e15, both as written and once they're referred to engine speed. A hub's inertia may be smaller.
- A catalog is refused if it has one of its five columns twice. Headings are matched whatever their case.
- No two parts, gears or catalog couplings may share a name. A setting that a statement doesn't take is refused.
