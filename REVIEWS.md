# Reviews

## 2027-01-09, at 09c2927

**No bug found.**

### What I tried
- 8,600 random drivelines against a separate model, with and without pulses, `--prefer` and `--show`. I compared the verdict, exit code, margins, loads, resonances in range, frequencies, shapes and torques. They had up to 70 gears and 20,000 couplings, of which I sampled the large catalogs.
- 37,000 mirrored, repeating or lopsided chains against a 90-digit solver, for frequencies and "twists most". I left out the shapes of modes that are closer than the tolerance. Another 11,000 runs had numbers out to 1e-15 and 1e15, and none panicked or hung.
- Each side of these edges: 10 points of load, a load of 100%, the engine's torque, and both ends of the working range.
- Odd text in both files and in names: quotes, byte order marks, line endings, blank rows, a file's content twice, and notes that look like rows, also in a streamed catalog.
- A catalog through a pipe or a link, and one that's replaced, rewritten or removed during a run. A full disk, and closed output.
- A million couplings with 24 orders, and a working range from a single speed to 1 to 2200 rpm. Each took under 2 s.

### For the owner to decide
None of these breaks a rule, but each could hurt a user. The worst is first.

1. **A recommended coupling can take a shaft 40% over its limit, between two checked speeds.** README.md says that a peak there can be higher, but the report gives no warning.

       engine e min_rpm=850 max_rpm=2350 torque=540 orders=4 pulses=900
       mass flywheel inertia=0.67
       coupling flex
       mass drum inertia=0.026
       shaft input stiffness=2100 loss_factor=0.005
       mass gears inertia=0.45
       shaft output stiffness=54000 loss_factor=0.005 vibratory_limit=500
       mass load inertia=0.14
       gear G

       name,stiffness,rated_torque,input_inertia,output_inertia,loss_factor,vibratory_limit
       A,11000,900,0,0,0.3,1000

   The program recommends A "with a load of 97.9%", and exits with 0. Yet at 1699 rpm the output shaft carries 702 N m, against its limit of 500. With `min_rpm=1650 max_rpm=1750`, which lies inside the first range, the program finds that itself, and refuses A at 140.4%.

   It's rare. Of 65,000 random four-mass chains, the worst peak was 2.2 times the checked one, with loss factors of 1 in the coupling and 0.005 in the shafts. With the example's 0.18 and the usual 0.02, it was 1.11 times. Should the true peak be searched for?
2. **A shaft with no limit can resonate under a light load.** Give examples/tractor-pulses.txt `max_rpm=3000`. The crankshaft then resonates at 2755 rpm and carries 2934 N m, up from 1673, and Flex-65 is still recommended "with a load of 32.5%". Only the last table shows that torque. Should the verdict say which shafts weren't judged?
3. **`--prefer` can trade a wide margin for none.** Give examples/tractor.txt `min_rpm=706`, and add `--prefer Flex-90`. That's recommended "with a margin of 0.0%", in place of Flex-65's 18.3%, though it resonates less than 1 rpm below the working range. The ticket asks for any positive margin. Should a preferred coupling need a least one?
4. **A file that's cut short can still get a verdict.** Without its last two gear lines, examples/tractor.txt gives Flex-65 a margin of 34.8% in place of 31.8%. A catalog that's cut inside its last number is read too. Neither format marks its end, so the program can't tell.
5. **A second `--prefer` silently replaces the first.** Someone who stocks two couplings and names both hears nothing of the first. Should that be refused?
