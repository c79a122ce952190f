# Reviews

## 2027-01-09, at 09c2927

**No bug found.**

### What I tried
- 8,600 random drivelines against a separate model, with and without pulses, `--prefer` and `--show`. I compared the verdict, exit code, margins, loads, resonances in range, frequencies, shapes and torques. They had up to 70 gears and 20,000 couplings, of which I sampled the large catalogs.
- 37,000 mirrored, repeating or lopsided chains against a 90-digit solver, for frequencies and "twists most". I left out the shapes of modes that are closer than the tolerance. Another 11,000 runs had numbers out to 1e-15 and 1e15, and none panicked or hung.
- Each side of these edges: 10 points of load, a load of 100%, the engine's torque, and both ends of the working range.
- Odd text in both files and in names: quotes, byte order marks, line endings, blank rows, a file's content twice, and notes that look like rows, also in a streamed catalog.
- A catalog through a pipe or a link, and one that's replaced, rewritten or removed during a run. A full disk, and closed output.
- A million couplings with 24 orders, and a working range from a single speed to 1 to 2200 rpm. Each took under 2 s.

### For the owner to decide
None of these breaks a rule, but each could hurt a user. The worst is first.

1. **A recommended coupling can take a shaft 40% over its limit, between two checked speeds.** README.md says that a peak there can be higher, but the report gives no warning.

       engine e min_rpm=850 max_rpm=2350 torque=540 orders=4 pulses=900
       mass flywheel inertia=0.67
       coupling flex
       mass drum inertia=0.026
       shaft input stiffness=2100 loss_factor=0.005
       mass gears inertia=0.45
       shaft output stiffness=54000 loss_factor=0.005 vibratory_limit=500
       mass load inertia=0.14
       gear G

       name,stiffness,rated_torque,input_inertia,output_inertia,loss_factor,vibratory_limit
       A,11000,900,0,0,0.3,1000

   The program recommends A "with a load of 97.9%", and exits with 0. Yet at 1699 rpm the output shaft carries 702 N m, against its limit of 500. With `min_rpm=1650 max_rpm=1750`, which lies inside the first range, the program finds that itself, and refuses A at 140.4%.

   It's rare. Of 65,000 random four-mass chains, the worst peak was 2.2 times the checked one, with loss factors of 1 in the coupling and 0.005 in the shafts. With the example's 0.18 and the usual 0.02, it was 1.11 times. Should the true peak be searched for?
2. **A shaft with no limit can resonate under a light load.** Give examples/tractor-pulses.txt `max_rpm=3000`. The crankshaft then resonates at 2755 rpm and carries 2934 N m, up from 1673, and Flex-65 is still recommended "with a load of 32.5%". Only the last table shows that torque. Should the verdict say which shafts weren't judged?
3. **`--prefer` can trade a wide margin for none.** Give examples/tractor.txt `min_rpm=706`, and add `--prefer Flex-90`. That's recommended "with a margin of 0.0%", in place of Flex-65's 18.3%, though it resonates less than 1 rpm below the working range. The ticket asks for any positive margin. Should a preferred coupling need a least one?
4. **A file that's cut short can still get a verdict.** Without its last two gear lines, examples/tractor.txt gives Flex-65 a margin of 34.8% in place of 31.8%. A catalog that's cut inside its last number is read too. Neither format marks its end, so the program can't tell.
5. **A second `--prefer` silently replaces the first.** Someone who stocks two couplings and names both hears nothing of the first. Should that be refused?

## 2027-01-09, a second look, at 9d95476

**No bug found.** I looked where the review above didn't, and its five questions are still open.

### What I tried
- The survey's shortcuts, for every coupling and not a sample. Each of 8,000 drivelines had 60 couplings, up to 300 gears and 13 orders, and many ties. I planted modes on and beside the range's ends and the ladder's rungs. Each coupling's margin, load and resonances were the same as when it was run alone, and matched the stars in its own table. Padding the catalog, which changes the ladder and the pieces, changed nothing.
- 3,000 drivelines with pulses and `--prefer`, each written in five other ways: scaled, in another order, with meshes as gearboxes, with negative ratios, and with masses split across meshes. The reports were the same to the byte. The 16 given cases pass too.
- Twin parts whose modes are closer than the tolerance. Each row named a twin of its own.
- A reader that stalls for two minutes, on a pipe, a socket or a terminal, blocking or not, with reports of 5 and 104 MB. I also stopped and resumed the smaller runs. Nothing was lost.
- One, two and three cores, and no AVX-512 (under valgrind). The reports were the same.
- 20,000 gears, 1,000 orders, 5,000 shafts, and a million couplings with notes of two lines. None took over 6 s or about 300 MB.
- Swapped files, the report as input, a folder, Latin-1, semicolons, and empty or missing option values. Each is refused, with exit code 2.

### For the owner to decide
None of these breaks a rule. The worst is first.

1. **A resonance below `min_rpm` gets no load, however heavy it is.** For examples/tractor-pulses.txt, Flex-65 is recommended "with a load of 32.5%", and the axles carry 239 N m. With `min_rpm=500`, they carry 7206 N m in H2 at 574 rpm, which is 480.4% of their limit. An engine that's lugged toward a stall passes through that speed. Should the report warn of heavy loads below the range?
2. **Without pulses, a limit is ignored, and the report doesn't say so.** In examples/tractor.txt, give the axles `vibratory_limit=100`. The report is unchanged, and recommends Flex-65. Add `pulses=900,400`, and every coupling is refused, Flex-65 at 238.8%. NOTES.md names this, but someone who forgot the pulses may think that the limit was met. Should the report say that it wasn't checked?
3. **Three slips in writing the files change the answer with no warning.** Should any be refused?
   - A lone carriage return doesn't end a comment, though many editors show it as a new line. In examples/tractor.txt, put `# top` and a CR before `gear H2`. That gear is dropped, and the margin is 34.8% in place of 31.8%.
   - Two ditto marks are one quoted cell, as CSV has it. Add a last column to examples/couplings.csv, with just `"` in its first two rows. Flex-65 is gone, and Flex-90 is recommended.
   - A decimal comma makes two orders. In examples/tractor.txt, `orders=1.5` recommends Flex-65, while `orders=1,5` recommends nothing.
