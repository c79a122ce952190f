// What --prefer does to the verdict and the report.
import server/scenarios { run_command }
import ../sample_files {
  couplings, damped_pair, pulsing, sharp_peak, tractor, two_masses, two_pulses,
}
import ./setup { with_files, with_verdict }

test "a preferred coupling with a positive margin is recommended, and shown" with scenarios {
  with_files(tractor, couplings, () => {
    run = run_command("t.txt c.csv --prefer Flex-90")
    expect run.exit_code == 0 and run.stdout.contains("Resonances with Flex-90,")
    expect run == with_verdict("--show Flex-90", [
      "Recommended: Flex-90, with a margin of 16.9%.",
      "Without --prefer: Flex-65, with a margin of 31.8%.",
    ])
    expect run_command("t.txt c.csv --prefer Flex-90 --show Flex-90") == run
  })
}

test "with pulses, a positive margin is still close enough, and --show still chooses the tables"
    with scenarios {
  with_files(two_pulses, couplings, () => {
    expect run_command("t.txt c.csv --prefer Flex-90 --show Disc-120")
      == with_verdict("--show Disc-120", [
        "Recommended: Flex-90, with a load of 68.7% and a margin of 16.9%.",
        "Without --prefer: Flex-65, with a load of 32.1% and a margin of 31.8%.",
      ])
  })
}

test "if the pick won by its load, a preferred one may have ten points more" with scenarios {
  more = "Flex-70,1600,700,0.07,0.018,0.18,175\nFlex-75,1600,750,0.07,0.018,0.18,176\n"
  with_files(pulsing, couplings.replace("Flex-90", more + "Flex-90"), () => {
    expect run_command("t.txt c.csv --prefer Flex-75") == with_verdict("--show Flex-75", [
      "Recommended: Flex-75, with a load of 42.5% and a margin of -34.0%.",
      "Without --prefer: Flex-65, with a load of 32.5% and a margin of -34.1%.",
    ])
    expect run_command("t.txt c.csv --prefer Flex-70") == with_verdict("", [
      "Recommended: Flex-65, with a load of 32.5% and a margin of -34.1%.",
      "Flex-70 was preferred, but isn't recommended.",
    ])
  })
}

test "preferring the pick leaves the report as it is" with scenarios {
  with_files(each(tractor, pulsing), couplings, () => {
    expect run_command("t.txt c.csv --prefer Flex-65") == run_command("t.txt c.csv")
  })
}

test "a preferred coupling that resonates, or is too weak, only adds a line" with scenarios {
  name = each("Disc-120", "Flex-40")
  with_files(tractor, couplings, () => {
    expect run_command("t.txt c.csv --prefer {name}") == with_verdict("", [
      "Recommended: Flex-65, with a margin of 31.8%.",
      "{name} was preferred, but isn't recommended.",
    ])
  })
}

test "a positive margin isn't enough for a coupling that overloads itself or a shaft"
    with scenarios {
  (driveline, catalog) = each(
    (two_pulses, couplings.replace(",225", ",150")),
    (two_pulses.replace("limit=1500", "limit=300"), "{couplings}"),
  )
  with_files(driveline, catalog, () => {
    usual = run_command("t.txt c.csv").stdout
    expect usual.lines()[1].starts_with("Recommended: Flex-65,")
    expect run_command("t.txt c.csv --prefer Flex-90")
      == with_verdict("", [usual.lines()[1], "Flex-90 was preferred, but isn't recommended."])
  })
}

test "ten points more isn't allowed if that's over 100%" with scenarios {
  driveline = two_masses("torque=500 orders=2 pulses=100")
  catalog = """
    name,stiffness,rated_torque,input_inertia,output_inertia,loss_factor,vibratory_limit
    Usual,20000,600,0,0,0.25,215
    Stock,20000,600,0,0,0.25,203
    """
  with_files(driveline, catalog, () => {
    run = run_command("t.txt c.csv --prefer Stock")
    expect run.exit_code == 0 and run.stderr == ""
    expect run.stdout == """
      The engine works from 800 to 2400 rpm, with 500 N m.
      Recommended: Usual, with a load of 95.9% and a margin of -19.4%.
      Stock was preferred, but isn't recommended.

      Couplings, widest margin first:
      coupling  N m  rating  margin  set by
      Usual     600  ok      -19.4%  mode 1 in G, order 2 at 955 rpm
      Stock     600  ok      -19.4%  mode 1 in G, order 2 at 955 rpm

      Loads, lightest first:
      coupling  rating    load  set by
      Usual     ok       95.9%  flex in G, 206 N m at 955 rpm
      Stock     ok      101.6%  flex in G, 206 N m at 955 rpm

      Resonances inside the working range:
      Usual: mode 1 in every gear
      Stock: mode 1 in every gear

      Resonances with Usual, and the rpm that excites each (* is a working speed):
      gear  mode      Hz  order 2  twists most
      G        1  31.831     *955  flex (100%)

      Vibratory torque with Usual:
      part  N m  limit   load  worst in
      flex  206    215  95.9%  G at 955 rpm

      """
  })
}

test "a coupling that overloads a shaft between the checked speeds displaces nothing"
    with scenarios {
  with_files(sharp_peak, damped_pair, () => {
    run = run_command("t.txt c.csv --prefer A")
    expect run.exit_code == 0 and run.stderr == ""
    expect run.stdout == """
      The engine works from 850 to 2350 rpm, with 540 N m.
      Recommended: B, with a load of 94.4% and a margin of -27.7%.
      A was preferred, but isn't recommended.

      Couplings, widest margin first:
      coupling  N m  rating  margin  set by
      B         900  ok      -27.7%  mode 3 in G, order 4 at 1700 rpm
      A         900  ok      -28.1%  mode 2 in G, order 4 at 1691 rpm

      Loads, lightest first:
      coupling  rating    load  set by
      B         ok       94.4%  flex in G, 70 N m at 1079 rpm
      A         ok      140.9%  output in G, 704 N m at 1699 rpm

      Resonances inside the working range:
      B: mode 2 in every gear
      B: mode 3 in every gear
      A: mode 2 in every gear
      A: mode 3 in every gear

      Resonances with B, and the rpm that excites each (* is a working speed):
      gear  mode       Hz  order 4  twists most
      G        1    9.979      150  input (59%)
      G        2   71.169    *1068  flex (50%)
      G        3  113.338    *1700  output (73%)

      Vibratory torque with B:
      part    N m  limit   load  worst in
      flex     70     74  94.4%  G at 1079 rpm
      input    49      -      -  G at 1048 rpm
      output  102    500  20.4%  G at 1700 rpm

      """
  })
}

test "if nothing is recommended, nor is the preferred coupling, even the least bad" with scenarios {
  name = each("Flex-90", "Flex-65")
  with_files(tractor.replace("orders=2,4", "orders=2,4,6,8"), couplings, () => {
    run = run_command("t.txt c.csv --prefer {name}")
    expect run.exit_code == 1
    expect run == with_verdict("", [
      "No coupling that's strong enough keeps every resonance out of that range.",
      "Least bad: Flex-65, with a margin of -34.1%.",
      "{name} was preferred, but isn't recommended.",
    ])
  })
}

test "if all are too weak, even the strongest isn't recommended when it's preferred"
    with scenarios {
  name = each("Flex-90", "Disc-120")
  with_files(tractor.replace("torque=540", "torque=1201"), couplings, () => {
    expect run_command("t.txt c.csv --prefer {name}") == with_verdict("", [
      "No coupling in the catalog is rated for that torque.",
      "{name} was preferred, but isn't recommended.",
    ])
  })
}
