// These tests run the real main on a simulated machine.
import server/scenarios { CommandResult, run_command, start_command, write_file }
import ./command/setup { refusal, with_files, with_verdict }
import ./sample_files {
  couplings, damped_pair, idle_winch, pulsing, sharp_peak, tractor, two_masses, two_pulses,
}

test "the example gets the best coupling that's strong enough" with scenarios {
  with_files(tractor, couplings, () => {
    run = run_command("t.txt c.csv")
    expect run.exit_code == 0 and run.stderr == ""
    expect run.stdout.contains("Flex-40    400  too weak   34.2%")
    expect run.stdout.contains("Recommended: Flex-65, with a margin of 31.8%.")
    expect run.stdout.contains("Resonances with Flex-65,")
  })
}

test "--show changes the table, and not the recommendation" with scenarios {
  with_files(tractor, couplings, () => {
    run = run_command("t.txt c.csv --show Disc-120")
    expect run.exit_code == 0 and run.stdout.contains("Recommended: Flex-65,")
    expect run.stdout.contains("Resonances with Disc-120,") and run.stdout.contains("*1254")
  })
}

test "it exits with 1 if every strong enough coupling resonates" with scenarios {
  with_files(tractor.replace("torque=540", "torque=901"), couplings, () => {
    run = run_command("t.txt c.csv")
    expect run.exit_code == 1 and not run.stdout.contains("Recommended")
    expect run.stdout.contains("Least bad: Disc-120,")
      and run.stdout.contains("Resonances with Disc-120,")
  })
}

test "it exits with 1 if every coupling is too weak, and shows the strongest" with scenarios {
  with_files(tractor.replace("torque=540", "torque=1201"), couplings, () => {
    run = run_command("t.txt c.csv")
    expect run.exit_code == 1 and not run.stdout.contains("Recommended")
    expect not run.stdout.contains("Least bad") and run.stdout.contains("Resonances with Disc-120,")
  })
}

test "bad input exits with 2, and says where the mistake is" with scenarios {
  with_files(tractor, couplings, () => {
    write_file("empty", "")
    write_file("bad.txt", tractor.replace("ratio=24", ""))
    expect run_command("bad.txt c.csv") == refusal("bad.txt:19: mesh final-drive needs ratio=")
    expect run_command("t.txt empty") == refusal("empty: there are no couplings")
    expect run_command("t.txt gone") == refusal("gone: no such file or folder")
    expect run_command("t.txt c.csv --show X") == refusal("the catalog has no coupling named X")
    expect run_command("t.txt").exit_code == 2
  })
}

test "a reader that goes away, as head does, ends the program with 141" with scenarios {
  with_files(tractor, couplings, () => {
    process = start_command("t.txt c.csv")
    process.close_output()
    expect process.wait_for_exit(1m) == 141
  })
}

test "without pulses, loss factors change nothing, and limits only add a line" with scenarios {
  catalog = """
    name,stiffness,rated_torque,input_inertia,output_inertia,loss_factor,vibratory_limit
    A,1500,450,0.05,0.02,n/a,
    B,4000,700,0.06,0.03,7,1
    """
  with_files(idle_winch, catalog, () => {
    run = run_command("t.txt c.csv")
    expect run.exit_code == 1 and run.stderr == ""
    expect run.stdout == """
      The engine works from 900 to 2300 rpm, with 400 N m.
      No coupling that's strong enough keeps every resonance out of that range.
      Least bad: B, with a margin of -37.0%.
      The shafts' vibratory limits weren't checked, because the engine has no pulses.

      Couplings, widest margin first:
      coupling  N m  rating  margin  set by
      B         700  ok      -37.0%  mode 2 in R, order 1.5 at 1449 rpm
      A         450  ok      -43.7%  mode 2 in R, order 1.5 at 1296 rpm

      Resonances inside the working range:
      B: mode 1 in N
      B: mode 2 in R, F1, F2
      A: mode 2 in R, F1, F2

      Resonances with B, and the rpm that excites each (* is a working speed):
      gear  mode      Hz  order 1.5  order 3  twists most
      N        1  25.364      *1015      507  flex (100%)
      R        1  10.243        410      205  flex (81%)
      R        2  36.237      *1449      725  flex (74%)
      F1       1  10.243        410      205  flex (81%)
      F1       2  36.237      *1449      725  flex (74%)
      F2       1   9.404        376      188  flex (90%)
      F2       2  52.755      *2110    *1055  flex (58%)

      """
  })
}

test "with pulses, a repeated order is bad input" with scenarios {
  driveline = two_masses("torque=500 orders=2,4,2 pulses=300,100,50")
  catalog = """
    name,stiffness,rated_torque,input_inertia,output_inertia,loss_factor,vibratory_limit
    A,1000,600,0,0,0.1,100
    """
  with_files(driveline, catalog, () => {
    expect run_command("t.txt c.csv") == refusal("t.txt:1: engine e has two pulses for order 2")
  })
}

test "with pulses, the catalog needs its limits" with scenarios {
  driveline = two_masses("torque=500 orders=2 pulses=300")
  catalog = """
    name,stiffness,rated_torque,input_inertia,output_inertia,loss_factor
    A,1000,600,0,0,0.1
    """
  with_files(driveline, catalog, () => {
    expect run_command("t.txt c.csv") == refusal("c.csv: there's no vibratory_limit column")
  })
}

test "a preferred name has to be in the catalog, exactly" with scenarios {
  (options, named) = each(
    ("--prefer flex-90", "flex-90"),
    ("--prefer Flex --show Flex-90", "Flex"),
    ("--prefer Flex-90 --show X", "X"),
    ("--prefer X --show X", "X"),
    ("--prefer Y --show X", "X or Y"),
  )
  with_files(tractor, couplings, () => {
    expect run_command("t.txt c.csv {options}")
      == refusal("the catalog has no coupling named {named}")
  })
}

test "--help describes --prefer" with scenarios {
  with_files(tractor, couplings, () => {
    expect run_command("--help").stdout.contains("--prefer NAME  recommend this coupling")
  })
}

const ditto = `a quoted cell runs on past this line, so its " may be a ditto mark`

test "two ditto marks don't give a weak coupling the next row's figures" with scenarios {
  catalog = """
    name,maker,stiffness,rated_torque,input_inertia,output_inertia
    Flex-90,Acme,2300,900,0.09,0.024
    Flex-40,",700,400,0.05,0.012
    Flex-65,",1300,650,0.07,0.018

    """
  with_files(tractor, catalog, () => {
    expect run_command("t.txt c.csv") == refusal("c.csv:3: {ditto}")
  })
}

test "nor do they hide the best coupling" with scenarios {
  catalog = """
    name,stiffness,rated_torque,input_inertia,output_inertia,note
    Flex-90,2300,900,0.09,0.024,in stock
    Disc-120,9000,1200,0.04,0.01,in stock
    Flex-40,700,400,0.05,0.012,"
    Flex-65,1300,650,0.07,0.018,"

    """
  with_files(tractor, catalog, () => {
    expect run_command("t.txt c.csv") == refusal("c.csv:4: {ditto}")
  })
}

test "other quoted cells are read, and so are CRLF endings" with scenarios {
  catalog = [
    "name,maker,stiffness,rated_torque,input_inertia,output_inertia",
    `Flex-90,"Acme,`,
    `Leeds",2300,900,0.09,0.024`,
    `Flex-40,"""",700,400,0.05,0.012`,
    `Flex-65,", Inc.",1300,650,0.07,0.018`,
  ].join("\r\n") + "\r\n"
  with_files(tractor.replace("\n", "\r\n"), catalog, () => {
    write_file("usual.txt", tractor)
    write_file("usual.csv", couplings.cut_text("Disc-120").0)
    run = run_command("t.txt c.csv")
    expect run.exit_code == 0 and run == run_command("usual.txt usual.csv")
  })
}

test "a lone carriage return doesn't hide a gear in a comment" with scenarios {
  driveline = """
    engine e min_rpm=800 max_rpm=2400 torque=500 orders=2
    mass flywheel inertia=1
    coupling flex
    mass drum inertia=0.05
    gearbox main
    mass load inertia=1
    gear High main=1
    # parked\rgear N main=neutral

    """
  catalog = "name,stiffness,rated_torque,input_inertia,output_inertia\nA,3000,600,0,0\n"
  with_files(driveline, catalog, () => {
    expect run_command("t.txt c.csv")
      == refusal("t.txt:8: a carriage return has no line feed after it")
  })
}

const unchecked = "The shafts' vibratory limits weren't checked, because the engine has no pulses."

test "a limit that wasn't checked doesn't look met" with scenarios {
  with_files(tractor, couplings, () => {
    expected = with_verdict("", [
      "Recommended: Flex-65, with a margin of 31.8%.",
      "Flex-40 was preferred, but isn't recommended.",
      unchecked,
    ])

    write_file("t.txt", tractor.replace("stiffness=6e5", "stiffness=6e5 vibratory_limit=100"))
    expect run_command("t.txt c.csv --prefer Flex-40") == expected
  })
}

// No gear engages the winch, so its shaft is in no gear's chain.
const with_winch: Text = tractor
  .replace(
    "inertia=3600",
    """
      inertia=3600
      gearbox winch
      mass pinion inertia=1
      shaft winch-shaft stiffness=1e4
      mass reel inertia=1
      """,
  )
  .replace("range=", "winch=neutral range=")

test "without pulses, any shaft's limit adds just that line, whatever the verdict" with scenarios {
  shaft = each("crankshaft", "input-shaft", "tires", "winch-shaft")
  (torque, options) =
    each((540, ""), (540, "--prefer Flex-90"), (901, ""), (1201, "--prefer Flex-90"))
  driveline = with_winch.replace("torque=540", "torque={torque}")
  with_files(driveline, couplings, () => {
    usual = run_command("t.txt c.csv {options}")
    expect usual.stderr == "" and not usual.stdout.contains(unchecked)

    write_file("t.txt", driveline.replace(" {shaft} ", " {shaft} vibratory_limit=100 "))
    (opening, some(tables)) = usual.stdout.cut_text("\n\n") else panic("a report has tables")
    expect run_command("t.txt c.csv {options}")
      == CommandResult { ..usual, stdout: "{opening}\n{unchecked}\n\n{tables}" }
  })
}

test "a second --prefer or --show is bad input, even with the same name" with scenarios {
  (option, second) = (each("--prefer", "--show"), each("Disc-120", "Flex-90"))
  with_files(tractor, couplings, () => {
    run = run_command("t.txt c.csv {option} Flex-90 {option}{each(" ", "=")}{second}")
    expect run.exit_code == 2 and run.stdout == ""
    expect run.stderr.contains("{option} was given twice")
  })
}
