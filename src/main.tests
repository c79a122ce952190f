// The command's exit codes and options. Its other tests are in command/, by subject.
import server/scenarios { run_command, start_command }
import ./command/setup { refusal, with_files }
import ./sample_files { couplings, tractor }

test "the example gets the best coupling that's strong enough" with scenarios {
  with_files(tractor, couplings, () => {
    run = run_command("t.txt c.csv")
    expect run.exit_code == 0 and run.stderr == ""
    expect run.stdout.contains("Flex-40    400  too weak   34.2%")
    expect run.stdout.contains("Recommended: Flex-65, with a margin of 31.8%.")
    expect run.stdout.contains("Resonances with Flex-65,")
  })
}

test "it exits with 1 if every strong enough coupling resonates" with scenarios {
  with_files(tractor.replace("torque=540", "torque=901"), couplings, () => {
    run = run_command("t.txt c.csv")
    expect run.exit_code == 1 and not run.stdout.contains("Recommended")
    expect run.stdout.contains("Least bad: Disc-120,")
      and run.stdout.contains("Resonances with Disc-120,")
  })
}

test "it exits with 1 if every coupling is too weak, and shows the strongest" with scenarios {
  with_files(tractor.replace("torque=540", "torque=1201"), couplings, () => {
    run = run_command("t.txt c.csv")
    expect run.exit_code == 1 and not run.stdout.contains("Recommended")
    expect not run.stdout.contains("Least bad") and run.stdout.contains("Resonances with Disc-120,")
  })
}

test "a reader that goes away, as head does, ends the program with 141" with scenarios {
  with_files(tractor, couplings, () => {
    process = start_command("t.txt c.csv")
    process.close_output()
    expect process.wait_for_exit(1m) == 141
  })
}

test "--show changes the table, and not the recommendation" with scenarios {
  with_files(tractor, couplings, () => {
    run = run_command("t.txt c.csv --show Disc-120")
    expect run.exit_code == 0 and run.stdout.contains("Recommended: Flex-65,")
    expect run.stdout.contains("Resonances with Disc-120,") and run.stdout.contains("*1254")
  })
}

test "a preferred name has to be in the catalog, exactly" with scenarios {
  (options, named) = each(
    ("--prefer flex-90", "flex-90"),
    ("--prefer Flex --show Flex-90", "Flex"),
    ("--prefer Flex-90 --show X", "X"),
    ("--prefer X --show X", "X"),
    ("--prefer Y --show X", "X or Y"),
  )
  with_files(tractor, couplings, () => {
    expect run_command("t.txt c.csv {options}")
      == refusal("the catalog has no coupling named {named}")
  })
}

test "a second --prefer or --show is bad input, even with the same name" with scenarios {
  (option, second) = (each("--prefer", "--show"), each("Disc-120", "Flex-90"))
  with_files(tractor, couplings, () => {
    run = run_command("t.txt c.csv {option} Flex-90 {option}{each(" ", "=")}{second}")
    expect run.exit_code == 2 and run.stdout == ""
    expect run.stderr.contains("{option} was given twice")
  })
}

test "--help describes --prefer" with scenarios {
  with_files(tractor, couplings, () => {
    expect run_command("--help").stdout.contains("--prefer NAME  recommend this coupling")
  })
}
