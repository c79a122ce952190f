// These tests run the real main on a simulated machine.
import server/scenarios { CommandResult, run_command, start_command, write_file }

const tractor: Str = embed "../examples/tractor.txt"
const pulsing: Str = embed "../examples/tractor-pulses.txt"
const couplings: Str = embed "../examples/couplings.csv"

fn with_examples(scene: fn()) {
  scenarios.run(main, autostart: false, files: [("t.txt", tractor), ("c.csv", couplings)], scene)
}

test "the example gets the best coupling that's strong enough" with scenarios {
  with_examples(() => {
    run = run_command("t.txt c.csv")
    expect run.exit_code == 0 and run.stderr == ""
    expect run.stdout.contains("Flex-40    400  too weak   34.2%")
    expect run.stdout.contains("Recommended: Flex-65, with a margin of 31.8%.")
    expect run.stdout.contains("Resonances with Flex-65,")
  })
}

test "--show changes the table, and not the recommendation" with scenarios {
  with_examples(() => {
    run = run_command("t.txt c.csv --show Disc-120")
    expect run.exit_code == 0 and run.stdout.contains("Recommended: Flex-65,")
    expect run.stdout.contains("Resonances with Disc-120,") and run.stdout.contains("*1254")
  })
}

test "it exits with 1 if every strong enough coupling resonates" with scenarios {
  with_examples(() => {
    write_file("t.txt", tractor.replace("torque=540", "torque=901"))
    run = run_command("t.txt c.csv")
    expect run.exit_code == 1 and not run.stdout.contains("Recommended")
    expect run.stdout.contains("Least bad: Disc-120,")
      and run.stdout.contains("Resonances with Disc-120,")
  })
}

test "it exits with 1 if every coupling is too weak, and shows the strongest" with scenarios {
  with_examples(() => {
    write_file("t.txt", tractor.replace("torque=540", "torque=1201"))
    run = run_command("t.txt c.csv")
    expect run.exit_code == 1 and not run.stdout.contains("Recommended")
    expect not run.stdout.contains("Least bad") and run.stdout.contains("Resonances with Disc-120,")
  })
}

fn refusal(message: Str) -> CommandResult {
  CommandResult { exit_code: 2, stderr: "driveline: {message}\n" }
}

test "bad input exits with 2, and says where the mistake is" with scenarios {
  with_examples(() => {
    write_file("empty", "")
    write_file("bad.txt", tractor.replace("ratio=24", ""))
    expect run_command("bad.txt c.csv") == refusal("bad.txt:19: mesh final-drive needs ratio=")
    expect run_command("t.txt empty") == refusal("empty: there are no couplings")
    expect run_command("t.txt gone") == refusal("gone: no such file or folder")
    expect run_command("t.txt c.csv --show X") == refusal("the catalog has no coupling named X")
    expect run_command("t.txt").exit_code == 2
  })
}

test "a reader that goes away, as head does, ends the program with 141" with scenarios {
  with_examples(() => {
    process = start_command("t.txt c.csv")
    process.close_output()
    expect process.wait_for_exit(1m) == 141
  })
}

test "with pulses, the report ends with each part's torque, for the coupling that's shown"
    with scenarios {
  with_examples(() => {
    write_file("t.txt", pulsing)
    expect run_command("t.txt c.csv").stdout.ends_with("""
      pinion-shaft (54%)

      Vibratory torque with Flex-65:
      part           N m  limit   load  worst in
      crankshaft    1673      -      -  H2 at 2350 rpm
      coupling        52    160  32.5%  N at 850 rpm
      input-shaft     20      -      -  H2 at 850 rpm
      countershaft     5      -      -  H2 at 895 rpm
      pinion-shaft     7      -      -  H2 at 850 rpm
      axles          239   1500  15.9%  H2 at 850 rpm
      tires           10      -      -  H2 at 850 rpm

      """)

    shown = run_command("t.txt c.csv --show Disc-120").stdout
    expect shown.contains("Vibratory torque with Disc-120:")
    expect shown.contains("coupling      2002    300  667.4%  H2 at 1170 rpm")
  })
}

test "with pulses, every coupling's load follows the table of couplings" with scenarios {
  with_examples(() => {
    write_file("t.txt", pulsing)
    expect run_command("t.txt c.csv").stdout.contains("""
      order 2 at 1254 rpm

      Loads, lightest first:
      coupling  rating      load  set by
      Flex-40   too weak   22.4%  coupling in N, 22 N m at 850 rpm
      Flex-65   ok         32.5%  coupling in N, 52 N m at 850 rpm
      Flex-90   ok         69.3%  coupling in N, 156 N m at 850 rpm
      Disc-120  ok        667.4%  coupling in H2, 2002 N m at 1170 rpm

      Resonances inside the working range:
      """)
  })
}
