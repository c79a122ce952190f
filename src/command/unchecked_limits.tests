// What becomes of the shafts' vibratory limits when the engine has no pulses.
import server/scenarios { CommandResult, run_command, write_file }
import ../sample_files { couplings, idle_winch, tractor }
import ./setup { with_files, with_verdict }

const unchecked = "The shafts' vibratory limits weren't checked, because the engine has no pulses."

// No gear engages the winch, so its shaft is in no gear's chain.
const tractor_with_winch: Text = tractor
  .replace(
    "inertia=3600",
    """
      inertia=3600
      gearbox winch
      mass pinion inertia=1
      shaft winch-shaft stiffness=1e4
      mass reel inertia=1
      """,
  )
  .replace("range=", "winch=neutral range=")

test "a limit that wasn't checked doesn't look met" with scenarios {
  with_files(tractor, couplings, () => {
    expected = with_verdict("", [
      "Recommended: Flex-65, with a margin of 31.8%.",
      "Flex-40 was preferred, but isn't recommended.",
      unchecked,
    ])

    write_file("t.txt", tractor.replace("stiffness=6e5", "stiffness=6e5 vibratory_limit=100"))
    expect run_command("t.txt c.csv --prefer Flex-40") == expected
  })
}

test "without pulses, any shaft's limit adds just that line, whatever the verdict" with scenarios {
  shaft = each("crankshaft", "input-shaft", "tires", "winch-shaft")
  (torque, options) =
    each((540, ""), (540, "--prefer Flex-90"), (901, ""), (1201, "--prefer Flex-90"))
  driveline = tractor_with_winch.replace("torque=540", "torque={torque}")
  with_files(driveline, couplings, () => {
    usual = run_command("t.txt c.csv {options}")
    expect usual.stderr == "" and not usual.stdout.contains(unchecked)

    write_file("t.txt", driveline.replace(" {shaft} ", " {shaft} vibratory_limit=100 "))
    (opening, some(tables)) = usual.stdout.cut_text("\n\n") else panic("a report has tables")
    expect run_command("t.txt c.csv {options}")
      == CommandResult { ..usual, stdout: "{opening}\n{unchecked}\n\n{tables}" }
  })
}

test "without pulses, loss factors change nothing, and limits only add a line" with scenarios {
  catalog = """
    name,stiffness,rated_torque,input_inertia,output_inertia,loss_factor,vibratory_limit
    A,1500,450,0.05,0.02,n/a,
    B,4000,700,0.06,0.03,7,1
    """
  with_files(idle_winch, catalog, () => {
    run = run_command("t.txt c.csv")
    expect run.exit_code == 1 and run.stderr == ""
    expect run.stdout == """
      The engine works from 900 to 2300 rpm, with 400 N m.
      No coupling that's strong enough keeps every resonance out of that range.
      Least bad: B, with a margin of -37.0%.
      The shafts' vibratory limits weren't checked, because the engine has no pulses.

      Couplings, widest margin first:
      coupling  N m  rating  margin  set by
      B         700  ok      -37.0%  mode 2 in R, order 1.5 at 1449 rpm
      A         450  ok      -43.7%  mode 2 in R, order 1.5 at 1296 rpm

      Resonances inside the working range:
      B: mode 1 in N
      B: mode 2 in R, F1, F2
      A: mode 2 in R, F1, F2

      Resonances with B, and the rpm that excites each (* is a working speed):
      gear  mode      Hz  order 1.5  order 3  twists most
      N        1  25.364      *1015      507  flex (100%)
      R        1  10.243        410      205  flex (81%)
      R        2  36.237      *1449      725  flex (74%)
      F1       1  10.243        410      205  flex (81%)
      F1       2  36.237      *1449      725  flex (74%)
      F2       1   9.404        376      188  flex (90%)
      F2       2  52.755      *2110    *1055  flex (58%)

      """
  })
}

test "the line follows the news that all are too weak, even for a shaft that's never engaged"
    with scenarios {
  driveline = """
    engine e min_rpm=800 max_rpm=2400 torque=900 orders=2
    mass flywheel inertia=1
    coupling flex
    mass drum inertia=0.5
    gearbox winch
    mass pinion inertia=0.1
    shaft winch-shaft stiffness=1e4 vibratory_limit=50
    mass reel inertia=2
    gear Road winch=neutral
    """
  catalog = """
    name,stiffness,rated_torque,input_inertia,output_inertia
    Small,1000,400,0,0
    First,9000,899,0,0
    Second,2000,899,0,0
    """
  with_files(driveline, catalog, () => {
    run = run_command("t.txt c.csv")
    expect run.exit_code == 1 and run.stderr == ""
    expect run.stdout == """
      The engine works from 800 to 2400 rpm, with 900 N m.
      No coupling in the catalog is rated for that torque.
      The shafts' vibratory limits weren't checked, because the engine has no pulses.

      Couplings, widest margin first:
      coupling  N m  rating    margin  set by
      Small     400  too weak   67.3%  mode 1 in Road, order 2 at 262 rpm
      Second    899  too weak   53.8%  mode 1 in Road, order 2 at 370 rpm
      First     899  too weak    1.9%  mode 1 in Road, order 2 at 785 rpm

      Resonances inside the working range:
      none

      Resonances with First, and the rpm that excites each (* is a working speed):
      gear  mode      Hz  order 2  twists most
      Road     1  26.152      785  flex (100%)

      """
  })
}
