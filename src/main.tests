// These tests run the real main on a simulated machine.
import server/scenarios { CommandResult, run_command, start_command, write_file }
import ./command/setup { refusal, with_files, with_verdict }
import ./sample_files {
  couplings, damped_pair, idle_winch, pulsing, sharp_peak, tractor, two_masses, two_pulses,
}

test "the example gets the best coupling that's strong enough" with scenarios {
  with_files(tractor, couplings, () => {
    run = run_command("t.txt c.csv")
    expect run.exit_code == 0 and run.stderr == ""
    expect run.stdout.contains("Flex-40    400  too weak   34.2%")
    expect run.stdout.contains("Recommended: Flex-65, with a margin of 31.8%.")
    expect run.stdout.contains("Resonances with Flex-65,")
  })
}

test "--show changes the table, and not the recommendation" with scenarios {
  with_files(tractor, couplings, () => {
    run = run_command("t.txt c.csv --show Disc-120")
    expect run.exit_code == 0 and run.stdout.contains("Recommended: Flex-65,")
    expect run.stdout.contains("Resonances with Disc-120,") and run.stdout.contains("*1254")
  })
}

test "it exits with 1 if every strong enough coupling resonates" with scenarios {
  with_files(tractor.replace("torque=540", "torque=901"), couplings, () => {
    run = run_command("t.txt c.csv")
    expect run.exit_code == 1 and not run.stdout.contains("Recommended")
    expect run.stdout.contains("Least bad: Disc-120,")
      and run.stdout.contains("Resonances with Disc-120,")
  })
}

test "it exits with 1 if every coupling is too weak, and shows the strongest" with scenarios {
  with_files(tractor.replace("torque=540", "torque=1201"), couplings, () => {
    run = run_command("t.txt c.csv")
    expect run.exit_code == 1 and not run.stdout.contains("Recommended")
    expect not run.stdout.contains("Least bad") and run.stdout.contains("Resonances with Disc-120,")
  })
}

test "bad input exits with 2, and says where the mistake is" with scenarios {
  with_files(tractor, couplings, () => {
    write_file("empty", "")
    write_file("bad.txt", tractor.replace("ratio=24", ""))
    expect run_command("bad.txt c.csv") == refusal("bad.txt:19: mesh final-drive needs ratio=")
    expect run_command("t.txt empty") == refusal("empty: there are no couplings")
    expect run_command("t.txt gone") == refusal("gone: no such file or folder")
    expect run_command("t.txt c.csv --show X") == refusal("the catalog has no coupling named X")
    expect run_command("t.txt").exit_code == 2
  })
}

test "a reader that goes away, as head does, ends the program with 141" with scenarios {
  with_files(tractor, couplings, () => {
    process = start_command("t.txt c.csv")
    process.close_output()
    expect process.wait_for_exit(1m) == 141
  })
}

test "with pulses, --show also chooses the coupling for the table of torques" with scenarios {
  with_files(pulsing, couplings, () => {
    shown = run_command("t.txt c.csv --show Disc-120").stdout
    expect shown.contains("Vibratory torque with Disc-120:")
    expect shown.contains("coupling      2002    300  667.4%  H2 at 1170 rpm")
  })
}

test "each part peaks at a speed of its own" with scenarios {
  with_files(two_pulses, couplings, () => {
    expect run_command("t.txt c.csv --show Disc-120").stdout.ends_with("""
      Vibratory torque with Disc-120:
      part           N m  limit    load  worst in
      crankshaft    1300      -       -  H2 at 1148 rpm
      coupling      1999    300  666.5%  H2 at 1170 rpm
      input-shaft   1056      -       -  H2 at 1171 rpm
      countershaft   431      -       -  H2 at 1171 rpm
      pinion-shaft    77      -       -  H2 at 1166 rpm
      axles         5542   1500  369.4%  H2 at 1169 rpm
      tires          126      -       -  H2 at 1168 rpm

      """)
  })
}

test "a harmless resonance doesn't rule out the example's coupling" with scenarios {
  with_files(pulsing, couplings, () => {
    run = run_command("t.txt c.csv")
    expect run.exit_code == 0 and run.stderr == ""
    expect run.stdout == """
      The engine works from 850 to 2350 rpm, with 540 N m.
      Recommended: Flex-65, with a load of 32.5% and a margin of -34.1%.

      Couplings, widest margin first:
      coupling   N m  rating    margin  set by
      Flex-40    400  too weak  -32.9%  mode 4 in H2, order 8 at 1577 rpm
      Flex-65    650  ok        -34.1%  mode 4 in H2, order 8 at 1549 rpm
      Flex-90    900  ok        -35.1%  mode 4 in H2, order 8 at 1526 rpm
      Disc-120  1200  ok        -46.6%  mode 3 in L2, order 2 at 1254 rpm

      Loads, lightest first:
      coupling  rating      load  set by
      Flex-40   too weak   22.4%  coupling in N, 22 N m at 850 rpm
      Flex-65   ok         32.5%  coupling in N, 52 N m at 850 rpm
      Flex-90   ok         69.3%  coupling in N, 156 N m at 850 rpm
      Disc-120  ok        667.4%  coupling in H2, 2002 N m at 1170 rpm

      Resonances inside the working range:
      Flex-40: mode 4 in L2, H1, H2
      Flex-65: mode 4 in L2, H1, H2
      Flex-90: mode 4 in L2, H1, H2
      Disc-120: mode 1 in N
      Disc-120: mode 3 in L1, L2, H1, H2, R
      Disc-120: mode 4 in L2, H1, H2

      Resonances with Flex-65, and the rpm that excites each (* is a working speed):
      gear  mode       Hz  order 2  order 4  order 6  order 8  twists most
      N        1   18.152      545      272      182      136  coupling (100%)
      N        2  367.391    11022     5511     3674     2755  crankshaft (89%)
      N        3  374.115    11223     5612     3741     2806  input-shaft (84%)
      L1       1    1.123       34       17       11        8  tires (44%)
      L1       2   10.837      325      163      108       81  coupling (59%)
      L1       3   17.702      531      266      177      133  coupling (99%)
      L1       4  326.686     9801     4900     3267     2450  input-shaft (73%)
      L1       5  367.392    11022     5511     3674     2755  crankshaft (89%)
      L1       6  652.674    19580     9790     6527     4895  countershaft (54%)
      L1       7  863.142    25894    12947     8631     6474  pinion-shaft (55%)
      L2       1    1.240       37       19       12        9  coupling (55%)
      L2       2   10.613      318      159      106       80  coupling (79%)
      L2       3   16.120      484      242      161      121  coupling (97%)
      L2       4  247.104     7413     3707     2471    *1853  input-shaft (65%)
      L2       5  367.392    11022     5511     3674     2755  crankshaft (89%)
      L2       6  690.563    20717    10358     6906     5179  countershaft (50%)
      L2       7  876.398    26292    13146     8764     6573  pinion-shaft (49%)
      H1       1    1.425       43       21       14       11  coupling (66%)
      H1       2   10.335      310      155      103       78  coupling (82%)
      H1       3   18.481      554      277      185      139  coupling (97%)
      H1       4  263.125     7894     3947     2631    *1973  input-shaft (50%)
      H1       5  367.392    11022     5511     3674     2755  crankshaft (89%)
      H1       6  430.852    12926     6463     4309     3231  input-shaft (48%)
      H1       7  920.407    27612    13806     9204     6903  pinion-shaft (74%)
      H2       1    2.233       67       33       22       17  coupling (80%)
      H2       2    8.960      269      134       90       67  coupling (89%)
      H2       3   19.228      577      288      192      144  coupling (93%)
      H2       4  206.556     6197     3098    *2066    *1549  input-shaft (51%)
      H2       5  367.392    11022     5511     3674     2755  crankshaft (89%)
      H2       6  485.533    14566     7283     4855     3641  countershaft (49%)
      H2       7  922.951    27689    13844     9230     6922  pinion-shaft (72%)
      R        1    1.131       34       17       11        8  tires (42%)
      R        2   10.823      325      162      108       81  coupling (62%)
      R        3   17.574      527      264      176      132  coupling (99%)
      R        4  316.720     9502     4751     3167     2375  input-shaft (72%)
      R        5  367.392    11022     5511     3674     2755  crankshaft (89%)
      R        6  658.227    19747     9873     6582     4937  countershaft (53%)
      R        7  864.603    25938    12969     8646     6485  pinion-shaft (54%)

      Vibratory torque with Flex-65:
      part           N m  limit   load  worst in
      crankshaft    1673      -      -  H2 at 2350 rpm
      coupling        52    160  32.5%  N at 850 rpm
      input-shaft     20      -      -  H2 at 850 rpm
      countershaft     5      -      -  H2 at 902 rpm
      pinion-shaft     7      -      -  H2 at 850 rpm
      axles          239   1500  15.9%  H2 at 850 rpm
      tires           10      -      -  H2 at 850 rpm

      """
  })
}

test "with no positive margin, the first of the lightest loads wins" with scenarios {
  driveline = two_masses("torque=500 orders=2 pulses=100")
  catalog = """
    name,stiffness,rated_torque,input_inertia,output_inertia,loss_factor,vibratory_limit
    Hard,20000,500,0,0,0.05,1000
    Damped,20000,500,0,0,0.25,400
    Twin,20000,800,0,0,0.25,400
    Weak,20000,499,0,0,0.5,400
    """
  with_files(driveline, catalog, () => {
    run = run_command("t.txt c.csv")
    expect run.exit_code == 0 and run.stderr == ""
    expect run.stdout == """
      The engine works from 800 to 2400 rpm, with 500 N m.
      Recommended: Damped, with a load of 51.5% and a margin of -19.4%.

      Couplings, widest margin first:
      coupling  N m  rating    margin  set by
      Hard      500  ok        -19.4%  mode 1 in G, order 2 at 955 rpm
      Damped    500  ok        -19.4%  mode 1 in G, order 2 at 955 rpm
      Twin      800  ok        -19.4%  mode 1 in G, order 2 at 955 rpm
      Weak      499  too weak  -19.4%  mode 1 in G, order 2 at 955 rpm

      Loads, lightest first:
      coupling  rating      load  set by
      Weak      too weak   28.0%  flex in G, 112 N m at 955 rpm
      Damped    ok         51.5%  flex in G, 206 N m at 955 rpm
      Twin      ok         51.5%  flex in G, 206 N m at 955 rpm
      Hard      ok        100.1%  flex in G, 1001 N m at 955 rpm

      Resonances inside the working range:
      Hard: mode 1 in every gear
      Damped: mode 1 in every gear
      Twin: mode 1 in every gear
      Weak: mode 1 in every gear

      Resonances with Damped, and the rpm that excites each (* is a working speed):
      gear  mode      Hz  order 2  twists most
      G        1  31.831     *955  flex (100%)

      Vibratory torque with Damped:
      part  N m  limit   load  worst in
      flex  206    400  51.5%  G at 955 rpm

      """
  })
}

test "the widest margin wins among the couplings that pass" with scenarios {
  driveline = two_masses("torque=500 orders=2 pulses=300")
  catalog = """
    name,stiffness,rated_torque,input_inertia,output_inertia,loss_factor,vibratory_limit
    Thin,1000,600,0,0,0.1,10
    Mid,6000,600,0,0,0.1,400
    Soft,3000,600,0,0,0.1,50
    Oily,30000,600,0,0,0.9,2000
    """
  with_files(driveline, catalog, () => {
    run = run_command("t.txt c.csv")
    expect run.exit_code == 0 and run.stderr == ""
    expect run.stdout == """
      The engine works from 800 to 2400 rpm, with 500 N m.
      Recommended: Soft, with a load of 81.9% and a margin of 53.8%.

      Couplings, widest margin first:
      coupling  N m  rating  margin  set by
      Thin      600  ok       73.3%  mode 1 in G, order 2 at 214 rpm
      Soft      600  ok       53.8%  mode 1 in G, order 2 at 370 rpm
      Mid       600  ok       34.6%  mode 1 in G, order 2 at 523 rpm
      Oily      600  ok      -46.2%  mode 1 in G, order 2 at 1170 rpm

      Loads, lightest first:
      coupling  rating    load  set by
      Oily      ok       11.2%  flex in G, 224 N m at 1170 rpm
      Mid       ok       28.1%  flex in G, 112 N m at 800 rpm
      Soft      ok       81.9%  flex in G, 41 N m at 800 rpm
      Thin      ok      115.6%  flex in G, 12 N m at 800 rpm

      Resonances inside the working range:
      Oily: mode 1 in every gear

      Resonances with Soft, and the rpm that excites each (* is a working speed):
      gear  mode      Hz  order 2  twists most
      G        1  12.328      370  flex (100%)

      Vibratory torque with Soft:
      part  N m  limit   load  worst in
      flex   41     50  81.9%  G at 800 rpm

      """
  })
}

test "an overloaded shaft fails every coupling, and one beyond neutral has no row" with scenarios {
  driveline = idle_winch.replace("orders=3,1.5", "orders=3,1.5 pulses=250,600")
  catalog = """
    name,stiffness,rated_torque,input_inertia,output_inertia,loss_factor,vibratory_limit
    A,1500,450,0.05,0.02,0.15,150
    B,4000,700,0.06,0.03,0.2,600
    C,700,300,0.04,0.01,0.15,120
    """
  with_files(driveline, catalog, () => {
    run = run_command("t.txt c.csv --show B")
    expect run.exit_code == 1 and run.stderr == ""
    expect run.stdout == """
      The engine works from 900 to 2300 rpm, with 400 N m.
      No coupling that's strong enough stays within the vibratory limits.
      Least bad: A, with a load of 229.8% and a margin of -43.7%.

      Couplings, widest margin first:
      coupling  N m  rating    margin  set by
      B         700  ok        -37.0%  mode 2 in R, order 1.5 at 1449 rpm
      C         300  too weak  -40.4%  mode 2 in R, order 1.5 at 1264 rpm
      A         450  ok        -43.7%  mode 2 in R, order 1.5 at 1296 rpm

      Loads, lightest first:
      coupling  rating      load  set by
      C         too weak  141.7%  output in R, 355 N m at 1261 rpm
      A         ok        229.8%  output in R, 576 N m at 1292 rpm
      B         ok        239.8%  output in R, 601 N m at 1439 rpm

      Resonances inside the working range:
      B: mode 1 in N
      B: mode 2 in R, F1, F2
      C: mode 2 in R, F1, F2
      A: mode 2 in R, F1, F2

      Resonances with B, and the rpm that excites each (* is a working speed):
      gear  mode      Hz  order 1.5  order 3  twists most
      N        1  25.364      *1015      507  flex (100%)
      R        1  10.243        410      205  flex (81%)
      R        2  36.237      *1449      725  flex (74%)
      F1       1  10.243        410      205  flex (81%)
      F1       2  36.237      *1449      725  flex (74%)
      F2       1   9.404        376      188  flex (90%)
      F2       2  52.755      *2110    *1055  flex (58%)

      Vibratory torque with B:
      part    N m  limit    load  worst in
      flex    393    600   65.5%  N at 1014 rpm
      output  601  250.5  239.8%  R at 1439 rpm

      """
  })
}

test "if all are too weak, both last tables are for the strongest" with scenarios {
  driveline = two_masses("torque=900 orders=1,2 pulses=40,300")
  catalog = """
    name,stiffness,rated_torque,input_inertia,output_inertia,loss_factor,vibratory_limit
    Small,1000,400,0.1,0.05,0.2,100
    Large,2600,800,0.2,0.1,0.2,200
    """
  with_files(driveline, catalog, () => {
    run = run_command("t.txt c.csv")
    expect run.exit_code == 1 and run.stderr == ""
    expect run.stdout == """
      The engine works from 800 to 2400 rpm, with 900 N m.
      No coupling in the catalog is rated for that torque.

      Couplings, widest margin first:
      coupling  N m  rating    margin  set by
      Small     400  too weak   48.5%  mode 1 in G, order 1 at 412 rpm
      Large     800  too weak   19.7%  mode 1 in G, order 1 at 643 rpm

      Loads, lightest first:
      coupling  rating     load  set by
      Small     too weak  17.8%  flex in G, 18 N m at 800 rpm
      Large     too weak  30.8%  flex in G, 62 N m at 800 rpm

      Resonances inside the working range:
      none

      Resonances with Large, and the rpm that excites each (* is a working speed):
      gear  mode      Hz  order 1  order 2  twists most
      G        1  10.712      643      321  flex (100%)

      Vibratory torque with Large:
      part  N m  limit   load  worst in
      flex   62    200  30.8%  G at 800 rpm

      """
  })
}

test "without pulses, loss factors change nothing, and limits only add a line" with scenarios {
  catalog = """
    name,stiffness,rated_torque,input_inertia,output_inertia,loss_factor,vibratory_limit
    A,1500,450,0.05,0.02,n/a,
    B,4000,700,0.06,0.03,7,1
    """
  with_files(idle_winch, catalog, () => {
    run = run_command("t.txt c.csv")
    expect run.exit_code == 1 and run.stderr == ""
    expect run.stdout == """
      The engine works from 900 to 2300 rpm, with 400 N m.
      No coupling that's strong enough keeps every resonance out of that range.
      Least bad: B, with a margin of -37.0%.
      The shafts' vibratory limits weren't checked, because the engine has no pulses.

      Couplings, widest margin first:
      coupling  N m  rating  margin  set by
      B         700  ok      -37.0%  mode 2 in R, order 1.5 at 1449 rpm
      A         450  ok      -43.7%  mode 2 in R, order 1.5 at 1296 rpm

      Resonances inside the working range:
      B: mode 1 in N
      B: mode 2 in R, F1, F2
      A: mode 2 in R, F1, F2

      Resonances with B, and the rpm that excites each (* is a working speed):
      gear  mode      Hz  order 1.5  order 3  twists most
      N        1  25.364      *1015      507  flex (100%)
      R        1  10.243        410      205  flex (81%)
      R        2  36.237      *1449      725  flex (74%)
      F1       1  10.243        410      205  flex (81%)
      F1       2  36.237      *1449      725  flex (74%)
      F2       1   9.404        376      188  flex (90%)
      F2       2  52.755      *2110    *1055  flex (58%)

      """
  })
}

test "with pulses, a repeated order is bad input" with scenarios {
  driveline = two_masses("torque=500 orders=2,4,2 pulses=300,100,50")
  catalog = """
    name,stiffness,rated_torque,input_inertia,output_inertia,loss_factor,vibratory_limit
    A,1000,600,0,0,0.1,100
    """
  with_files(driveline, catalog, () => {
    expect run_command("t.txt c.csv") == refusal("t.txt:1: engine e has two pulses for order 2")
  })
}

test "with pulses, the catalog needs its limits" with scenarios {
  driveline = two_masses("torque=500 orders=2 pulses=300")
  catalog = """
    name,stiffness,rated_torque,input_inertia,output_inertia,loss_factor
    A,1000,600,0,0,0.1
    """
  with_files(driveline, catalog, () => {
    expect run_command("t.txt c.csv") == refusal("c.csv: there's no vibratory_limit column")
  })
}

test "a preferred coupling with a positive margin is recommended, and shown" with scenarios {
  with_files(tractor, couplings, () => {
    run = run_command("t.txt c.csv --prefer Flex-90")
    expect run.exit_code == 0 and run.stdout.contains("Resonances with Flex-90,")
    expect run == with_verdict("--show Flex-90", [
      "Recommended: Flex-90, with a margin of 16.9%.",
      "Without --prefer: Flex-65, with a margin of 31.8%.",
    ])
    expect run_command("t.txt c.csv --prefer Flex-90 --show Flex-90") == run
  })
}

test "one that resonates, or is too weak, only adds a line" with scenarios {
  name = each("Disc-120", "Flex-40")
  with_files(tractor, couplings, () => {
    expect run_command("t.txt c.csv --prefer {name}") == with_verdict("", [
      "Recommended: Flex-65, with a margin of 31.8%.",
      "{name} was preferred, but isn't recommended.",
    ])
  })
}

test "preferring the usual pick leaves the report as it is" with scenarios {
  with_files(each(tractor, pulsing), couplings, () => {
    expect run_command("t.txt c.csv --prefer Flex-65") == run_command("t.txt c.csv")
  })
}

test "if the usual pick won by its load, a preferred one may have ten points more" with scenarios {
  more = "Flex-70,1600,700,0.07,0.018,0.18,175\nFlex-75,1600,750,0.07,0.018,0.18,176\n"
  with_files(pulsing, couplings.replace("Flex-90", more + "Flex-90"), () => {
    expect run_command("t.txt c.csv --prefer Flex-75") == with_verdict("--show Flex-75", [
      "Recommended: Flex-75, with a load of 42.5% and a margin of -34.0%.",
      "Without --prefer: Flex-65, with a load of 32.5% and a margin of -34.1%.",
    ])
    expect run_command("t.txt c.csv --prefer Flex-70") == with_verdict("", [
      "Recommended: Flex-65, with a load of 32.5% and a margin of -34.1%.",
      "Flex-70 was preferred, but isn't recommended.",
    ])
  })
}

test "with pulses, a positive margin is still close enough, and --show still chooses the tables"
    with scenarios {
  with_files(two_pulses, couplings, () => {
    expect run_command("t.txt c.csv --prefer Flex-90 --show Disc-120")
      == with_verdict("--show Disc-120", [
        "Recommended: Flex-90, with a load of 68.7% and a margin of 16.9%.",
        "Without --prefer: Flex-65, with a load of 32.1% and a margin of 31.8%.",
      ])
  })
}

test "but not if the preferred coupling is overloaded, or overloads a shaft" with scenarios {
  (driveline, catalog) = each(
    (two_pulses, couplings.replace(",225", ",150")),
    (two_pulses.replace("limit=1500", "limit=300"), "{couplings}"),
  )
  with_files(driveline, catalog, () => {
    usual = run_command("t.txt c.csv").stdout
    expect usual.lines()[1].starts_with("Recommended: Flex-65,")
    expect run_command("t.txt c.csv --prefer Flex-90")
      == with_verdict("", [usual.lines()[1], "Flex-90 was preferred, but isn't recommended."])
  })
}

test "if nothing is recommended, nor is the preferred coupling, even the least bad" with scenarios {
  name = each("Flex-90", "Flex-65")
  with_files(tractor.replace("orders=2,4", "orders=2,4,6,8"), couplings, () => {
    run = run_command("t.txt c.csv --prefer {name}")
    expect run.exit_code == 1
    expect run == with_verdict("", [
      "No coupling that's strong enough keeps every resonance out of that range.",
      "Least bad: Flex-65, with a margin of -34.1%.",
      "{name} was preferred, but isn't recommended.",
    ])
  })
}

test "nor is it if all are too weak, even the strongest" with scenarios {
  name = each("Flex-90", "Disc-120")
  with_files(tractor.replace("torque=540", "torque=1201"), couplings, () => {
    expect run_command("t.txt c.csv --prefer {name}") == with_verdict("", [
      "No coupling in the catalog is rated for that torque.",
      "{name} was preferred, but isn't recommended.",
    ])
  })
}

test "a preferred name has to be in the catalog, exactly" with scenarios {
  (options, named) = each(
    ("--prefer flex-90", "flex-90"),
    ("--prefer Flex --show Flex-90", "Flex"),
    ("--prefer Flex-90 --show X", "X"),
    ("--prefer X --show X", "X"),
    ("--prefer Y --show X", "X or Y"),
  )
  with_files(tractor, couplings, () => {
    expect run_command("t.txt c.csv {options}")
      == refusal("the catalog has no coupling named {named}")
  })
}

test "--help describes --prefer" with scenarios {
  with_files(tractor, couplings, () => {
    expect run_command("--help").stdout.contains("--prefer NAME  recommend this coupling")
  })
}

test "a coupling that overloads a shaft at any working speed isn't recommended" with scenarios {
  with_files(sharp_peak, damped_pair.lines()[..2].join("\n"), () => {
    run = run_command("t.txt c.csv")
    expect run.exit_code == 1 and run.stderr == ""
    expect run.stdout == """
      The engine works from 850 to 2350 rpm, with 540 N m.
      No coupling that's strong enough stays within the vibratory limits.
      Least bad: A, with a load of 140.9% and a margin of -28.1%.

      Couplings, widest margin first:
      coupling  N m  rating  margin  set by
      A         900  ok      -28.1%  mode 2 in G, order 4 at 1691 rpm

      Loads, lightest first:
      coupling  rating    load  set by
      A         ok      140.9%  output in G, 704 N m at 1699 rpm

      Resonances inside the working range:
      A: mode 2 in every gear
      A: mode 3 in every gear

      Resonances with A, and the rpm that excites each (* is a working speed):
      gear  mode       Hz  order 4  twists most
      G        1   11.875      178  input (84%)
      G        2  112.714    *1691  flex (38%)
      G        3  115.157    *1727  input (45%)

      Vibratory torque with A:
      part    N m  limit    load  worst in
      flex     98   1000    9.8%  G at 1684 rpm
      input    25      -       -  G at 850 rpm
      output  704    500  140.9%  G at 1699 rpm

      """
  })
}

test "nor does it displace a sound one when it's preferred" with scenarios {
  with_files(sharp_peak, damped_pair, () => {
    run = run_command("t.txt c.csv --prefer A")
    expect run.exit_code == 0 and run.stderr == ""
    expect run.stdout == """
      The engine works from 850 to 2350 rpm, with 540 N m.
      Recommended: B, with a load of 94.4% and a margin of -27.7%.
      A was preferred, but isn't recommended.

      Couplings, widest margin first:
      coupling  N m  rating  margin  set by
      B         900  ok      -27.7%  mode 3 in G, order 4 at 1700 rpm
      A         900  ok      -28.1%  mode 2 in G, order 4 at 1691 rpm

      Loads, lightest first:
      coupling  rating    load  set by
      B         ok       94.4%  flex in G, 70 N m at 1079 rpm
      A         ok      140.9%  output in G, 704 N m at 1699 rpm

      Resonances inside the working range:
      B: mode 2 in every gear
      B: mode 3 in every gear
      A: mode 2 in every gear
      A: mode 3 in every gear

      Resonances with B, and the rpm that excites each (* is a working speed):
      gear  mode       Hz  order 4  twists most
      G        1    9.979      150  input (59%)
      G        2   71.169    *1068  flex (50%)
      G        3  113.338    *1700  output (73%)

      Vibratory torque with B:
      part    N m  limit   load  worst in
      flex     70     74  94.4%  G at 1079 rpm
      input    49      -      -  G at 1048 rpm
      output  102    500  20.4%  G at 1700 rpm

      """
  })
}

const ditto = `a quoted cell runs on past this line, so its " may be a ditto mark`

test "two ditto marks don't give a weak coupling the next row's figures" with scenarios {
  catalog = """
    name,maker,stiffness,rated_torque,input_inertia,output_inertia
    Flex-90,Acme,2300,900,0.09,0.024
    Flex-40,",700,400,0.05,0.012
    Flex-65,",1300,650,0.07,0.018

    """
  with_files(tractor, catalog, () => {
    expect run_command("t.txt c.csv") == refusal("c.csv:3: {ditto}")
  })
}

test "nor do they hide the best coupling" with scenarios {
  catalog = """
    name,stiffness,rated_torque,input_inertia,output_inertia,note
    Flex-90,2300,900,0.09,0.024,in stock
    Disc-120,9000,1200,0.04,0.01,in stock
    Flex-40,700,400,0.05,0.012,"
    Flex-65,1300,650,0.07,0.018,"

    """
  with_files(tractor, catalog, () => {
    expect run_command("t.txt c.csv") == refusal("c.csv:4: {ditto}")
  })
}

test "other quoted cells are read, and so are CRLF endings" with scenarios {
  catalog = [
    "name,maker,stiffness,rated_torque,input_inertia,output_inertia",
    `Flex-90,"Acme,`,
    `Leeds",2300,900,0.09,0.024`,
    `Flex-40,"""",700,400,0.05,0.012`,
    `Flex-65,", Inc.",1300,650,0.07,0.018`,
  ].join("\r\n") + "\r\n"
  with_files(tractor.replace("\n", "\r\n"), catalog, () => {
    write_file("usual.txt", tractor)
    write_file("usual.csv", couplings.cut_text("Disc-120").0)
    run = run_command("t.txt c.csv")
    expect run.exit_code == 0 and run == run_command("usual.txt usual.csv")
  })
}

test "a lone carriage return doesn't hide a gear in a comment" with scenarios {
  driveline = """
    engine e min_rpm=800 max_rpm=2400 torque=500 orders=2
    mass flywheel inertia=1
    coupling flex
    mass drum inertia=0.05
    gearbox main
    mass load inertia=1
    gear High main=1
    # parked\rgear N main=neutral

    """
  catalog = "name,stiffness,rated_torque,input_inertia,output_inertia\nA,3000,600,0,0\n"
  with_files(driveline, catalog, () => {
    expect run_command("t.txt c.csv")
      == refusal("t.txt:8: a carriage return has no line feed after it")
  })
}

const unchecked = "The shafts' vibratory limits weren't checked, because the engine has no pulses."

test "a limit that wasn't checked doesn't look met" with scenarios {
  with_files(tractor, couplings, () => {
    expected = with_verdict("", [
      "Recommended: Flex-65, with a margin of 31.8%.",
      "Flex-40 was preferred, but isn't recommended.",
      unchecked,
    ])

    write_file("t.txt", tractor.replace("stiffness=6e5", "stiffness=6e5 vibratory_limit=100"))
    expect run_command("t.txt c.csv --prefer Flex-40") == expected
  })
}

// No gear engages the winch, so its shaft is in no gear's chain.
const with_winch: Text = tractor
  .replace(
    "inertia=3600",
    """
      inertia=3600
      gearbox winch
      mass pinion inertia=1
      shaft winch-shaft stiffness=1e4
      mass reel inertia=1
      """,
  )
  .replace("range=", "winch=neutral range=")

test "without pulses, any shaft's limit adds just that line, whatever the verdict" with scenarios {
  shaft = each("crankshaft", "input-shaft", "tires", "winch-shaft")
  (torque, options) =
    each((540, ""), (540, "--prefer Flex-90"), (901, ""), (1201, "--prefer Flex-90"))
  driveline = with_winch.replace("torque=540", "torque={torque}")
  with_files(driveline, couplings, () => {
    usual = run_command("t.txt c.csv {options}")
    expect usual.stderr == "" and not usual.stdout.contains(unchecked)

    write_file("t.txt", driveline.replace(" {shaft} ", " {shaft} vibratory_limit=100 "))
    (opening, some(tables)) = usual.stdout.cut_text("\n\n") else panic("a report has tables")
    expect run_command("t.txt c.csv {options}")
      == CommandResult { ..usual, stdout: "{opening}\n{unchecked}\n\n{tables}" }
  })
}

test "a second --prefer or --show is bad input, even with the same name" with scenarios {
  (option, second) = (each("--prefer", "--show"), each("Disc-120", "Flex-90"))
  with_files(tractor, couplings, () => {
    run = run_command("t.txt c.csv {option} Flex-90 {option}{each(" ", "=")}{second}")
    expect run.exit_code == 2 and run.stdout == ""
    expect run.stderr.contains("{option} was given twice")
  })
}
