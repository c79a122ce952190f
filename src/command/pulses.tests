// The verdict and the tables when the engine has pulses.
import server/scenarios { run_command }
import ../sample_files {
  couplings, damped_pair, idle_winch, pulsing, sharp_peak, two_masses, two_pulses,
}
import ./setup { with_files }

test "a harmless resonance doesn't rule out the example's coupling" with scenarios {
  with_files(pulsing, couplings, () => {
    run = run_command("t.txt c.csv")
    expect run.exit_code == 0 and run.stderr == ""
    expect run.stdout == """
      The engine works from 850 to 2350 rpm, with 540 N m.
      Recommended: Flex-65, with a load of 32.5% and a margin of -34.1%.

      Couplings, widest margin first:
      coupling   N m  rating    margin  set by
      Flex-40    400  too weak  -32.9%  mode 4 in H2, order 8 at 1577 rpm
      Flex-65    650  ok        -34.1%  mode 4 in H2, order 8 at 1549 rpm
      Flex-90    900  ok        -35.1%  mode 4 in H2, order 8 at 1526 rpm
      Disc-120  1200  ok        -46.6%  mode 3 in L2, order 2 at 1254 rpm

      Loads, lightest first:
      coupling  rating      load  set by
      Flex-40   too weak   22.4%  coupling in N, 22 N m at 850 rpm
      Flex-65   ok         32.5%  coupling in N, 52 N m at 850 rpm
      Flex-90   ok         69.3%  coupling in N, 156 N m at 850 rpm
      Disc-120  ok        667.4%  coupling in H2, 2002 N m at 1170 rpm

      Resonances inside the working range:
      Flex-40: mode 4 in L2, H1, H2
      Flex-65: mode 4 in L2, H1, H2
      Flex-90: mode 4 in L2, H1, H2
      Disc-120: mode 1 in N
      Disc-120: mode 3 in L1, L2, H1, H2, R
      Disc-120: mode 4 in L2, H1, H2

      Resonances with Flex-65, and the rpm that excites each (* is a working speed):
      gear  mode       Hz  order 2  order 4  order 6  order 8  twists most
      N        1   18.152      545      272      182      136  coupling (100%)
      N        2  367.391    11022     5511     3674     2755  crankshaft (89%)
      N        3  374.115    11223     5612     3741     2806  input-shaft (84%)
      L1       1    1.123       34       17       11        8  tires (44%)
      L1       2   10.837      325      163      108       81  coupling (59%)
      L1       3   17.702      531      266      177      133  coupling (99%)
      L1       4  326.686     9801     4900     3267     2450  input-shaft (73%)
      L1       5  367.392    11022     5511     3674     2755  crankshaft (89%)
      L1       6  652.674    19580     9790     6527     4895  countershaft (54%)
      L1       7  863.142    25894    12947     8631     6474  pinion-shaft (55%)
      L2       1    1.240       37       19       12        9  coupling (55%)
      L2       2   10.613      318      159      106       80  coupling (79%)
      L2       3   16.120      484      242      161      121  coupling (97%)
      L2       4  247.104     7413     3707     2471    *1853  input-shaft (65%)
      L2       5  367.392    11022     5511     3674     2755  crankshaft (89%)
      L2       6  690.563    20717    10358     6906     5179  countershaft (50%)
      L2       7  876.398    26292    13146     8764     6573  pinion-shaft (49%)
      H1       1    1.425       43       21       14       11  coupling (66%)
      H1       2   10.335      310      155      103       78  coupling (82%)
      H1       3   18.481      554      277      185      139  coupling (97%)
      H1       4  263.125     7894     3947     2631    *1973  input-shaft (50%)
      H1       5  367.392    11022     5511     3674     2755  crankshaft (89%)
      H1       6  430.852    12926     6463     4309     3231  input-shaft (48%)
      H1       7  920.407    27612    13806     9204     6903  pinion-shaft (74%)
      H2       1    2.233       67       33       22       17  coupling (80%)
      H2       2    8.960      269      134       90       67  coupling (89%)
      H2       3   19.228      577      288      192      144  coupling (93%)
      H2       4  206.556     6197     3098    *2066    *1549  input-shaft (51%)
      H2       5  367.392    11022     5511     3674     2755  crankshaft (89%)
      H2       6  485.533    14566     7283     4855     3641  countershaft (49%)
      H2       7  922.951    27689    13844     9230     6922  pinion-shaft (72%)
      R        1    1.131       34       17       11        8  tires (42%)
      R        2   10.823      325      162      108       81  coupling (62%)
      R        3   17.574      527      264      176      132  coupling (99%)
      R        4  316.720     9502     4751     3167     2375  input-shaft (72%)
      R        5  367.392    11022     5511     3674     2755  crankshaft (89%)
      R        6  658.227    19747     9873     6582     4937  countershaft (53%)
      R        7  864.603    25938    12969     8646     6485  pinion-shaft (54%)

      Vibratory torque with Flex-65:
      part           N m  limit   load  worst in
      crankshaft    1673      -      -  H2 at 2350 rpm
      coupling        52    160  32.5%  N at 850 rpm
      input-shaft     20      -      -  H2 at 850 rpm
      countershaft     5      -      -  H2 at 902 rpm
      pinion-shaft     7      -      -  H2 at 850 rpm
      axles          239   1500  15.9%  H2 at 850 rpm
      tires           10      -      -  H2 at 850 rpm

      """
  })
}

test "the widest margin wins among the couplings that pass" with scenarios {
  driveline = two_masses("torque=500 orders=2 pulses=300")
  catalog = """
    name,stiffness,rated_torque,input_inertia,output_inertia,loss_factor,vibratory_limit
    Thin,1000,600,0,0,0.1,10
    Mid,6000,600,0,0,0.1,400
    Soft,3000,600,0,0,0.1,50
    Oily,30000,600,0,0,0.9,2000
    """
  with_files(driveline, catalog, () => {
    run = run_command("t.txt c.csv")
    expect run.exit_code == 0 and run.stderr == ""
    expect run.stdout == """
      The engine works from 800 to 2400 rpm, with 500 N m.
      Recommended: Soft, with a load of 81.9% and a margin of 53.8%.

      Couplings, widest margin first:
      coupling  N m  rating  margin  set by
      Thin      600  ok       73.3%  mode 1 in G, order 2 at 214 rpm
      Soft      600  ok       53.8%  mode 1 in G, order 2 at 370 rpm
      Mid       600  ok       34.6%  mode 1 in G, order 2 at 523 rpm
      Oily      600  ok      -46.2%  mode 1 in G, order 2 at 1170 rpm

      Loads, lightest first:
      coupling  rating    load  set by
      Oily      ok       11.2%  flex in G, 224 N m at 1170 rpm
      Mid       ok       28.1%  flex in G, 112 N m at 800 rpm
      Soft      ok       81.9%  flex in G, 41 N m at 800 rpm
      Thin      ok      115.6%  flex in G, 12 N m at 800 rpm

      Resonances inside the working range:
      Oily: mode 1 in every gear

      Resonances with Soft, and the rpm that excites each (* is a working speed):
      gear  mode      Hz  order 2  twists most
      G        1  12.328      370  flex (100%)

      Vibratory torque with Soft:
      part  N m  limit   load  worst in
      flex   41     50  81.9%  G at 800 rpm

      """
  })
}

test "with no positive margin, the first of the lightest loads wins" with scenarios {
  driveline = two_masses("torque=500 orders=2 pulses=100")
  catalog = """
    name,stiffness,rated_torque,input_inertia,output_inertia,loss_factor,vibratory_limit
    Hard,20000,500,0,0,0.05,1000
    Damped,20000,500,0,0,0.25,400
    Twin,20000,800,0,0,0.25,400
    Weak,20000,499,0,0,0.5,400
    """
  with_files(driveline, catalog, () => {
    run = run_command("t.txt c.csv")
    expect run.exit_code == 0 and run.stderr == ""
    expect run.stdout == """
      The engine works from 800 to 2400 rpm, with 500 N m.
      Recommended: Damped, with a load of 51.5% and a margin of -19.4%.

      Couplings, widest margin first:
      coupling  N m  rating    margin  set by
      Hard      500  ok        -19.4%  mode 1 in G, order 2 at 955 rpm
      Damped    500  ok        -19.4%  mode 1 in G, order 2 at 955 rpm
      Twin      800  ok        -19.4%  mode 1 in G, order 2 at 955 rpm
      Weak      499  too weak  -19.4%  mode 1 in G, order 2 at 955 rpm

      Loads, lightest first:
      coupling  rating      load  set by
      Weak      too weak   28.0%  flex in G, 112 N m at 955 rpm
      Damped    ok         51.5%  flex in G, 206 N m at 955 rpm
      Twin      ok         51.5%  flex in G, 206 N m at 955 rpm
      Hard      ok        100.1%  flex in G, 1001 N m at 955 rpm

      Resonances inside the working range:
      Hard: mode 1 in every gear
      Damped: mode 1 in every gear
      Twin: mode 1 in every gear
      Weak: mode 1 in every gear

      Resonances with Damped, and the rpm that excites each (* is a working speed):
      gear  mode      Hz  order 2  twists most
      G        1  31.831     *955  flex (100%)

      Vibratory torque with Damped:
      part  N m  limit   load  worst in
      flex  206    400  51.5%  G at 955 rpm

      """
  })
}

test "a resonance just outside the range is loaded at the range's end" with scenarios {
  driveline = two_masses("torque=500 orders=2 pulses=100", max_rpm: 957)
  catalog = """
    name,stiffness,rated_torque,input_inertia,output_inertia,loss_factor,vibratory_limit
    Inside,20000,600,0,0,0.004,12000
    Outside,20200,600,0,0,0.004,12000
    """
  with_files(driveline, catalog, () => {
    run = run_command("t.txt c.csv")
    expect run.exit_code == 0 and run.stderr == ""
    expect run.stdout == """
      The engine works from 800 to 957 rpm, with 500 N m.
      Recommended: Outside, with a load of 60.5% and a margin of 0.3%.

      Couplings, widest margin first:
      coupling  N m  rating  margin  set by
      Outside   600  ok        0.3%  mode 1 in G, order 2 at 960 rpm
      Inside    600  ok       -0.2%  mode 1 in G, order 2 at 955 rpm

      Loads, lightest first:
      coupling  rating    load  set by
      Outside   ok       60.5%  flex in G, 7263 N m at 957 rpm
      Inside    ok      104.2%  flex in G, 12500 N m at 955 rpm

      Resonances inside the working range:
      Inside: mode 1 in every gear

      Resonances with Outside, and the rpm that excites each (* is a working speed):
      gear  mode      Hz  order 2  twists most
      G        1  31.990      960  flex (100%)

      Vibratory torque with Outside:
      part   N m  limit   load  worst in
      flex  7263  12000  60.5%  G at 957 rpm

      """
  })
}

test "the working range may be a single speed" with scenarios {
  driveline = two_masses("torque=500 orders=4,2 pulses=200,600", min_rpm: 1500, max_rpm: 1500)
  catalog = """
    name,stiffness,rated_torque,input_inertia,output_inertia,loss_factor,vibratory_limit
    Soft,3000,500,0.05,0.02,0.15,60
    Stiff,90000,900,0.05,0.02,0.05,2000
    """
  with_files(driveline, catalog, () => {
    run = run_command("t.txt c.csv")
    expect run.exit_code == 0 and run.stderr == ""
    expect run.stdout == """
      The engine works from 1500 to 1500 rpm, with 500 N m.
      Recommended: Soft, with a load of 33.6% and a margin of 75.8%.

      Couplings, widest margin first:
      coupling  N m  rating  margin  set by
      Soft      500  ok       75.8%  mode 1 in G, order 2 at 364 rpm
      Stiff     900  ok       32.8%  mode 1 in G, order 2 at 1991 rpm

      Loads, lightest first:
      coupling  rating   load  set by
      Soft      ok      33.6%  flex in G, 20 N m at 1500 rpm
      Stiff     ok      37.9%  flex in G, 757 N m at 1500 rpm

      Resonances inside the working range:
      none

      Resonances with Soft, and the rpm that excites each (* is a working speed):
      gear  mode      Hz  order 2  order 4  twists most
      G        1  12.119      364      182  flex (100%)

      Vibratory torque with Soft:
      part  N m  limit   load  worst in
      flex   20     60  33.6%  G at 1500 rpm

      """
  })
}

test "an overloaded shaft fails every coupling, and one beyond neutral has no row" with scenarios {
  driveline = idle_winch.replace("orders=3,1.5", "orders=3,1.5 pulses=250,600")
  catalog = """
    name,stiffness,rated_torque,input_inertia,output_inertia,loss_factor,vibratory_limit
    A,1500,450,0.05,0.02,0.15,150
    B,4000,700,0.06,0.03,0.2,600
    C,700,300,0.04,0.01,0.15,120
    """
  with_files(driveline, catalog, () => {
    run = run_command("t.txt c.csv --show B")
    expect run.exit_code == 1 and run.stderr == ""
    expect run.stdout == """
      The engine works from 900 to 2300 rpm, with 400 N m.
      No coupling that's strong enough stays within the vibratory limits.
      Least bad: A, with a load of 229.8% and a margin of -43.7%.

      Couplings, widest margin first:
      coupling  N m  rating    margin  set by
      B         700  ok        -37.0%  mode 2 in R, order 1.5 at 1449 rpm
      C         300  too weak  -40.4%  mode 2 in R, order 1.5 at 1264 rpm
      A         450  ok        -43.7%  mode 2 in R, order 1.5 at 1296 rpm

      Loads, lightest first:
      coupling  rating      load  set by
      C         too weak  141.7%  output in R, 355 N m at 1261 rpm
      A         ok        229.8%  output in R, 576 N m at 1292 rpm
      B         ok        239.8%  output in R, 601 N m at 1439 rpm

      Resonances inside the working range:
      B: mode 1 in N
      B: mode 2 in R, F1, F2
      C: mode 2 in R, F1, F2
      A: mode 2 in R, F1, F2

      Resonances with B, and the rpm that excites each (* is a working speed):
      gear  mode      Hz  order 1.5  order 3  twists most
      N        1  25.364      *1015      507  flex (100%)
      R        1  10.243        410      205  flex (81%)
      R        2  36.237      *1449      725  flex (74%)
      F1       1  10.243        410      205  flex (81%)
      F1       2  36.237      *1449      725  flex (74%)
      F2       1   9.404        376      188  flex (90%)
      F2       2  52.755      *2110    *1055  flex (58%)

      Vibratory torque with B:
      part    N m  limit    load  worst in
      flex    393    600   65.5%  N at 1014 rpm
      output  601  250.5  239.8%  R at 1439 rpm

      """
  })
}

test "a coupling that overloads a shaft at any working speed isn't recommended" with scenarios {
  with_files(sharp_peak, damped_pair.lines()[..2].join("\n"), () => {
    run = run_command("t.txt c.csv")
    expect run.exit_code == 1 and run.stderr == ""
    expect run.stdout == """
      The engine works from 850 to 2350 rpm, with 540 N m.
      No coupling that's strong enough stays within the vibratory limits.
      Least bad: A, with a load of 140.9% and a margin of -28.1%.

      Couplings, widest margin first:
      coupling  N m  rating  margin  set by
      A         900  ok      -28.1%  mode 2 in G, order 4 at 1691 rpm

      Loads, lightest first:
      coupling  rating    load  set by
      A         ok      140.9%  output in G, 704 N m at 1699 rpm

      Resonances inside the working range:
      A: mode 2 in every gear
      A: mode 3 in every gear

      Resonances with A, and the rpm that excites each (* is a working speed):
      gear  mode       Hz  order 4  twists most
      G        1   11.875      178  input (84%)
      G        2  112.714    *1691  flex (38%)
      G        3  115.157    *1727  input (45%)

      Vibratory torque with A:
      part    N m  limit    load  worst in
      flex     98   1000    9.8%  G at 1684 rpm
      input    25      -       -  G at 850 rpm
      output  704    500  140.9%  G at 1699 rpm

      """
  })
}

test "if all are too weak, both last tables are for the strongest" with scenarios {
  driveline = two_masses("torque=900 orders=1,2 pulses=40,300")
  catalog = """
    name,stiffness,rated_torque,input_inertia,output_inertia,loss_factor,vibratory_limit
    Small,1000,400,0.1,0.05,0.2,100
    Large,2600,800,0.2,0.1,0.2,200
    """
  with_files(driveline, catalog, () => {
    run = run_command("t.txt c.csv")
    expect run.exit_code == 1 and run.stderr == ""
    expect run.stdout == """
      The engine works from 800 to 2400 rpm, with 900 N m.
      No coupling in the catalog is rated for that torque.

      Couplings, widest margin first:
      coupling  N m  rating    margin  set by
      Small     400  too weak   48.5%  mode 1 in G, order 1 at 412 rpm
      Large     800  too weak   19.7%  mode 1 in G, order 1 at 643 rpm

      Loads, lightest first:
      coupling  rating     load  set by
      Small     too weak  17.8%  flex in G, 18 N m at 800 rpm
      Large     too weak  30.8%  flex in G, 62 N m at 800 rpm

      Resonances inside the working range:
      none

      Resonances with Large, and the rpm that excites each (* is a working speed):
      gear  mode      Hz  order 1  order 2  twists most
      G        1  10.712      643      321  flex (100%)

      Vibratory torque with Large:
      part  N m  limit   load  worst in
      flex   62    200  30.8%  G at 800 rpm

      """
  })
}

test "with pulses, --show also chooses the coupling for the table of torques" with scenarios {
  with_files(pulsing, couplings, () => {
    shown = run_command("t.txt c.csv --show Disc-120").stdout
    expect shown.contains("Vibratory torque with Disc-120:")
    expect shown.contains("coupling      2002    300  667.4%  H2 at 1170 rpm")
  })
}

test "each part peaks at a speed of its own" with scenarios {
  with_files(two_pulses, couplings, () => {
    expect run_command("t.txt c.csv --show Disc-120").stdout.ends_with("""
      Vibratory torque with Disc-120:
      part           N m  limit    load  worst in
      crankshaft    1300      -       -  H2 at 1148 rpm
      coupling      1999    300  666.5%  H2 at 1170 rpm
      input-shaft   1056      -       -  H2 at 1171 rpm
      countershaft   431      -       -  H2 at 1171 rpm
      pinion-shaft    77      -       -  H2 at 1166 rpm
      axles         5542   1500  369.4%  H2 at 1169 rpm
      tires          126      -       -  H2 at 1168 rpm

      """)
  })
}
