// What the command accepts in its two files, and how it refuses the rest.
import server/scenarios { run_command, write_file }
import ../sample_files { couplings, tractor, two_masses }
import ./setup { refusal, with_files }

const ditto = `a quoted cell runs on past this line, so its " may be a ditto mark`

test "bad input exits with 2, and says where the mistake is" with scenarios {
  with_files(tractor, couplings, () => {
    write_file("empty", "")
    write_file("bad.txt", tractor.replace("ratio=24", ""))
    expect run_command("bad.txt c.csv") == refusal("bad.txt:19: mesh final-drive needs ratio=")
    expect run_command("t.txt empty") == refusal("empty: there are no couplings")
    expect run_command("t.txt gone") == refusal("gone: no such file or folder")
    expect run_command("t.txt c.csv --show X") == refusal("the catalog has no coupling named X")
    expect run_command("t.txt").exit_code == 2
  })
}

test "orders may repeat, and a catalog's columns may come in any order and case" with scenarios {
  driveline = two_masses("torque=500 orders=4,2,4")
  catalog = """
    Rated_Torque,unit,NAME,Stiffness,unit,output_inertia,input_inertia
    499.5,Nm,Weak,1000,Nm/rad,0,0

    500,Nm, Exact ,3000,Nm/rad,0.02,0.05
    800,Nm,Twin,3e3,Nm/rad,0.02,0.05
    """
  with_files(driveline, catalog, () => {
    run = run_command("t.txt c.csv")
    expect run.exit_code == 0 and run.stderr == ""
    expect run.stdout == """
      The engine works from 800 to 2400 rpm, with 500 N m.
      Recommended: Exact, with a margin of 54.6%.

      Couplings, widest margin first:
      coupling    N m  rating    margin  set by
      Weak      499.5  too weak   73.3%  mode 1 in G, order 2 at 214 rpm
      Exact       500  ok         54.6%  mode 1 in G, order 2 at 364 rpm
      Twin        800  ok         54.6%  mode 1 in G, order 2 at 364 rpm

      Resonances inside the working range:
      none

      Resonances with Exact, and the rpm that excites each (* is a working speed):
      gear  mode      Hz  order 2  order 4  twists most
      G        1  12.119      364      182  flex (100%)

      """
  })
}

test "with pulses, a repeated order is bad input" with scenarios {
  driveline = two_masses("torque=500 orders=2,4,2 pulses=300,100,50")
  catalog = """
    name,stiffness,rated_torque,input_inertia,output_inertia,loss_factor,vibratory_limit
    A,1000,600,0,0,0.1,100
    """
  with_files(driveline, catalog, () => {
    expect run_command("t.txt c.csv") == refusal("t.txt:1: engine e has two pulses for order 2")
  })
}

test "a lone carriage return doesn't hide a gear in a comment" with scenarios {
  driveline = """
    engine e min_rpm=800 max_rpm=2400 torque=500 orders=2
    mass flywheel inertia=1
    coupling flex
    mass drum inertia=0.05
    gearbox main
    mass load inertia=1
    gear High main=1
    # parked\rgear N main=neutral

    """
  catalog = "name,stiffness,rated_torque,input_inertia,output_inertia\nA,3000,600,0,0\n"
  with_files(driveline, catalog, () => {
    expect run_command("t.txt c.csv")
      == refusal("t.txt:8: a carriage return has no line feed after it")
  })
}

// README.md gives this as a limit.
test "only a line feed ends a comment" with scenarios {
  other_break = each("\u{c}", "\u{85}", "\u{2028}")
  with_files(tractor, couplings, () => {
    write_file("hidden.txt", tractor + "# parked{other_break}gear X main=9 range=9\n")
    run = run_command("hidden.txt c.csv")
    expect run.exit_code == 0 and run == run_command("t.txt c.csv")
  })
}

test "with pulses, the catalog needs its limits" with scenarios {
  driveline = two_masses("torque=500 orders=2 pulses=300")
  catalog = """
    name,stiffness,rated_torque,input_inertia,output_inertia,loss_factor
    A,1000,600,0,0,0.1
    """
  with_files(driveline, catalog, () => {
    expect run_command("t.txt c.csv") == refusal("c.csv: there's no vibratory_limit column")
  })
}

test "two ditto marks don't give a weak coupling the next row's figures" with scenarios {
  catalog = """
    name,maker,stiffness,rated_torque,input_inertia,output_inertia
    Flex-90,Acme,2300,900,0.09,0.024
    Flex-40,",700,400,0.05,0.012
    Flex-65,",1300,650,0.07,0.018

    """
  with_files(tractor, catalog, () => {
    expect run_command("t.txt c.csv") == refusal("c.csv:3: {ditto}")
  })
}

test "two ditto marks don't hide the best coupling" with scenarios {
  catalog = """
    name,stiffness,rated_torque,input_inertia,output_inertia,note
    Flex-90,2300,900,0.09,0.024,in stock
    Disc-120,9000,1200,0.04,0.01,in stock
    Flex-40,700,400,0.05,0.012,"
    Flex-65,1300,650,0.07,0.018,"

    """
  with_files(tractor, catalog, () => {
    expect run_command("t.txt c.csv") == refusal("c.csv:4: {ditto}")
  })
}

test "a mistake in an earlier row is reported ahead of a ditto mark" with scenarios {
  driveline = two_masses("torque=500 orders=2")
  catalog = """
    name,stiffness,rated_torque,input_inertia,output_inertia,maker
    A,0,600,0,0,Acme
    B,3000,600,0,0,"
    C,2000,600,0,0,"
    """
  with_files(driveline, catalog, () => {
    expect run_command("t.txt c.csv")
      == refusal(`c.csv:2: stiffness must be a number from 1e-15 to 1e15, not "0"`)
  })
}

// README.md gives this as a limit.
test "a ditto mark with a tab after it is missed, and joins its row to a later one" with scenarios {
  catalog = """
    name,maker,stiffness,rated_torque,input_inertia,output_inertia
    Flex-40,"\t,700,400,0.05,0.012
    Flex-65,",1300,650,0.07,0.018

    """
  with_files(tractor, catalog, () => {
    run = run_command("t.txt c.csv")
    expect run.exit_code == 0 and run.stdout.contains("Flex-40   650  ok ")
  })
}

test "other quoted cells are read, and so are CRLF endings" with scenarios {
  catalog = [
    "name,maker,stiffness,rated_torque,input_inertia,output_inertia",
    `Flex-90,"Acme,`,
    `Leeds",2300,900,0.09,0.024`,
    `Flex-40,"""",700,400,0.05,0.012`,
    `Flex-65,", Inc.",1300,650,0.07,0.018`,
  ].join("\r\n") + "\r\n"
  with_files(tractor.replace("\n", "\r\n"), catalog, () => {
    write_file("usual.txt", tractor)
    write_file("usual.csv", couplings.cut_text("Disc-120").0)
    run = run_command("t.txt c.csv")
    expect run.exit_code == 0 and run == run_command("usual.txt usual.csv")
  })
}
