const sample = """
  engine diesel min_rpm=800 max_rpm=2400 torque=400 orders=4,2,4
  mass crank inertia=0.5
  shaft crankshaft stiffness=64
  mass flywheel inertia=1
  coupling damper
  mass pinion inertia=2
  gearbox main
  mass wheel inertia=4
  mesh final ratio=4
  mass carrier inertia=64
  shaft axle stiffness=128
  mass tires inertia=640
  gear first main=2
  gear reverse main=-2
  gear idle main=neutral
  """

test "a file with every kind of line" {
  Driveline { engine: diesel, gears } = parse(sample)
  expect diesel == Engine { min_rpm: 800.0, max_rpm: 2400.0, torque: 400.0, orders: [2.0, 4.0] }
  expect gears.map(gear => gear.name) == ["first", "reverse", "idle"]

  first = gears[0].chain
  expect first.gap_name == "damper"
  expect first.engine_side.inertias == [0.5, 1.0]
  expect first.engine_side.shafts == [Shaft { name: "crankshaft", compliance: 1.0 / 64.0 }]
  expect first.wheel_side.inertias == [4.0, 10.0]
  expect first.wheel_side.shafts == [Shaft { name: "axle", compliance: 0.5, reduction: 8.0 }]
  expect gears[1].chain == first
  expect gears[2].chain.wheel_side.inertias == [2.0]
}

fn mistake_after(written: Str, instead: Str) -> Text {
  _ = parse(sample.replace(written, instead)) catch e { return "{e.line else 0}: {e.message}" }
  "no mistake"
}

test mistake_after {
  "engine ", "# "                   => "0: there's no engine line"
  "coupling ", "# "                 => "0: there's no coupling line"
  "gear ", "# "                     => "0: there's no gear line"
  "gear idle", "engine spare"       => "15: engine spare is a second engine"
  "=800", "=2401"                   => "1: engine diesel has min_rpm above max_rpm"
  "4,2,4", "2,"                     => `1: an order must be a number from 1e-15 to 1e15, not ""`
  "mass crank", "#"                 => "3: shaft crankshaft needs a mass on each side"
  "mass tires", "#"                 => "11: shaft axle needs a mass on each side"
  "shaft axle", "#"                 => "12: mass tires isn't joined to the mass before it"
  "shaft axle", "shaft damper"      => "11: the name damper is used twice"
  "gear idle", "gear first"         => "15: the name first is used twice"
  "shaft crankshaft", "gearbox a #" => "3: gearbox a must come after the coupling"
  "shaft axle", "coupling b #"      => "11: coupling b is a second coupling, so write it as a shaft"
  "damper", "damper stiffness=1"    => "5: coupling damper doesn't take stiffness="
  "main=2", ""                      => "13: gear first needs main="
  "main=2", "main=2 final=3"        => "13: gear first doesn't take final="
  "main=2", "main=0"                => `13: main must be a number from 1e-15 to 1e15, not "0"`
}

expect mistake_after("mesh", "belt").starts_with("9: the first word must be one of engine, mass, ")
expect mistake_after("main=2", "main=1e9").starts_with("13: gear first takes wheel outside 1e-15 ")
