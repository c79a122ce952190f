const sample = """
  engine diesel min_rpm=800 max_rpm=2400 torque=400 orders=4,2,4
  mass crank inertia=0.5
  shaft crankshaft stiffness=64
  mass flywheel inertia=1
  coupling damper
  mass pinion inertia=2
  gearbox main
  mass wheel inertia=4
  mesh final ratio=4
  mass carrier inertia=64
  shaft axle stiffness=128
  mass tires inertia=640
  gear first main=2
  gear reverse main=-2
  gear idle main=neutral
  """

test "a file with every kind of line" {
  Driveline { engine: diesel, gears, .. } = parse(sample)
  expect diesel == Engine { min_rpm: 800.0, max_rpm: 2400.0, torque: 400.0, orders: [2.0, 4.0] }
  expect gears.map(gear => gear.name) == ["first", "reverse", "idle"]

  first = gears[0].chain
  expect first.gap_name == "damper"
  expect first.engine_side.inertias == [0.5, 1.0]
  expect first.engine_side.shafts
    == [Shaft { name: "crankshaft", stiffness: 64.0, compliance: 1.0 / 64.0 }]
  expect first.wheel_side.inertias == [4.0, 10.0]
  expect first.wheel_side.shafts
    == [Shaft { name: "axle", stiffness: 128.0, compliance: 0.5, reduction: 8.0 }]
  expect gears[1].chain == first
  expect gears[2].chain.wheel_side.inertias == [2.0]
}

fn mistake_after(written: Str, instead: Str) -> Text {
  _ = parse(sample.replace(written, instead)) catch e { return "{e.line else 0}: {e.message}" }
  "no mistake"
}

test mistake_after {
  "engine ", "# "                   => "0: there's no engine line"
  "coupling ", "# "                 => "0: there's no coupling line"
  "gear ", "# "                     => "0: there's no gear line"
  "gear idle", "engine spare"       => "15: engine spare is a second engine"
  "=800", "=2401"                   => "1: engine diesel has min_rpm above max_rpm"
  "4,2,4", "2,"                     => `1: an order must be a number from 1e-15 to 1e15, not ""`
  "mass crank", "#"                 => "3: shaft crankshaft needs a mass on each side"
  "mass tires", "#"                 => "11: shaft axle needs a mass on each side"
  "shaft axle", "#"                 => "12: mass tires isn't joined to the mass before it"
  "shaft axle", "shaft damper"      => "11: the name damper is used twice"
  "gear idle", "gear first"         => "15: the name first is used twice"
  "shaft crankshaft", "gearbox a #" => "3: gearbox a must come after the coupling"
  "shaft axle", "coupling b #"      => "11: coupling b is a second coupling, so write it as a shaft"
  "damper", "damper stiffness=1"    => "5: coupling damper doesn't take stiffness="
  "main=2", ""                      => "13: gear first needs main="
  "main=2", "main=2 final=3"        => "13: gear first doesn't take final="
  "main=2", "main=0"                => `13: main must be a number from 1e-15 to 1e15, not "0"`
}

expect mistake_after("mesh", "belt").starts_with("9: the first word must be one of engine, mass, ")
expect mistake_after("main=2", "main=1e9").starts_with("13: gear first takes wheel outside 1e-15 ")

test "pulses are paired with the orders as they're written" {
  diesel = parse(sample.replace("4,2,4", "4,1.5,6,2 pulses=40,15,60,20")).engine
  expect diesel.orders == [1.5, 2.0, 4.0, 6.0] and diesel.pulses == [15.0, 20.0, 40.0, 60.0]
}

test "a mistake in the pulses is refused by name" {
  expect mistake_after("4,2,4", each("4,2,4.0 pulses=1,2,3", "4,4 pulses=1,1"))
    == "1: engine diesel has two pulses for order 4"
  expect mistake_after("4,2,4", each("4,2,4 pulses=1,2", "2 pulses=1,2"))
    == "1: engine diesel needs as many pulses as orders"

  pulse = each("", "0", "-1", "nan")
  expect mistake_after("4,2,4", "2 pulses={pulse}")
    == "1: each of the pulses must be a number from 1e-15 to 1e15, not \"{pulse}\""
}

test "a shaft on either side of the coupling keeps its own loss factor and limit" {
  text = sample
    .replace("stiffness=64", "stiffness=64 loss_factor=1 vibratory_limit=70")
    .replace("stiffness=128", "vibratory_limit=90.5 loss_factor=0.001 stiffness=128")
  first = parse(text).gears[0].chain
  shafts = first.engine_side.shafts + first.wheel_side.shafts
  expect shafts.map(shaft => shaft.loss_factor) == [1.0, 0.001]
  expect shafts[0].vibratory_limit == 70.0 and shafts[1].vibratory_limit == 90.5

  usual = parse(sample).gears[0].chain.wheel_side.shafts[0]
  expect usual.loss_factor == 0.02 and usual.vibratory_limit is none
}

test "a shaft is idle just when it's beyond neutral in every gear" {
  expect parse(sample).idle_shafts.is_empty()

  parked = sample.replace("main=2", "main=neutral").replace("main=-2", "main=neutral")
  expect parse(parked).idle_shafts == [Shaft.new("axle", 128.0)]
}

test "a shaft's loss factor and limit have to be in range" {
  factor = each("", "0", "0.00099", "1.001", "nan")
  expect mistake_after("=128", "=128 loss_factor={factor}")
    == "11: loss_factor must be a number from 0.001 to 1, not \"{factor}\""
  expect mistake_after("=128", "=128 vibratory_limit=0")
    == `11: vibratory_limit must be a number from 1e-15 to 1e15, not "0"`
}
