const four_cylinder = Engine { min_rpm: 800.0, max_rpm: 2400.0, torque: 400.0, orders: [2.0, 4.0] }

expect four_cylinder.critical_speeds(20.0).map(speed => speed.rpm) == [600.0, 300.0]

test "a margin is measured from the nearer end, and is negative inside the range" {
  speeds = [600.0, 800.0, 900.0, 1800.0, 2400.0, 3600.0]
  expect speeds.map(rpm => four_cylinder.margin_at(rpm)) == [0.25, 0.0, -0.125, -0.25, 0.0, 0.5]
}

test "both ends of the working range are inside it, for any order" {
  engine = Engine { ..four_cylinder, min_rpm: 900.0 }
  expect engine.excites(30.0) and engine.excites(160.0)
  expect not engine.excites(29.999) and not engine.excites(160.001)
}

test "a resonance can lie between two orders' reach" {
  expect not Engine { ..four_cylinder, min_rpm: 1800.0 }.excites(100.0)
}

test "the speeds just outside the range have the formula's margin, far above its floor" {
  end = each(1e-15, 1.0, 850.0, 1024.0, 1e15)
  engine = Engine { ..four_cylinder, min_rpm: end, max_rpm: end }
  rpm = end.nextafter(each(0.0, 1e99))
  expect engine.margin_at(rpm) == (rpm - end).abs() / end and engine.margin_at(rpm) > 1e-16
}

expect four_cylinder.top_hertz().is_near(160.0, 1e-6)

test "the checked speeds are 101 even ones, and the working speeds that excite a mode" {
  speeds = four_cylinder.checked_speeds([20.0, 30.0, 70.0, 160.0, 161.0])
  expect speeds[..101] == List.filled_by(101, i => F64(800 + 16 * i))
  expect speeds[101..] == [900.0, 2100.0, 1050.0, 2400.0]
}
