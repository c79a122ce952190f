// The driveline files and catalogs that several tests read.

pub const tractor: Str = embed "../examples/tractor.txt"
pub const pulsing: Str = embed "../examples/tractor-pulses.txt"
pub const couplings: Str = embed "../examples/couplings.csv"

// With just these two orders, some of the example's couplings keep the working range clear.
pub const two_pulses: Text = pulsing.replace("2,4,6,8 pulses=900,400,150,60", "2,4 pulses=900,400")

// The simplest driveline there is. `settings` has the engine's torque, orders and any pulses.
pub fn two_masses(settings: Str, min_rpm: Int = 800, max_rpm: Int = 2400) -> Text {
  """
    engine e min_rpm={min_rpm} max_rpm={max_rpm} {settings}
    mass flywheel inertia=1
    coupling flex
    mass load inertia=1
    gear G

    """
}

// Both of its shafts have limits, but no gear engages the winch. It has no pulses.
pub const idle_winch = """
  engine e min_rpm=900 max_rpm=2300 torque=400 orders=3,1.5
  mass flywheel inertia=1.2
  coupling flex
  mass drum inertia=0.15
  gearbox main
  mass wheel inertia=0.2
  shaft output stiffness=5e4 loss_factor=0.05 vibratory_limit=250.5
  mass hub inertia=9
  gearbox winch
  mass pinion inertia=0.1
  shaft winch-shaft stiffness=1e4 vibratory_limit=1
  mass reel inertia=2
  gear N main=neutral winch=neutral
  gear R main=-3 winch=neutral
  gear F1 main=3 winch=neutral
  gear F2 main=1.4 winch=neutral
  """

// The coupling A of `damped_pair` moves the output shaft's sharp peak away from both of the
// undamped resonances.
pub const sharp_peak = """
  engine e min_rpm=850 max_rpm=2350 torque=540 orders=4 pulses=900
  mass flywheel inertia=0.67
  coupling flex
  mass drum inertia=0.026
  shaft input stiffness=2100 loss_factor=0.005
  mass gears inertia=0.45
  shaft output stiffness=54000 loss_factor=0.005 vibratory_limit=500
  mass load inertia=0.14
  gear G
  """

pub const damped_pair = """
  name,stiffness,rated_torque,input_inertia,output_inertia,loss_factor,vibratory_limit
  A,11000,900,0,0,0.3,1000
  B,3000,900,0,0,0.3,74
  """
