// Helpers that several modules' tests share.
import math { tau }
import random
import ./catalog { Coupling }
import ./chain { Chain, OpenChain, Shaft }
import ./description
import ./driveline { Driveline, Gear }
import ./engine { Engine }
import ./holzer { Spectrum }
import ./quantity { Quantity }
import ./results { Page, Results }
import ./survey { Survey }

// The tolerance that README.md promises for frequencies.
pub fn agrees(found: F64, expected: F64) -> Bool {
  (found - expected).abs() <= 1e-9 * expected.abs()
}

// And the one for vibratory torques.
pub fn torque_agrees(found: F64, expected: F64) -> Bool {
  (found - expected).abs() <= 1e-6 * expected
}

pub fn chain_of(inertias: [F64], stiffnesses: [F64]) -> Chain {
  shafts = List.filled_by(stiffnesses.size, i => Shaft.new("s{i}", stiffnesses[i]))
  Chain { inertias, shafts }
}

pub fn spring(stiffness: F64) -> Coupling {
  Coupling { name: "spring", stiffness, rated_torque: 1.0 }
}

// Every power of ten between low and high is as likely as the next.
pub fn spread(edit rng: random.Rng, low: F64, high: F64) -> F64 {
  low * (high / low).pow(rng.float())
}

pub fn random_chain(edit rng: random.Rng, shafts: Int) -> Chain {
  inertias = List.filled_by(shafts + 1, _ => spread(edit rng, 1e-3, 10.0))
  chain_of(inertias, List.filled_by(shafts, _ => spread(edit rng, 1.0, 1e7)))
}

// Gives each shaft a loss factor and a reduction, and some of them a limit.
pub fn damp(edit rng: random.Rng, edit chain: Chain) {
  for edit shaft in chain.shafts {
    shaft.loss_factor = if rng.chance(0.3) { 0.001 } else { spread(edit rng, 0.001, 1.0) }
    shaft.reduction = spread(edit rng, 0.5, 50.0)
    if rng.chance(0.3) { shaft.vibratory_limit = spread(edit rng, 100.0, 1e6) }
  }
}

pub fn random_open_chain(edit rng: random.Rng) -> OpenChain {
  (before, after) = (rng.below(7), rng.below(10))
  OpenChain {
    engine_side: random_chain(edit rng, before),
    wheel_side: random_chain(edit rng, after),
  }
}

pub fn random_catalog(edit rng: random.Rng, size: Int) -> List<Coupling> {
  List.filled_by(size, i => Coupling {
    name: "C{i}",
    stiffness: spread(edit rng, 100.0, 1e5),
    rated_torque: F64(100 * rng.between(3, 7)),
    input_inertia: spread(edit rng, 1e-3, 0.5),
    output_inertia: spread(edit rng, 1e-3, 0.5),
  })
}

// Has values from anywhere in the range that a catalog allows.
pub fn extreme_coupling(edit rng: random.Rng) -> Coupling {
  hubs = List.filled_by(2, _ => if rng.chance(0.3) { 0.0 } else { spread(edit rng, 1e-30, 1e15) })
  Coupling {
    ..spring(spread(edit rng, 1e-15, 1e15)),
    input_inertia: hubs[0],
    output_inertia: hubs[1],
  }
}

pub fn random_driveline(edit rng: random.Rng, most_gears: Int = 3) -> Driveline {
  min_rpm = spread(edit rng, 600.0, 2000.0)
  max_rpm = min_rpm + spread(edit rng, 1.0, 2000.0)
  gear_count = rng.between(1, most_gears)
  engine_side = random_open_chain(edit rng).engine_side
  Driveline {
    engine: Engine { min_rpm, max_rpm, torque: 500.0, orders: [1.5, 3.0] },
    gears: List.filled_by(gear_count, i => Gear {
      name: "G{i}",
      chain: OpenChain { ..random_open_chain(edit rng), engine_side },
    }),
  }
}

// Has what real input seldom does: gears that tie, many orders, a working range of one speed, and
// values from the ends of their range.
pub fn odd_driveline(edit rng: random.Rng) -> Driveline {
  Driveline { engine: usual, gears: some_gears, .. } = random_driveline(edit rng)
  var engine = usual, gears = copy some_gears
  if rng.chance(0.3) {
    gears.push(Gear { ..gears[rng.below(gears.size)], name: "twin" })
  }

  if rng.chance(0.5) {
    engine.orders = List.filled_by(rng.between(1, 10), i => F64(i + 1) / 2.0)
  }

  if rng.chance(0.2) { engine.max_rpm = engine.min_rpm }
  if rng.chance(0.2) {
    (a, b) = (spread(edit rng, 1e-14, 1e14), spread(edit rng, 1e-14, 1e14))
    order = spread(edit rng, 1e-14, 1e14)
    engine = Engine { ..engine, min_rpm: min(a, b), max_rpm: max(a, b), orders: [order] }
  }

  if rng.chance(0.2) {
    shafts = rng.below(14)
    values = List.filled_by(2 * shafts + 1, _ => spread(edit rng, 1e-15, 1e15))
    gears[0].chain.wheel_side = chain_of(values[shafts..], values[..shafts])
  }

  Driveline { engine, gears }
}

// As in a real driveline, its gears share their shafts, and some stop short at a neutral.
pub fn pulsing_driveline(edit rng: random.Rng) -> Driveline {
  var engine = random_driveline(edit rng).engine
  engine.pulses = engine.orders.map(_ => spread(edit rng, 10.0, 1000.0))
  if rng.chance(0.1) { engine.max_rpm = engine.min_rpm }

  var engine_side = random_chain(edit rng, rng.below(3)), whole = random_chain(edit rng, 4)
  for i, edit shaft in engine_side.shafts { shaft.name = "front{i}" }
  damp(edit rng, edit engine_side)
  damp(edit rng, edit whole)
  var gears = List.filled_by(rng.between(1, 3), i => {
    shafts = rng.between(0, 4)
    inertias = whole.inertias[..shafts + 1].map(inertia => inertia * spread(edit rng, 0.1, 10.0))
    wheel_side = Chain { inertias, shafts: whole.shafts[..shafts] }
    Gear { name: "G{i}", chain: OpenChain { engine_side, wheel_side } }
  })

  if rng.chance(0.3) {
    gears.push(Gear { ..gears[rng.below(gears.size)], name: "twin" })
  }

  Driveline { engine, gears }
}

pub fn damped_catalog(edit rng: random.Rng, size: Int) -> List<Coupling> {
  random_catalog(edit rng, size).map(coupling => Coupling {
    ..coupling,
    loss_factor: spread(edit rng, 0.001, 1.0),
    vibratory_limit: Quantity(spread(edit rng, 10.0, 1e4)),
  })
}

// One coupling's frequencies in each gear, with every mode solved by bisection.
pub fn all_spectra(driveline: Driveline, coupling: Coupling) -> List<Spectrum> {
  driveline.gears.map(gear => holzer.spectra(gear.chain, [coupling])[0])
}

pub fn results_of(survey: Survey, couplings: [Coupling], per_page: Int) -> Results {
  var results = Results.new(survey)
  results.add_pages(couplings.chunks(per_page).map(page => Page.new(survey, page, [])))
  results
}

// In gear, the chain is three masses of 1 on two springs of (20 pi)^2, which resonate at 10 Hz and
// 10 sqrt(3) Hz. In neutral, it's masses of 1 and 0.5 on one such spring.
pub const small_stiffness = (10.0 * tau).powi(2)

pub fn small_driveline() -> Driveline {
  description.parse("""
    engine twin min_rpm=550 max_rpm=1000 torque=100 orders=1,1.5
    mass flywheel inertia=1
    coupling damper
    mass pinion inertia=0.5
    gearbox box
    mass wheel inertia=0.125
    shaft axle stiffness={small_stiffness / 4.0}
    mass load inertia=0.25
    gear high box=0.5
    gear N box=neutral
    """)
}
