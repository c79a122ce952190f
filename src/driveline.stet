// A driveline as an engineer describes it, and the chain that it becomes in each gear.
import ./chain { Chain, OpenChain, Shaft }
import ./engine { Engine }
import ./quantity { Quantity }

// The coupling is ahead of any gears, so the engine's side is the same in all of them.
pub data Driveline {
  engine: Engine,
  gears: List<Gear>,
  idle_shafts: List<Shaft> = [],  // beyond neutral in every gear, and so in no gear's chain
} where gears.size > 0 and gears.all(gear => gear.chain.engine_side == gears[0].chain.engine_side)

pub data Gear { name: Text, chain: OpenChain }

// Returns true if any shaft has a vibratory limit, even an idle one.
pub fn Driveline.has_shaft_limits(self) -> Bool {
  has_limit(@gears[0].chain.engine_side.shafts)
    or @gears.any(gear => has_limit(gear.chain.wheel_side.shafts))
    or has_limit(@idle_shafts)
}

fn has_limit(shafts: [Shaft]) -> Bool { shafts.any(shaft => shaft.vibratory_limit is not none) }

// A ratio is the turns that go in for each turn that comes out. A mesh always has the same one,
// while a gearbox's depends on the gear.
pub type Link = shaft(Shaft) | mesh(ratio: Quantity) | gearbox(name: Text)
pub type Selection = engaged(ratio: Quantity) | neutral

// A link, and the mass that it drives.
pub data Stage { link: Link, mass_name: Text, inertia: Quantity }

// The parts on each side of the coupling. There are no gears ahead of it, so it carries the
// engine's own torque.
pub data Layout {
  engine_side: Chain,
  gap_name: Text,
  driven_inertia: Quantity,
  stages: List<Stage>,
}

pub fn Layout.gearbox_names(self) -> List<Str> {
  @stages.filter_map(stage => if stage.link is :gearbox(name) { name[..] } else { none })
}

// Returns the shafts that none of these gears' chains reaches.
pub fn Layout.idle_shafts(self, gears: [Gear]) -> List<Shaft> {
  shafts = @stages.filter_map(stage => if stage.link is :shaft(shaft) { shaft } else { none })
  reached = gears.map(gear => gear.chain.wheel_side.shafts.size).max() else panic("there's a gear")
  shafts[reached..]
}

// A gear's ratios have taken this part's inertia or stiffness beyond what a Quantity holds.
pub data OutOfRange { part: Text }

// Returns the chain in one gear, given what's selected in each gearbox. A part that turns n times
// slower than the engine counts for 1/n^2 of its inertia or stiffness.
pub fn Layout.chain_with(self, selections: Map<Text, Selection>) -> OpenChain {
  var inertias: List<F64> = [@driven_inertia], shafts = List<Shaft>(), reduction = 1.0
  for stage in @stages {
    match stage.link {
      :shaft(shaft) => {
        compliance = 1.0 / referred(shaft.name, shaft.stiffness, reduction)
        shafts.push(Shaft { ..shaft, reduction, compliance })
        inertias.push(0.0)
      }
      :mesh(ratio) => reduction *= ratio
      :gearbox(name) => {
        selection = selections.get(name) else panic("each gearbox has a selection")
        :engaged(ratio) = selection else break
        reduction *= ratio
      }
    }

    // Gear teeth are taken to be rigid, so the masses that they join move as one.
    inertias[shafts.size] += referred(stage.mass_name, stage.inertia, reduction)
  }

  OpenChain {
    engine_side: @engine_side,
    wheel_side: Chain { inertias, shafts },
    gap_name: @gap_name,
  }
}

fn referred(part: Str, value: Quantity, reduction: F64) -> Quantity {
  Quantity.of(value / (reduction * reduction)) else fail OutOfRange { part }
}
