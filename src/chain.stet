// A driveline in one gear, as the solver sees it: a row of masses and springs with no gears.
// Its inertias and compliances are referred to the engine, which means scaled as if they turned at
// engine speed.
import ./catalog { Coupling }
import ./quantity { LossFactor, Quantity, usual_loss_factor }

pub data Shaft {
  name: Text,
  // These are the real shaft's own, whatever gears are ahead of it.
  stiffness: Quantity,  // N m/rad
  loss_factor: LossFactor = usual_loss_factor,
  vibratory_limit: Quantity? = none,  // N m
  // These depend on those gears.
  reduction: F64 = 1.0,               // turns of the engine for each turn of the real shaft
  compliance: F64,                    // rad/N m, the inverse of its referred stiffness
}

// A shaft that turns at engine speed.
pub fn Shaft.new(name: Str, stiffness: Quantity) -> Shaft {
  Shaft { name, stiffness, compliance: 1.0 / stiffness }
}

// Shaft i joins mass i to mass i + 1.
pub data Chain { inertias: List<F64>, shafts: List<Shaft> } where inertias.size == shafts.size + 1

pub fn Chain.reversed(self) -> Chain {
  Chain { inertias: @inertias.reversed(), shafts: @shafts.reversed() }
}

// A chain with a gap in it, where any coupling can go.
pub data OpenChain { engine_side: Chain, wheel_side: Chain, gap_name: Text = "coupling" }

// Each spring adds one mode. Turning as one body, at 0 Hz, twists nothing and isn't counted.
pub fn OpenChain.mode_count(self) -> Size { @engine_side.shafts.size + 1 + @wheel_side.shafts.size }

// `shaft` is a position in the closed chain.
pub fn OpenChain.shaft_name(self, shaft: Size) -> Str {
  gap = @engine_side.shafts.size
  if shaft < gap { return @engine_side.shafts[shaft].name }
  if shaft == gap { @gap_name } else { @wheel_side.shafts[shaft - gap - 1].name }
}

pub fn OpenChain.closed_by(self, coupling: Coupling) -> Chain {
  claim result.shafts.size == @mode_count()
  claim every i, shaft in result.shafts { shaft.name == @shaft_name(i) }
  claim identical(
    result.shafts.map(shaft => shaft.vibratory_limit),
    @engine_side.shafts.map(shaft => shaft.vibratory_limit)
      + [coupling.vibratory_limit]
      + @wheel_side.shafts.map(shaft => shaft.vibratory_limit),
  )

  var inertias = @engine_side.inertias + @wheel_side.inertias
  gap = @engine_side.shafts.size
  inertias[gap] += coupling.input_inertia
  inertias[gap + 1] += coupling.output_inertia
  spring = Shaft {
    ..Shaft.new(@gap_name, coupling.stiffness),
    loss_factor: coupling.loss_factor,
    vibratory_limit: coupling.vibratory_limit,
  }

  Chain { inertias, shafts: @engine_side.shafts + [spring] + @wheel_side.shafts }
}
