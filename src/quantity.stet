// The range of the numbers that the solver takes.

// An inertia, a stiffness, a torque or a speed. The limits are far beyond any machine's, and keep
// Holzer's sweep from overflowing (see `shafts_between_rescales` in holzer.stet).
pub type Quantity = F64 where 1e-15 <= it <= 1e15

// The inertia of a part that may be too light to count.
pub type QuantityOrZero = F64 where 0.0 <= it <= 1e15

// How much a part damps vibration. Its stiffness k acts as k(1 + i * loss factor).
pub type LossFactor = F64 where 0.001 <= it <= 1.0

pub const usual_loss_factor: LossFactor = 0.02
