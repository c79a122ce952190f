// The couplings to choose from.
import ./quantity { Quantity, QuantityOrZero }

// A spring between two hubs, each of which is bolted to the mass beside it.
pub data Coupling {
  name: Text,
  stiffness: Quantity,                  // N m/rad
  rated_torque: Quantity,               // N m
  input_inertia: QuantityOrZero = 0.0,  // kg m^2, of the hub on the engine's side
  output_inertia: QuantityOrZero = 0.0,
}
