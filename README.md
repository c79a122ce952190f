# driveline

Finds the engine speeds at which a tractor's shafts twist in resonance, in every gear, and picks the catalog coupling that keeps them furthest from the working speeds.
