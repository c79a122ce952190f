import math { tau }
import ./description
import ./samples { spring }

// In gear, the chain is three masses of 1 on two springs of (20 pi)^2, which resonate at 10 Hz and
// 10 sqrt(3) Hz. In neutral, it's masses of 1 and 0.5 on one such spring.
const stiffness = (10.0 * tau).powi(2)

fn small_driveline() -> Driveline {
  description.parse("""
    engine twin min_rpm=550 max_rpm=1000 torque=100 orders=1,1.5
    mass flywheel inertia=1
    coupling damper
    mass pinion inertia=0.5
    gearbox box
    mass wheel inertia=0.125
    shaft axle stiffness={stiffness / 4.0}
    mass load inertia=0.25
    gear high box=0.5
    gear N box=neutral
    """)
}

test "the table has each mode of each gear, and marks the working speeds" {
  expect resonance_table(small_driveline(), spring(stiffness)) == """
    Resonances with spring, and the rpm that excites each (* is a working speed):
    gear  mode      Hz  order 1  order 1.5  twists most
    high     1  10.000     *600        400  axle (67%)
    high     2  17.321     1039       *693  axle (67%)
    N        1  17.321     1039       *693  damper (100%)

    """
}
