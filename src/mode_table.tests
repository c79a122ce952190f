import ./samples { small_driveline, small_stiffness, spring }

test "the table has each mode of each gear, and marks the working speeds" {
  expect text(small_driveline(), spring(small_stiffness)).utf8_lossy() == """
    Resonances with spring, and the rpm that excites each (* is a working speed):
    gear  mode      Hz  order 1  order 1.5  twists most
    high     1  10.000     *600        400  axle (67%)
    high     2  17.321     1039       *693  axle (67%)
    N        1  17.321     1039       *693  damper (100%)

    """
}
