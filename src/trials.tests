import random
import ./chain { OpenChain }
import ./driveline { Gear }
import ./samples { chain_of, random_catalog, random_driveline, spread, spring }

test "kept sweeps count the same modes as whole ones" (seed: u32, many_gears: Bool) {
  var rng = random.new(seed)
  driveline = random_driveline(edit rng, most_gears: if many_gears { 140 } else { 3 })
  couplings = random_catalog(edit rng, 3)
  fitted = CouplingLanes.of(couplings)
  var lows = [0.0; width], highs = [0.0; width]
  for lane in 0..width {
    lows[lane] = spread(edit rng, 1.0, 1e9)
    highs[lane] = lows[lane] * spread(edit rng, 1.0, 100.0)
  }

  [low, high] = prepare(driveline, [lows, highs]) else panic("there are two rows")
  lane = rng.below(width)
  below = driveline.gears.map(gear => holzer.count_modes_below_one(gear.chain, fitted, lows[lane]))
  up_to = driveline.gears.map(gear => holzer.count_modes_below_one(gear.chain, fitted, highs[lane]))
  for k in 0..couplings.size {
    total = below.sum(counts => counts[k])
    expect low.totals(lane, fitted)[k] == total
    for wanted in [total - 1000, total - 1, total, total + 1, total + 1000] {
      expect ((low.answer(low.ask(fitted, k, [wanted; width])) >> lane) & 1)
        == u8(Int(wanted <= total))
    }

    var found = List<(Int, Int)>(), expected = List<(Int, Int)>()
    expect each_mode_between(
      low,
      high,
      lane,
      fitted,
      k,
      65,
      (gear, mode) => found.push((gear, mode)),
    )
    for gear in 0..below.size {
      for mode in below[gear][k]..up_to[gear][k] { expected.push((gear, mode + 1)) }
    }

    expect found == expected

    var by_gear = List.filled(below.size, 0)
    low.count_by_gear(lane, fitted, k, edit by_gear)
    expect by_gear == below.map(counts => counts[k])
  }
}

// Four masses of 1 on springs of 1 have squared frequencies of 0.59, 2 and 3.41. A trial of 1
// leaves the second mass from either end exactly still.
test "a mass that stands exactly still beside the coupling doesn't upset the count" {
  ahead = each(0, 1, 2)
  chain = OpenChain {
    engine_side: chain_of(List.filled(ahead + 1, 1.0), List.filled(ahead, 1.0)),
    wheel_side: chain_of(List.filled(3 - ahead, 1.0), List.filled(2 - ahead, 1.0)),
  }

  var rng = random.new(0)
  driveline = Driveline { ..random_driveline(edit rng), gears: [Gear { name: "G", chain }] }
  expect prepare(driveline, [[1.0; width]])[0].totals(0, CouplingLanes.of([spring(1.0)]))[0] == 1
}
