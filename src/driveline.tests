import ./samples { chain_of }

fn shaft(stiffness: Quantity) -> Link { :shaft(Spring { stiffness }) }

fn chain_in(selection: Selection) -> Chain {
  layout = Layout {
    engine_side: chain_of([1.0], []),
    gap_name: "damper",
    driven_inertia: 2.0,
    stages: [
      Stage { link_name: "input", link: shaft(8.0), mass_name: "pinion", inertia: 3.0 },
      Stage { link_name: "box", link: :gearbox, mass_name: "wheel", inertia: 4.0 },
      Stage { link_name: "output", link: shaft(16.0), mass_name: "sun", inertia: 20.0 },
      Stage { link_name: "final", link: :mesh(4.0), mass_name: "carrier", inertia: 64.0 },
      Stage { link_name: "axle", link: shaft(128.0), mass_name: "tires", inertia: 640.0 },
    ],
  }

  layout.chain_with(Map.of_pairs([("box", selection)])).wheel_side
}

test "parts behind gears are divided by the square of the whole reduction" {
  chain = chain_in(:engaged(2.0))
  expect chain.inertias == [2.0, 3.0 + 1.0, 5.0 + 1.0, 10.0]
  expect chain.shafts == [
    Shaft { name: "input", compliance: 0.125, reduction: 1.0 },
    Shaft { name: "output", compliance: 0.25, reduction: 2.0 },
    Shaft { name: "axle", compliance: 0.5, reduction: 8.0 },
  ]
}

test "the chain ends at a gearbox that's in neutral" {
  expect chain_in(:neutral).inertias == [2.0, 3.0]
}

test "a ratio that takes a part out of range is refused" {
  expect chain_in(:engaged(each(1e-9, 1e9))) fails OutOfRange { part: "wheel" }
}
