import ./samples { chain_of }

fn shaft(name: Str, stiffness: Quantity) -> Link { :shaft(Shaft.new(name, stiffness)) }

fn chain_in(selection: Selection) -> Chain {
  layout = Layout {
    engine_side: chain_of([1.0], []),
    gap_name: "damper",
    driven_inertia: 2.0,
    stages: [
      Stage { link: shaft("input", 8.0), mass_name: "pinion", inertia: 3.0 },
      Stage { link: :gearbox("box"), mass_name: "wheel", inertia: 4.0 },
      Stage { link: shaft("output", 16.0), mass_name: "sun", inertia: 20.0 },
      Stage { link: :mesh(4.0), mass_name: "carrier", inertia: 64.0 },
      Stage { link: shaft("axle", 128.0), mass_name: "tires", inertia: 640.0 },
    ],
  }

  layout.chain_with(Map.of_pairs([("box", selection)])).wheel_side
}

test "parts behind gears are divided by the square of the whole reduction" {
  chain = chain_in(:engaged(2.0))
  expect chain.inertias == [2.0, 3.0 + 1.0, 5.0 + 1.0, 10.0]
  expect chain.shafts == [
    Shaft { name: "input", stiffness: 8.0, compliance: 0.125, reduction: 1.0 },
    Shaft { name: "output", stiffness: 16.0, compliance: 0.25, reduction: 2.0 },
    Shaft { name: "axle", stiffness: 128.0, compliance: 0.5, reduction: 8.0 },
  ]
}

test "the chain ends at a gearbox that's in neutral" {
  expect chain_in(:neutral).inertias == [2.0, 3.0]
}

test "a ratio that takes a part out of range is refused" {
  expect chain_in(:engaged(each(1e-9, 1e9))) fails OutOfRange { part: "wheel" }
}
