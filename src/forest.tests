import ./stem { weight_limit }

fn at(x: Int, y: Int) -> Point { Point { x: x * step, y: y * step } }

fn generated(seed: u32) -> Forest {
  var rng = random.new(seed)
  Forest.generate(edit rng)
}

test "bark is in reach beside a limb, in front of it and just past its end" {
  post = Limb { wood: :trunk, from: at(50, 0), to: at(50, 40), from_radius: 3000, to_radius: 1000 }
  forest = Forest { center: 80 * step, limbs: [post] }
  expect [at(50, 10), at(55, 0), at(46, 20), at(50, 43)].all(point => forest.is_in_reach(point))
  expect not [at(56, 0), at(45, 20), at(50, 44)].any(point => forest.is_in_reach(point))
}

test "every seedling can reach bark before it sags" (seed: u32) {
  forest = generated(seed)
  for bed in forest.seedbeds() {
    expect forest.limbs.any(
      limb => limb.wood is :trunk and limb.clearance(bed) < weight_limit * step / 2
    )
  }
}

test "there's nothing to grip high under the middle of the gap" (seed: u32) {
  forest = generated(seed)
  for height in 30..=72 {
    expect not forest.is_in_reach(Point { x: forest.center, y: height * step })
  }
}

expect generated(1) == generated(1) and generated(1) != generated(2)
