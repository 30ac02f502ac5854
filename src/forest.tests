import ./stem { weight_limit }

fn at(x: Int, y: Int) -> Point { Point { x: x * step, y: y * step } }

fn generated(seed: u32) -> Forest {
  var rng = random.new(seed)
  Forest.generate(edit rng)
}

test "bark is in reach beside a limb, in front of it and just past its end" {
  post = Limb { wood: :trunk, from: at(50, 0), to: at(50, 40), from_radius: 3000, to_radius: 1000 }
  forest = Forest { center: 80 * step, limbs: [post] }
  expect [at(50, 10), at(55, 0), at(46, 20), at(50, 43)].all(point => forest.is_in_reach(point))
  expect not [at(56, 0), at(45, 20), at(50, 44)].any(point => forest.is_in_reach(point))
}

fn blend(from: Int, to: Int, part: F64) -> F64 { F64(from) + F64(to - from) * part }

fn distance_to_middle(limb: Limb, point: Point, part: F64) -> F64 {
  (x, y) = (blend(limb.from.x, limb.to.x, part), blend(limb.from.y, limb.to.y, part))
  (x - F64(point.x)).hypot(y - F64(point.y))
}

// How far a point is from a limb's bark, in floats, by searching the limb for its nearest part.
fn slow_clearance(limb: Limb, point: Point) -> F64 {
  var low = 0.0, high = 1.0
  for _ in 0..50 {
    (first, second) = (low + (high - low) / 3.0, high - (high - low) / 3.0)
    if distance_to_middle(limb, point, first) < distance_to_middle(limb, point, second) {
      high = second
    } else {
      low = first
    }
  }

  distance_to_middle(limb, point, low) - blend(limb.from_radius, limb.to_radius, low)
}

test "around every limb of a forest, bark is in reach from two steps away and no farther" {
  seed = u32(each(0..4))
  var rng = random.new(seed), reached = 0, missed = 0
  for limb in generated(seed).limbs {
    alone = Forest { center: 80 * step, limbs: [limb] }
    for _ in 0..30 {
      point = Point.nearest(
        rng.between(min(limb.from.x, limb.to.x) - 6 * step, max(limb.from.x, limb.to.x) + 6 * step),
        rng.between(min(limb.from.y, limb.to.y) - 6 * step, max(limb.from.y, limb.to.y) + 6 * step),
      )

      // The two differ by their rounding, which is a few thousandths of a step.
      clearance = slow_clearance(limb, point)
      expect (F64(limb.clearance(point)) - clearance).abs() < 5.0
      if (clearance - 2000.0).abs() < 5.0 { continue }
      expect alone.is_in_reach(point) == (clearance < 2000.0)
      if clearance < 2000.0 { reached += 1 } else { missed += 1 }
    }
  }

  expect reached > 100 and missed > 100
}

test "every kind of wood can be gripped, wherever it comes in the forest's list" (seed: u32) {
  forest = generated(seed)
  expect forest.limbs.all(limb => forest.is_in_reach(limb.from) and forest.is_in_reach(limb.to))
}

test "every seedling can reach bark before it sags" (seed: u32) {
  forest = generated(seed)
  for bed in forest.seedbeds() {
    expect forest.limbs.any(
      limb => limb.wood is :trunk and limb.clearance(bed) < weight_limit * step / 2
    )
  }
}

test "there's nothing to grip high under the middle of the gap" (seed: u32) {
  forest = generated(seed)
  for height in 30..=72 {
    expect not forest.is_in_reach(Point { x: forest.center, y: height * step })
  }
}

expect generated(1) == generated(1) and generated(1) != generated(2)
