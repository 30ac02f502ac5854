fn started(seed: u32) -> Round {
  var rng = random.new(seed)
  Round.new(edit rng)
}

// Works out who catches what the slow way: each ray falls past the leaves, from the highest down.
fn traced(round: Round) -> List<Int> {
  from_the_top = round.blades().sorted_by(blade => (-blade.y, -blade.opened))
  var caught = List.filled(round.plants.size, 0)
  for ray in round.sky.rays() {
    for blade in from_the_top {
      x = F64(ray.x) + (F64(ray.lean) * F64(space.roof - blade.y) / 1000.0).trunc()
      if F64(blade.left) <= x < F64(blade.right) {
        caught[blade.plant] += 1
        break
      }
    }
  }

  caught
}

test "every seedling starts in about the same light" (seed: u32) {
  var round = started(seed)
  for _ in 0..20 { round.tick() }
  expect round.plants.size == 4 and traced(round).all(rays => 4 <= rays <= 6)
}

test "a leaf unfolds from its node, to its full length" {
  var round = started(1)
  x = round.plants[2].stem.tip().x
  expect round.blades()[2] == Blade { plant: 2, left: x, right: x + 700, y: 3 * step, opened: 0 }
  for _ in 0..15 { round.tick() }
  expect round.blades()[2] == Blade { plant: 2, left: x, right: x + 7000, y: 3 * step, opened: 0 }
}

test "a round lasts 90 seconds, and plants that tie share a place" {
  var round = started(1), ticks = 0
  expect round.share(0) == 0 and round.place(each(0..4)) == 1
  while not round.is_over() {
    round.tick()
    ticks += 1
  }

  expect ticks == 90 * 20 and round.sky.gap_radius() == 0
}

test "with four plants mashing keys at once, each gets just the rays that it's first to meet" {
  seed = u32(each(1..=6))
  var round = started(seed), rng = random.new(seed)
  while not round.is_over() {
    for who in 0..4 {
      if rng.chance(0.3) {
        _ = round.command(who, Command.all[rng.below(Command.all.size)])
      }
    }

    (before, expected) = (round.plants.map(each => each.caught), traced(round))
    round.tick()
    for who in 0..4 {
      expect round.plants[who].caught - before[who] == expected[who]
    }
  }
}
