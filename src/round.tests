import ./helpers { key_sets }

fn started(seed: u32) -> Round {
  var rng = random.new(seed)
  Round.new(edit rng)
}

data Strip { who: Size, from: F64, to: F64, height: Int, age: Int }

// Lays the leaves out from the stems, without any help from `Round.blades`.
fn strips(round: Round) -> List<Strip> {
  var found = List<Strip>()
  for who, vine in round.plants {
    for shoot in vine.shoots {
      for leaf in shoot.stem.leaves {
        (node, age) = (shoot.stem.nodes[leaf.node], round.sky.now - leaf.opened)
        length = if age < 10 { 700 * (age + 1) } else { 7000 }
        point = if leaf.side is :right { node.x + length } else { node.x - length }
        (from, to) = (F64(min(node.x, point)), F64(max(node.x, point)))
        found.push(Strip { who, from, to, height: node.y, age })
      }
    }
  }

  found
}

// Works out who catches what the slow way: each ray falls past the leaves, from the highest down.
fn traced(round: Round) -> List<Int> {
  from_the_top = strips(round).sorted_by(strip => (-strip.height, strip.age, strip.who))
  var caught = List.filled(round.plants.size, 0)
  for ray in round.sky.rays() {
    for strip in from_the_top {
      x = F64(ray.x) + (F64(ray.lean) * F64(space.roof - strip.height) / 1000.0).trunc()
      if strip.from <= x < strip.to {
        caught[strip.who] += 1
        break
      }
    }
  }

  caught
}

fn Round.wait(edit self, ticks: Int) {
  for _ in 0..ticks { @tick() }
}

// Seedlings in a clearing, this many steps from the middle of the gap.
fn clearing(offsets: [Int]) -> Round {
  center = 80 * step
  Round {
    forest: Forest { center },
    sky: Sky { center },
    plants: offsets.map(offset => Plant.new(Point { x: center + offset * step, y: 0 })),
  }
}

test "every seedling starts in about the same light" (seed: u32) {
  var round = started(seed)
  round.wait(20)
  expect round.plants.size == 4 and traced(round).all(rays => 4 <= rays <= 6)
}

test "each plant gets a seedbed of its own, and any plant may get any of them" {
  var deals = Set<(Int, Int)>()
  for seed in 0..40 {
    round = started(u32(seed))
    roots = round.plants.map(vine => vine.steered_shoot().stem.nodes[0])
    expect roots.sorted_by(root => root.x) == round.forest.seedbeds()
    for who, root in roots { deals.add((who, root.x - round.sky.center)) }
  }

  expect deals.size == 16
}

test "a leaf unfolds from its node, to its full length" {
  var round = started(1)
  x = round.plants[2].steered_shoot().stem.tip().x
  expect round.blades()[2] == Blade { plant: 2, left: x, right: x + 700, y: 3 * step, opened: 0 }
  round.wait(15)
  expect round.blades()[2] == Blade { plant: 2, left: x, right: x + 7000, y: 3 * step, opened: 0 }
}

test "a second leaf unfolds to the left, and ends at its node" {
  var round = clearing([0])
  round.wait(24)
  expect round.command(0, :leaf) is none
  round.wait(1)
  bud = Blade { plant: 0, left: 79_300, right: 80_000, y: 6 * step, opened: 25 }
  expect round.blades()[1] == bud
  round.wait(8)
  expect round.blades()[1] == Blade { ..bud, left: 73_700 }
  round.wait(each(1, 2, 30))
  expect round.blades()[1] == Blade { ..bud, left: 73_000 }
}

test "of two plants' leaves in the same place, the newer takes all the light" {
  (early, late) = each((0, 1), (1, 0))
  var round = clearing([0, 0])
  round.wait(24)
  _ = round.command(late, :slower)
  _ = round.command(early, :leaf)
  round.wait(5)
  _ = round.command(late, :leaf)
  round.wait(10)

  shaded = round.blades().filter(blade => blade.y == 6 * step)
  expect shaded.size == 2 and shaded[0].left == shaded[1].left
  rays = round.sky.rays().filter(ray => ray.meets(shaded[0]))
  expect rays.size > 0 and rays.all(ray => ray.feeds(round.blades()) == late)
}

test "a round lasts 90 seconds, and plants that tie share a place" {
  var round = started(1), ticks = 0
  expect round.share(0) == 0 and round.place(each(0..4)) == 1
  while not round.is_over() {
    round.tick()
    ticks += 1
  }

  expect ticks == 90 * 20 and round.sky.gap_radius() == 0
}

test "with four plants mashing keys at once, each gets just the rays that it's first to meet" {
  (seed, commands) = (u32(each(1..=6)), each(key_sets))
  var round = started(seed), rng = random.new(seed)
  while not round.is_over() {
    for who in 0..4 {
      if rng.chance(0.3) { _ = round.command(who, commands[rng.below(commands.size)]) }
    }

    (before, expected) = (round.plants.map(each => each.caught), traced(round))
    round.tick()
    for who in 0..4 {
      expect round.plants[who].caught - before[who] == expected[who]
    }
  }
}

test "a ray that crosses the leaves of two shoots feeds their plant once" {
  var round = clearing([0]), unbranched = clearing([0])
  expect round.command(0, :branch) is none
  round.wait(4 * 8)
  expect round.command(0, :leaf) is none
  round.wait(10)
  unbranched.wait(4 * 8 + 10)

  [lower, upper] = round.blades() else panic("there should be two leaves")
  rays = round.sky.rays()
  expect rays.count(ray => ray.meets(lower) and ray.meets(upper)) >= unbranched.sunlight()[0] - 1
  expect round.sunlight() == [rays.count(ray => ray.meets(lower) or ray.meets(upper))]
}

test "a leaf that's cut off feeds nothing and shades nothing, and what it caught still counts" {
  // Shoot 2 leans over to put its only leaf above the other plant's.
  var round = clearing([-8, 0])
  _ = round.command(1, :slower)
  for order in [Command.slower, :branch, :turn_right, :turn_right] { _ = round.command(0, order) }
  round.wait(11 * 8)
  expect round.command(0, :leaf) is none and round.command(0, :slower) is none
  round.wait(20)

  [own, upper, lower] = round.blades() else panic("there should be three leaves")
  rays = round.sky.rays()
  shaded = rays.filter(ray => ray.meets(upper) and ray.meets(lower))
  expect shaded.size > 0 and shaded.all(ray => ray.feeds(round.blades()) == 0)

  before = copy round
  expect round.command(0, :prune) is none and round.blades() == [own, lower]
  expect round.plants[0].caught == before.plants[0].caught and round.share(0) == before.share(0)
  expect round.plants[0].sugar == before.plants[0].sugar

  round.tick()
  for who, leaf in [own, lower] {
    expect round.plants[who].caught - before.plants[who].caught
      == rays.count(ray => ray.meets(leaf))
  }
}
