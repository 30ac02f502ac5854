import ./helpers { piloted }
import ./light

// Plays a round between three rivals and plant 0, which does what `policy` says.
fn played(seed: Int, policy: fn(Round) -> Command?) -> Round {
  var rng = random.new(seed)
  var race = Round.new(edit rng)
  var minds = List.filled_by(3, i => Rival.new(i + 1, Temper.all[i], race.forest, edit rng))
  while not race.is_over() {
    if policy(race) is some(order) { _ = race.command(0, order) }
    for edit mind in minds {
      if mind.decide(race) is some(order) { _ = race.command(mind.who, order) }
    }

    race.tick()
  }

  race
}

// Crawls across the floor under the gap, spreading leaves.
fn carpet(race: Round) -> Command? {
  vine = race.plants[0]
  wanted: Heading = if vine.steered_shoot().stem.nodes[0].x < race.sky.center { 5 } else { 11 }
  if vine.steered_shoot().stem.tip().y > 0 and vine.steered_shoot().heading != wanted {
    return if wanted == 5 { :turn_right } else { :turn_left }
  }

  newest = vine.steered_shoot().stem.leaves.last() else panic("a seedling has a leaf")
  if vine.steered_shoot().stem.nodes.size - newest.node > 6
      and not vine.steered_shoot().is_budding {
    :leaf
  } else {
    none
  }
}

expect notches_to(15, 1) == 2 and notches_to(1, 15) == -2 and notches_to(3, 3) == 0
expect bearing(Point { x: 9000, y: 9000 }, Point { x: 0, y: 9000 }) == 12

test "rivals climb, grip and spread leaves, and beat a player who does nothing" {
  race = played(each(0..12), _ => none)
  expect race.place(0) > 2
  expect race.plants.any(
    vine => vine.shoots.any(shoot => shoot.stem.nodes.any(node => node.y > 50 * step))
  )
  expect race.plants[1..].all(
    vine => vine.leaf_count() > 1 and vine.shoots.any(shoot => shoot.stem.grips.size > 1)
  )
}

test "a rival at its busiest gives five commands in a second, and never six" {
  var rng = random.new(each(0..3))
  var race = Round.new(edit rng), ticks = List<Int>()
  who = each(1..=3)
  var mind = Rival.new(who, Temper.all[who - 1], race.forest, edit rng)
  while not race.is_over() {
    if mind.decide(race) is some(order) {
      ticks.push(race.sky.now)
      _ = race.command(who, order)
    }

    race.tick()
  }

  expect ticks.map(from => ticks.count(tick => from <= tick < from + 20)).max() == 5
}

test "staying on the floor seldom wins" {
  places = List.filled_by(20, seed => played(seed, carpet).place(0))
  expect places.count(place => place == 1) <= 3
}

test "a hasty rival overreaches and sags, as a player would" {
  var sagged_ticks = 0
  for seed in 0..5 {
    _ = played(seed, race => {
      if race.plants[1 + Int(Temper.hasty)].steered_shoot().stem.is_overloaded() {
        sagged_ticks += 1
      }

      none
    })
  }

  expect sagged_ticks > 0
}

expect Temper.steady.daring < weight_limit < Temper.hasty.daring and Temper.greedy.least_gain == 1

test "a sagging rival calls off its leaf, so that it can make for bark" {
  var rng = random.new(1)
  var race = Round.new(edit rng)
  var mind = Rival.new(1, :hasty, race.forest, edit rng)
  while not race.plants[1].steered_shoot().stem.is_overloaded()
      or race.forest.is_in_reach(race.plants[1].steered_shoot().stem.tip())
      or not is_turn(1, race.sky.now) {
    race.tick()
  }

  expect race.command(1, :leaf) is none and mind.decide(race) == :leaf
}

test "a rival knows just how much light a new leaf would win" {
  race = piloted(each(1, 2), 900).race
  blades = race.blades()
  for who, vine in race.plants {
    // A spot just over a leaf would take light from it, and one just under would be shaded.
    for blade in blades {
      spot = Point.nearest(blade.left + 2 * step, blade.y + (blade.opened % 3 - 1) * step)
      leaf = round.blade_at(
        who,
        spot,
        vine.steered_shoot().stem.next_side(),
        round.leaf_length,
        race.sky.now + 1,
      )
      caught = light.harvest(race.sky.rays(), blades + [leaf], 4)
      expect light_gained(race, who, blades, spot, vine.steered_shoot().stem.next_side())
        == caught[who] - race.sunlight()[who]
    }
  }
}

test "by the end, a rival has a leaf high up and close to the last of the light" {
  races = List.filled_by(20, seed => played(seed, _ => none))
  reached = races.count(race => race.blades().any(blade => {
    blade.y > 45 * step and blade.left - 5 * step < race.sky.center < blade.right + 5 * step
  }))

  expect reached >= 15
}

test "before the last push, a rival with sugar never gives up, whatever its stem bears" {
  var rng = random.new(each(0..4))
  var race = Round.new(edit rng)
  var mind = Rival.new(1, each(Temper.all), race.forest, edit rng)
  weight = each(7, 18, 22, 24, 26, 28)
  while race.plants[1].steered_shoot().stem.weight() < weight { race.tick() }
  _ = race.command(1, :slower)

  before = race.plants[1].shoots.map(shoot => shoot.stem)
  for _ in 0..5 * sky.ticks_per_second {
    if mind.decide(race) is some(order) { _ = race.command(1, order) }
    race.tick()
  }

  expect race.plants[1].shoots.map(shoot => shoot.stem) != before
}

test "a rival stops a shoot before it leaves it, and never changes shoots in vain" {
  var rng = random.new(each(0..3))
  var race = Round.new(edit rng), changes = 0
  var mind = Rival.new(1, each(Temper.all), race.forest, edit rng)
  while not race.is_over() {
    if mind.decide(race) is some(order) {
      (steered, leaving) = (race.plants[1].steered, copy race.plants[1].steered_shoot())
      _ = race.command(1, order)
      if order is :branch | :pick(_) {
        expect race.plants[1].steered != steered and not leaving.stem.is_overloaded()
        expect leaving.pace is :rest or leaving.stem.weight() >= 24
        changes += 1
      }
    }

    race.tick()
  }

  expect changes > 0
}
