import random
import ./app { ForestNumber }
import ./cast { player }
import ./helpers { after_dark_tick, clearing, grove, key_sets, play_at_random, root, tell }
import ./space { step }

fn Plant.wait(edit self, ticks: Int, rays: Size = 0) {
  for _ in 0..ticks { @live(rays, 1) }
}

// The same plant, as if it had caught plenty of light and had just this much sugar left.
fn Plant.with_sugar(self, sugar: Int) -> Plant { Plant { ..self, sugar, caught: 1_000_000 } }

fn Plant.lengths(self) -> List<Int> { @shoots.map(each => each.stem.nodes.size - 1) }

fn told(commands: [Command]) -> Plant {
  var plant = Plant.new(root)
  tell(edit plant, commands)
  plant
}

test "each pace has its speed and its price" {
  (presses, segments, cost) = each((0, 0, 0), (1, 2, 80), (2, 4, 260), (3, 8, 920), (4, 8, 920))
  var plant = told([:slower, :slower])
  for _ in 0..presses { _ = plant.obey(:faster, grove) }
  plant.wait(16)
  expect plant.steered_shoot().stem.nodes.size == 4 + segments and plant.sugar == 1430 - cost
}

test "the tip goes where it's steered" {
  var plant = told([:turn_left, :turn_right, :turn_right, :turn_right, :turn_right, :turn_right])
  plant.wait(16)
  expect plant.steered_shoot().stem.tip() == Point { x: 82 * step, y: 3 * step }
}

test "in the dark it stalls with enough left to grip, and light starts it again" {
  var plant = told([:faster, :faster])
  plant.wait(500)
  expect plant.steered_shoot().stem.nodes.size == 15 and plant.sugar == 165
  expect plant.obey(:grip, grove) is none and plant.sugar == 105
  plant.wait(13, rays: 5)
  expect plant.steered_shoot().stem.nodes.size == 15
  plant.wait(1, rays: 5)
  expect plant.steered_shoot().stem.nodes.size == 16
}

test "a grip needs bark, and isn't paid for twice" {
  var plant = Plant.new(root)
  expect plant.obey(:grip, clearing) == :no_bark and plant.steered_shoot().stem.weight() == 7
  expect plant.obey(:grip, grove) is none and plant.steered_shoot().stem.weight() == 0
  expect plant.obey(:grip, grove) == :already_gripping and plant.sugar == 1430 - 60
}

test "a leaf needs some bare stem" {
  var plant = Plant.new(root)
  plant.wait(16)
  expect plant.obey(:leaf, grove) == :leaf_too_close
  plant.wait(8)
  expect plant.obey(:leaf, grove) is none
  plant.wait(1)
  expect plant.steered_shoot().stem.leaves.map(leaf => (leaf.node, leaf.side))
    == [(3, :right), (6, :left)]
}

test "the tip waits while it saves up for a leaf, unless that's called off" {
  var plant = told([:faster, :faster])
  plant.wait(100)
  _ = plant.obey(:leaf, grove)
  plant.wait(28, rays: 5)
  expect plant.steered_shoot().stem.nodes.size == 15 and plant.steered_shoot().stem.leaves.size == 1

  is_called_off = each(false, true)
  if is_called_off { _ = plant.obey(:leaf, grove) }
  plant.wait(1, rays: 5)
  expect (plant.steered_shoot().stem.nodes.size, plant.steered_shoot().stem.leaves.size)
    == if is_called_off { (16, 1) } else { (15, 2) }
}

test "a vine that never grips falls back to the floor, and one that grips gets to the roof" {
  var careless = told([:faster]), careful = told([:faster])
  for _ in 0..20 {
    careless.wait(20, rays: 20)
    if careful.steered_shoot().stem.tip().y < space.roof {
      expect careful.obey(:grip, grove) is none
      careful.wait(20, rays: 20)
    }
  }

  expect careless.steered_shoot().stem.last_grip > 0
    and careless.steered_shoot().stem.nodes[careless.steered_shoot().stem.last_grip].y == 0
  expect careful.steered_shoot().stem.tip().y == space.roof
}

test "a vine that's steered down to the floor takes root, and isn't too heavy as it crawls" {
  // It comes down at a slant, so no step ends at a height of exactly 0.
  var plant = told([:turn_right; 6])
  plant.wait(6 * 8, rays: 20)
  expect plant.steered_shoot().heading == 4
  for _ in 0..30 {
    expect plant.steered_shoot().stem.weight() == 0
    plant.wait(8, rays: 20)
  }
}

test "a seedling can pay for two new shoots, which start at its root" {
  var plant = told([:turn_left, :faster])
  for (steered, sugar) in [(1, 1130), (2, 530)] {
    tell(edit plant, [:branch])
    sprout = plant.steered_shoot()
    expect plant.sugar == sugar and plant.steered == steered and plant.shoots.size == steered + 1
    expect sprout.stem.nodes == [root] and sprout.stem.weight() == 0
    expect sprout.heading == 0 and sprout.pace is :creep
  }

  before = plant
  expect plant.obey(:branch, grove) == :too_poor_to_branch(1440) and plant == before
}

test "a branch leaves a grip's price for every shoot, counting the new one" {
  var poor = Plant.new(root).with_sugar(419), enough = Plant.new(root).with_sugar(420)
  expect poor.obey(:branch, grove) == :too_poor_to_branch(420) and poor.sugar == 419
  expect enough.obey(:branch, grove) is none and enough.sugar == 120
}

test "480 sugar is just enough for five shoots, and nothing buys a sixth" {
  var plant = Plant.new(root).with_sugar(4800), poor = Plant.new(root).with_sugar(4799)
  tell(edit plant, [:branch; 4])
  expect plant.sugar == 300 and plant.shoots.size == 5
  tell(edit poor, [:branch; 3])
  expect poor.obey(:branch, grove) == :too_poor_to_branch(2700) and poor.shoots.size == 4

  plant = plant.with_sugar(each(300, 10_000))
  before = plant
  expect plant.obey(:branch, grove) == :too_many_shoots and plant == before
}

test "of two shoots that are due, the steered one is paid for first" {
  (sugar, lengths) = each((200, [4, 1]), (199, [3, 1]), (160, [3, 1]), (159, [3, 0]))
  var plant = told([:branch])
  plant.wait(7)
  plant = plant.with_sugar(sugar)
  plant.wait(1)
  expect plant.lengths() == lengths
}

test "a steered shoot that's saving for a leaf holds up the others" {
  (sugar, leaves, left) = each((369, 0, 369), (370, 1, 120))
  var plant = told([:branch])
  plant.wait(4 * 8 - 1)
  tell(edit plant, [:leaf, :slower])
  plant = plant.with_sugar(sugar)
  plant.wait(1)
  expect plant.shoots[1].stem.leaves.size == leaves and plant.sugar == left
  expect plant.lengths() == [6, 3]

  // The one that was held up grows as soon as there's sugar for it.
  plant.wait(1, rays: if leaves == 0 { 41 } else { 40 })
  expect plant.lengths() == [7, 3]
}

test "the other shoots are served by number, and a dear one holds up a cheap one" {
  (spare, lengths) = each((114, [6, 0, 0]), (115, [7, 0, 0]), (154, [7, 0, 0]), (155, [7, 1, 0]))
  var plant = told([:faster, :faster, :branch, :branch, :slower]).with_sugar(1000)
  plant.wait(7)
  plant = plant.with_sugar(3 * grip_price + spare)
  plant.wait(1)
  expect plant.lengths() == lengths
}

test "after a fall, a branch starts at the last grip on bark" {
  var plant = Plant.new(root)
  plant.wait(7 * 8)
  tell(edit plant, [:grip, :turn_right, :turn_right, :turn_right, :turn_right])
  while plant.shoots[0].stem.tip().y > 0 { plant.wait(1, rays: 20) }
  expect plant.shoots[0].stem.weight() == 0

  // The second has no grip of its own to branch from, so the third starts at its base.
  tell(edit plant, [:branch])
  plant.wait(16, rays: 20)
  tell(edit plant, [:branch])
  expect plant.shoots[each(1, 2)].stem.nodes[0] == Point { x: root.x, y: 10 * step }
}

test "a new shoot's first leaf is three segments out, on the right, whatever its parent's was" {
  var plant = Plant.new(root)
  plant.wait(3 * 8)
  if each(false, true) { tell(edit plant, [:leaf]) }
  plant.wait(1)
  tell(edit plant, [:branch])
  plant.wait(2 * 8, rays: 20)
  expect plant.obey(:leaf, grove) == :leaf_too_near_base
  for ticks in [8, 1 + 3 * 8] {
    plant.wait(ticks, rays: 20)
    tell(edit plant, [:leaf])
  }

  plant.wait(1)
  expect plant.shoots[1].stem.leaves.map(leaf => (leaf.node, leaf.side))
    == [(3, :right), (6, :left)]
}

test "a command acts on the steered shoot alone" {
  var plant = told([:branch, :branch]).with_sugar(1000)
  plant.wait(3 * 8)
  tell(edit plant, [:pick(1)])
  before = copy plant.shoots
  tell(edit plant, [each(Command.turn_left, :turn_right, :faster, :slower, :grip, :leaf)])
  expect [0, 1, 2].map(i => plant.shoots[i] == before[i]) == [true, false, true]
}

test "with only a grip's price for each of two loose tips, neither grows and both can grip" {
  var plant = told([:branch])
  plant.wait(8)
  plant = plant.with_sugar(120)
  plant.wait(100)
  expect plant.lengths() == [4, 1]
  tell(edit plant, [:grip, :next_shoot, :grip])
  expect plant.sugar == 0 and plant.shoots.all(shoot => shoot.stem.weight() == 0)
}

test "a shoot that's left alone waits at a weight of 24, and grows on when it's steered" {
  var plant = told([:branch, :slower])
  plant.wait(17 * 8 + each(0, 1, 2000))
  expect plant.shoots[0].stem.weight() == 24 and plant.sugar == 450
  expect plant.shoots[0].stem.tip() == Point { x: root.x, y: 20 * step }

  tell(edit plant, [:pick(0)])
  plant.wait(5 * 8)
  expect plant.shoots[0].stem.weight() == 29 and plant.shoots[0].stem.tip().y == 25 * step
  plant.wait(1)
  expect plant.shoots[0].stem.tip().y < 25 * step
}

test "a shoot that's waiting holds up no other" {
  var plant = told([:faster, :faster, :branch, :slower])
  plant.wait(17 * 2, rays: 100)
  tell(edit plant, [:branch, :pick(1)])
  plant = plant.with_sugar(3 * grip_price + 40)
  plant.wait(8)
  expect plant.lengths() == [20, 0, 1]
}

test "left alone on the floor, a shoot waits unless it points up" {
  heading = each(0..space.heading_count)
  var plant = told([:slower, :branch])
  for _ in 0..heading { tell(edit plant, [:turn_right]) }
  tell(edit plant, [:pick(0)])
  plant.wait(400)
  segments = if heading is 0..=3 | 13..=15 { 24 } else { 0 }
  expect plant.lengths() == [3, segments] and plant.sugar == 1130 - 40 * segments
  expect plant.shoots[1].heading == heading and plant.shoots[1].pace is :creep
}

test "a shoot that's left heading down grows as far as the floor, and no farther" {
  var plant = told([:turn_right; 8])
  tell(edit plant, [:branch, :slower])
  plant.wait(400)
  expect plant.lengths() == [6, 0] and plant.shoots[0].stem.tip() == root
}

test "a shoot that falls after it's left waits where it lands" {
  var plant = told([:grip, :turn_right, :turn_right, :turn_right, :turn_right])
  while not plant.shoots[0].stem.is_overloaded() { plant.wait(1, rays: 20) }
  tell(edit plant, [:branch, :slower])
  plant.wait(400, rays: 20)
  expect plant.lengths() == [3 + 29, 0] and plant.shoots[0].stem.weight() == 0
}

test "a shoot that's waiting on the floor holds up no other, but still gets its leaf" {
  var plant = told([:turn_right; 8])
  plant.wait(3 * 8)
  tell(edit plant, [:faster, :faster, :branch, :branch, :slower])
  plant = plant.with_sugar(3 * grip_price + 40)
  plant.wait(8)
  expect plant.lengths() == [6, 1, 0]

  tell(edit plant, [:pick(0), :leaf, :pick(2)])
  plant.wait(1, rays: 250)
  expect plant.shoots[0].stem.leaves.size == 2
}

test "a leaf that a shoot was saving for comes after it's left, whatever it weighs" {
  weight = each(10, 24, 25)
  var plant = told([:branch, :slower, :pick(0)])
  plant.wait((weight - 7) * 8)
  plant = plant.with_sugar(200)
  tell(edit plant, [:leaf, :pick(1)])
  plant.wait(16, rays: 10)
  expect plant.shoots[0].stem.weight() == weight
  plant.wait(1, rays: 10)
  expect plant.shoots[0].stem.weight() == weight + 4 and not plant.shoots[0].is_budding
}

test "of two shoots from one grip, only the one that's too heavy sags" {
  var plant = told([:grip, :branch, :pick(0)])
  for (number, weight) in [(1, 28), (0, 29)] {
    tell(edit plant, [:pick(number)])
    while plant.shoots[number].stem.weight() < weight { plant.wait(1, rays: 20) }
    tell(edit plant, [:slower])
  }

  before = copy plant.shoots
  tell(edit plant, [:pick(each(0, 1))])
  plant.wait(50)
  expect plant.shoots[0].stem.tip().y < before[0].stem.tip().y and plant.shoots[1] == before[1]
  expect plant.shoots[0].stem.nodes[3] == plant.shoots[1].stem.nodes[0]
}

test "a cut is free, and the next branch costs what the cut shoot did" {
  var plant = told([:branch, :prune])
  expect plant.shoots == Plant.new(root).shoots and plant.steered == 0
  expect plant.sugar == 1130 and plant.branch_price() == 300

  before = plant
  expect plant.obey(:prune, grove) == :first_shoot and plant == before
  tell(edit plant, [:branch])
  expect plant.sugar == 830 and plant.steered == 1
}

test "shoot 1 can't be cut, even when there are others" {
  var plant = told([:branch, :pick(0)])
  before = plant
  expect plant.obey(:prune, grove) == :first_shoot and plant == before
}

test "the shoots after a cut move down one number, just as they were" {
  var plant = Plant.new(root).with_sugar(10_000)
  for order in [Command.turn_left, :turn_right, :faster, :slower] {
    tell(edit plant, [:pick(0), :grip, :branch, order])
    plant.wait(8)
  }

  plant = plant.with_sugar(3000)
  before = copy plant.shoots
  tell(edit plant, [:pick(2), :prune])
  expect plant.steered == 0 and plant.shoots == [0, 1, 3, 4].map(i => before[i])
  tell(edit plant, [:pick(4)])
  expect plant.steered == 0
  tell(edit plant, [:branch])
  expect plant.sugar == 600 and plant.steered == 4
}

test "a cut frees the sugar kept for its grip, and the leaf that it was saving for never comes" {
  var plant = told([:branch])
  plant.wait(3 * 8)
  plant = plant.with_sugar(120)
  tell(edit plant, [:leaf])
  plant.wait(100)
  expect plant.lengths() == [6, 3]

  tell(edit plant, [:prune])
  plant.wait(100)
  expect plant.lengths() == [7] and plant.sugar == 80 and plant.leaf_count() == 1
}

test "a shoot that another grows from can't be cut until that one is" {
  var plant = told([:slower, :branch, :turn_right]).with_sugar(10_000)
  plant.wait(2 * 8)
  tell(edit plant, [:grip])
  if each(false, true) { tell(edit plant, [:pick(0), :branch, :pick(1)]) }
  tell(edit plant, [:branch, :pick(1)])

  (before, child) = (plant, plant.shoots.size - 1)
  expect plant.obey(:prune, grove) == :would_strand(child) and plant == before
  tell(edit plant, [:pick(child), :prune, :pick(1), :prune])
  expect plant.shoots.size == child - 1
}

test "two shoots from one fork don't hold each other up, and either can be cut" {
  // Shoot 3 begins at shoot 2's grip, and shoot 4 at shoot 3's base.
  var plant = told([:slower, :branch, :turn_right]).with_sugar(10_000)
  plant.wait(2 * 8)
  tell(edit plant, [:grip, :branch, :branch, :pick(1)])
  expect plant.obey(:prune, grove) == :would_strand(2)

  tell(edit plant, [:pick(each(2, 3)), :prune, :pick(1)])
  expect plant.obey(:prune, grove) == :would_strand(2)
}

test "a shoot can't be left on a loose stem that happens to pass through its base" {
  // Shoot 2 grows up along shoot 1, which may yet sag unless it has gripped.
  has_gripped = each(false, true)
  var plant = told([:slower, :branch]).with_sugar(10_000)
  plant.wait(2 * 8)
  tell(edit plant, [:grip, :branch])
  if has_gripped { tell(edit plant, [:pick(0), :grip]) }
  tell(edit plant, [:pick(1)])
  expect plant.obey(:prune, grove) == if has_gripped { none } else { :would_strand(2) }
}

test "whatever is pressed, each shoot stays on its fork, can grip, and is safe to leave" (
  seed: u32,
) {
  var plant = Plant.new(root), rng = random.new(seed), forks: List<Point> = [root]
  commands = each(key_sets)
  for _ in 0..600 {
    command = commands[rng.below(commands.size)]
    (steered, parent) = (plant.steered, copy plant.steered_shoot().stem)
    is_obeyed = plant.obey(command, grove) is none
    if is_obeyed and command is :branch {
      aloft = parent.grips.last_where(node => parent.nodes[node].y > 0) else 0
      forks.push(parent.nodes[aloft])
    }

    if is_obeyed and command is :prune { _ = forks.remove(steered) }
    for i in 1..forks.size {
      expect plant.shoots[..i].any(older => older.stem.nodes.has(forks[i]))
    }

    lengths = plant.lengths()
    plant.wait(1, rays: rng.below(if seed % 2 == 0 { 10 } else { 120 }))
    expect plant.shoots.map(shoot => shoot.stem.nodes[0]) == forks
    expect plant.sugar >= 60 * plant.shoots.count(shoot => shoot.stem.loose_length() > 0)
    for i, shoot in plant.shoots {
      if i != plant.steered and plant.lengths()[i] > lengths[i] {
        expect shoot.stem.weight() <= 24 and shoot.stem.nodes.last_items(2).any(node => node.y > 0)
      }
    }
  }
}

test "whatever is pressed, the upkeep counts just the shoots whose tips are on the move" {
  play_at_random(ForestNumber(each(1..=8)), each(key_sets), chance: 0.2, game => {
    if game.phase is :finished { return }
    (vine, unlit) = (game.race.plants[player], after_dark_tick(game))

    // A tip that's on the move counts the ticks to its next segment, whether or not that's paid
    // for. One that only stops for a tick, to unfold a leaf that it can pay for, isn't saving.
    var expected = 0
    for i, before in vine.shoots {
      after = unlit.shoots[i]
      has_unfolded = after.stem.leaves.size > before.stem.leaves.size
      if after.ticks_waited != before.ticks_waited
          or (has_unfolded and not before.is_waiting(is_steered: i == vine.steered)) {
        expected += [0, 100, 325, 1150][Int(before.pace)]
      }
    }

    expect vine.upkeep() == expected
  })
}
