import ../app { ForestNumber }
import ../cast { player }
import ../helpers { after_dark_tick, grove, key_sets, play_at_random, root, tell }
import ../space { step }

test "each pace has its speed and its price" {
  (presses, segments, cost) = each((0, 0, 0), (1, 2, 80), (2, 4, 260), (3, 8, 920), (4, 8, 920))
  var plant = told([:slower, :slower])
  for _ in 0..presses { _ = plant.obey(:faster, grove) }
  plant.wait(16)
  expect plant.steered_shoot().stem.nodes.size == 4 + segments and plant.sugar == 1430 - cost
}

test "in the dark it stalls with enough left to grip, and light starts it again" {
  var plant = told([:faster, :faster])
  plant.wait(500)
  expect plant.steered_shoot().stem.nodes.size == 15 and plant.sugar == 165
  expect plant.obey(:grip, grove) is none and plant.sugar == 105
  plant.wait(13, rays: 5)
  expect plant.steered_shoot().stem.nodes.size == 15
  plant.wait(1, rays: 5)
  expect plant.steered_shoot().stem.nodes.size == 16
}

test "the tip waits while it saves up for a leaf, unless that's called off" {
  var plant = told([:faster, :faster])
  plant.wait(100)
  _ = plant.obey(:leaf, grove)
  plant.wait(28, rays: 5)
  expect plant.steered_shoot().stem.nodes.size == 15 and plant.steered_shoot().stem.leaves.size == 1

  is_called_off = each(false, true)
  if is_called_off { _ = plant.obey(:leaf, grove) }
  plant.wait(1, rays: 5)
  expect (plant.steered_shoot().stem.nodes.size, plant.steered_shoot().stem.leaves.size)
    == if is_called_off { (16, 1) } else { (15, 2) }
}

test "a vine that never grips falls back to the floor, and one that grips gets to the roof" {
  var careless = told([:faster]), careful = told([:faster])
  for _ in 0..20 {
    careless.wait(20, rays: 20)
    if careful.steered_shoot().stem.tip().y < space.roof {
      expect careful.obey(:grip, grove) is none
      careful.wait(20, rays: 20)
    }
  }

  expect careless.steered_shoot().stem.last_grip > 0
    and careless.steered_shoot().stem.nodes[careless.steered_shoot().stem.last_grip].y == 0
  expect careful.steered_shoot().stem.tip().y == space.roof
}

test "a vine that's steered down to the floor takes root, and isn't too heavy as it crawls" {
  // It comes down at a slant, so no step ends at a height of exactly 0.
  var plant = told([:turn_right; 6])
  plant.wait(6 * 8, rays: 20)
  expect plant.steered_shoot().heading == 4
  for _ in 0..30 {
    expect plant.steered_shoot().stem.weight() == 0
    plant.wait(8, rays: 20)
  }
}

test "of two shoots that are due, the steered one is paid for first" {
  (sugar, lengths) = each((200, [4, 1]), (199, [3, 1]), (160, [3, 1]), (159, [3, 0]))
  var plant = told([:branch])
  plant.wait(7)
  plant = plant.with_sugar(sugar)
  plant.wait(1)
  expect plant.lengths() == lengths
}

test "a steered shoot that's saving for a leaf holds up the others" {
  (sugar, leaves, left) = each((369, 0, 369), (370, 1, 120))
  var plant = told([:branch])
  plant.wait(4 * 8 - 1)
  tell(edit plant, [:leaf, :slower])
  plant = plant.with_sugar(sugar)
  plant.wait(1)
  expect plant.shoots[1].stem.leaves.size == leaves and plant.sugar == left
  expect plant.lengths() == [6, 3]

  // The one that was held up grows as soon as there's sugar for it.
  plant.wait(1, rays: if leaves == 0 { 41 } else { 40 })
  expect plant.lengths() == [7, 3]
}

test "the other shoots are served by number, and a dear one holds up a cheap one" {
  (spare, lengths) = each((114, [6, 0, 0]), (115, [7, 0, 0]), (154, [7, 0, 0]), (155, [7, 1, 0]))
  var plant = told([:faster, :faster, :branch, :branch, :slower]).with_sugar(1000)
  plant.wait(7)
  plant = plant.with_sugar(3 * grip_price + spare)
  plant.wait(1)
  expect plant.lengths() == lengths
}

test "with only a grip's price for each of two loose tips, neither grows and both can grip" {
  var plant = told([:branch])
  plant.wait(8)
  plant = plant.with_sugar(120)
  plant.wait(100)
  expect plant.lengths() == [4, 1]
  tell(edit plant, [:grip, :next_shoot, :grip])
  expect plant.sugar == 0 and plant.shoots.all(shoot => shoot.stem.weight() == 0)
}

test "a shoot that's left alone waits at a weight of 24, and grows on when it's steered" {
  var plant = told([:branch, :slower])
  plant.wait(17 * 8 + each(0, 1, 2000))
  expect plant.shoots[0].stem.weight() == 24 and plant.sugar == 450
  expect plant.shoots[0].stem.tip() == Point { x: root.x, y: 20 * step }

  tell(edit plant, [:pick(0)])
  plant.wait(5 * 8)
  expect plant.shoots[0].stem.weight() == 29 and plant.shoots[0].stem.tip().y == 25 * step
  plant.wait(1)
  expect plant.shoots[0].stem.tip().y < 25 * step
}

test "a shoot that's waiting holds up no other" {
  var plant = told([:faster, :faster, :branch, :slower])
  plant.wait(17 * 2, rays: 100)
  tell(edit plant, [:branch, :pick(1)])
  plant = plant.with_sugar(3 * grip_price + 40)
  plant.wait(8)
  expect plant.lengths() == [20, 0, 1]
}

test "left alone on the floor, a shoot waits unless it points up" {
  heading = each(0..space.heading_count)
  var plant = told([:slower, :branch])
  for _ in 0..heading { tell(edit plant, [:turn_right]) }
  tell(edit plant, [:pick(0)])
  plant.wait(400)
  segments = if heading is 0..=3 | 13..=15 { 24 } else { 0 }
  expect plant.lengths() == [3, segments] and plant.sugar == 1130 - 40 * segments
  expect plant.shoots[1].heading == heading and plant.shoots[1].pace is :creep
}

test "a shoot that's left heading down grows as far as the floor, and no farther" {
  var plant = told([:turn_right; 8])
  tell(edit plant, [:branch, :slower])
  plant.wait(400)
  expect plant.lengths() == [6, 0] and plant.shoots[0].stem.tip() == root
}

test "a shoot that falls after it's left waits where it lands" {
  var plant = told([:grip, :turn_right, :turn_right, :turn_right, :turn_right])
  while not plant.shoots[0].stem.is_overloaded() { plant.wait(1, rays: 20) }
  tell(edit plant, [:branch, :slower])
  plant.wait(400, rays: 20)
  expect plant.lengths() == [3 + 29, 0] and plant.shoots[0].stem.weight() == 0
}

test "a shoot that's waiting on the floor holds up no other, but still gets its leaf" {
  var plant = told([:turn_right; 8])
  plant.wait(3 * 8)
  tell(edit plant, [:faster, :faster, :branch, :branch, :slower])
  plant = plant.with_sugar(3 * grip_price + 40)
  plant.wait(8)
  expect plant.lengths() == [6, 1, 0]

  tell(edit plant, [:pick(0), :leaf, :pick(2)])
  plant.wait(1, rays: 250)
  expect plant.shoots[0].stem.leaves.size == 2
}

test "a leaf that a shoot was saving for comes after it's left, whatever it weighs" {
  weight = each(10, 24, 25)
  var plant = told([:branch, :slower, :pick(0)])
  plant.wait((weight - 7) * 8)
  plant = plant.with_sugar(200)
  tell(edit plant, [:leaf, :pick(1)])
  plant.wait(16, rays: 10)
  expect plant.shoots[0].stem.weight() == weight
  plant.wait(1, rays: 10)
  expect plant.shoots[0].stem.weight() == weight + 4 and not plant.shoots[0].is_budding
}

test "of two shoots from one grip, only the one that's too heavy sags" {
  var plant = told([:grip, :branch, :pick(0)])
  for (number, weight) in [(1, 28), (0, 29)] {
    tell(edit plant, [:pick(number)])
    while plant.shoots[number].stem.weight() < weight { plant.wait(1, rays: 20) }
    tell(edit plant, [:slower])
  }

  before = copy plant.shoots
  tell(edit plant, [:pick(each(0, 1))])
  plant.wait(50)
  expect plant.shoots[0].stem.tip().y < before[0].stem.tip().y and plant.shoots[1] == before[1]
  expect plant.shoots[0].stem.nodes[3] == plant.shoots[1].stem.nodes[0]
}

test "whatever is pressed, the upkeep counts just the shoots whose tips are on the move" {
  play_at_random(ForestNumber(each(1..=8)), each(key_sets), chance: 0.2, game => {
    if game.phase is :finished { return }
    (vine, unlit) = (game.race.plants[player], after_dark_tick(game))

    // A tip that's on the move counts the ticks to its next segment, whether or not that's paid
    // for. One that only stops for a tick, to unfold a leaf that it can pay for, isn't saving.
    var expected = 0
    for i, before in vine.shoots {
      after = unlit.shoots[i]
      has_unfolded = after.stem.leaves.size > before.stem.leaves.size
      if after.ticks_waited != before.ticks_waited
          or (has_unfolded and not before.is_waiting(is_steered: i == vine.steered)) {
        expected += [0, 100, 325, 1150][Int(before.pace)]
      }
    }

    expect vine.upkeep() == expected
  })
}
