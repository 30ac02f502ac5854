import ./forest { Limb }
import ./space { step }

const root = Point { x: 80 * step, y: 0 }
const clearing = Forest { center: 80 * step }

// A trunk stands right behind the seedling.
const grove = Forest {
  center: 80 * step,
  limbs: [
    Limb {
      wood: :trunk,
      from: root,
      to: Point { x: root.x, y: space.roof },
      from_radius: step,
      to_radius: step,
    },
  ],
}

fn Plant.wait(edit self, ticks: Int, rays: Size = 0) {
  for _ in 0..ticks { @live(rays, 1) }
}

fn told(commands: [Command]) -> Plant {
  var plant = Plant.new(root)
  for command in commands { expect plant.obey(command, grove) is none }
  plant
}

test "each pace has its speed and its price" {
  (presses, segments, cost) = each((0, 0, 0), (1, 2, 80), (2, 4, 260), (3, 8, 920), (4, 8, 920))
  var plant = told([:slower, :slower])
  for _ in 0..presses { _ = plant.obey(:faster, grove) }
  plant.wait(16)
  expect plant.steered_shoot().stem.nodes.size == 4 + segments and plant.sugar == 1430 - cost
}

test "the tip goes where it's steered" {
  var plant = told([:turn_left, :turn_right, :turn_right, :turn_right, :turn_right, :turn_right])
  plant.wait(16)
  expect plant.steered_shoot().stem.tip() == Point { x: 82 * step, y: 3 * step }
}

test "in the dark it stalls with enough left to grip, and light starts it again" {
  var plant = told([:faster, :faster])
  plant.wait(500)
  expect plant.steered_shoot().stem.nodes.size == 15 and plant.sugar == 165
  expect plant.obey(:grip, grove) is none and plant.sugar == 105
  plant.wait(13, rays: 5)
  expect plant.steered_shoot().stem.nodes.size == 15
  plant.wait(1, rays: 5)
  expect plant.steered_shoot().stem.nodes.size == 16
}

test "a grip needs bark, and isn't paid for twice" {
  var plant = Plant.new(root)
  expect plant.obey(:grip, clearing) == :no_bark and plant.steered_shoot().stem.load() == 7
  expect plant.obey(:grip, grove) is none and plant.steered_shoot().stem.load() == 0
  expect plant.obey(:grip, grove) == :already_gripping and plant.sugar == 1430 - 60
}

test "a leaf needs some bare stem" {
  var plant = Plant.new(root)
  plant.wait(16)
  expect plant.obey(:leaf, grove) == :leaf_too_close
  plant.wait(8)
  expect plant.obey(:leaf, grove) is none
  plant.wait(1)
  expect plant.steered_shoot().stem.leaves.map(leaf => (leaf.node, leaf.side))
    == [(3, :right), (6, :left)]
}

test "the tip waits while it saves up for a leaf, unless that's called off" {
  var plant = told([:faster, :faster])
  plant.wait(100)
  _ = plant.obey(:leaf, grove)
  plant.wait(28, rays: 5)
  expect plant.steered_shoot().stem.nodes.size == 15 and plant.steered_shoot().stem.leaves.size == 1

  is_called_off = each(false, true)
  if is_called_off { _ = plant.obey(:leaf, grove) }
  plant.wait(1, rays: 5)
  expect (plant.steered_shoot().stem.nodes.size, plant.steered_shoot().stem.leaves.size)
    == if is_called_off { (16, 1) } else { (15, 2) }
}

test "a vine that never grips falls back to the floor, and one that grips gets to the roof" {
  var careless = told([:faster]), careful = told([:faster])
  for _ in 0..20 {
    careless.wait(20, rays: 20)
    if careful.steered_shoot().stem.tip().y < space.roof {
      expect careful.obey(:grip, grove) is none
      careful.wait(20, rays: 20)
    }
  }

  expect careless.steered_shoot().stem.last_grip > 0
    and careless.steered_shoot().stem.nodes[careless.steered_shoot().stem.last_grip].y == 0
  expect careful.steered_shoot().stem.tip().y == space.roof
}

test "a vine that's steered down to the floor takes root, and isn't too heavy as it crawls" {
  // It comes down at a slant, so no step ends at a height of exactly 0.
  var plant = told([:turn_right; 6])
  plant.wait(6 * 8, rays: 20)
  expect plant.steered_shoot().heading == 4
  for _ in 0..30 {
    expect plant.steered_shoot().stem.load() == 0
    plant.wait(8, rays: 20)
  }
}
