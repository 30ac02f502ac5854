import ../helpers { clearing, grove, root, tell }
import ../space { step }

test "the tip goes where it's steered" {
  var plant = told([:turn_left, :turn_right, :turn_right, :turn_right, :turn_right, :turn_right])
  plant.wait(16)
  expect plant.steered_shoot().stem.tip() == Point { x: 82 * step, y: 3 * step }
}

test "a command acts on the steered shoot alone" {
  var plant = told([:branch, :branch]).with_sugar(1000)
  plant.wait(3 * 8)
  tell(edit plant, [:pick(1)])
  before = copy plant.shoots
  tell(edit plant, [each(Command.turn_left, :turn_right, :faster, :slower, :grip, :leaf)])
  expect [0, 1, 2].map(i => plant.shoots[i] == before[i]) == [true, false, true]
}

test "a grip needs bark, and isn't paid for twice" {
  var plant = Plant.new(root)
  expect plant.obey(:grip, clearing) == :no_bark and plant.steered_shoot().stem.weight() == 7
  expect plant.obey(:grip, grove) is none and plant.steered_shoot().stem.weight() == 0
  expect plant.obey(:grip, grove) == :already_gripping and plant.sugar == 1430 - 60
}

test "a leaf needs some bare stem" {
  var plant = Plant.new(root)
  plant.wait(16)
  expect plant.obey(:leaf, grove) == :leaf_too_close
  plant.wait(8)
  expect plant.obey(:leaf, grove) is none
  plant.wait(1)
  expect plant.steered_shoot().stem.leaves.map(leaf => (leaf.node, leaf.side))
    == [(3, :right), (6, :left)]
}

test "a new shoot's first leaf is three segments out, on the right, whatever its parent's was" {
  var plant = Plant.new(root)
  plant.wait(3 * 8)
  if each(false, true) { tell(edit plant, [:leaf]) }
  plant.wait(1)
  tell(edit plant, [:branch])
  plant.wait(2 * 8, rays: 20)
  expect plant.obey(:leaf, grove) == :leaf_too_near_base
  for ticks in [8, 1 + 3 * 8] {
    plant.wait(ticks, rays: 20)
    tell(edit plant, [:leaf])
  }

  plant.wait(1)
  expect plant.shoots[1].stem.leaves.map(leaf => (leaf.node, leaf.side))
    == [(3, :right), (6, :left)]
}

test "a seedling can pay for two new shoots, which start at its root" {
  var plant = told([:turn_left, :faster])
  for (steered, sugar) in [(1, 1130), (2, 530)] {
    tell(edit plant, [:branch])
    sprout = plant.steered_shoot()
    expect plant.sugar == sugar and plant.steered == steered and plant.shoots.size == steered + 1
    expect sprout.stem.nodes == [root] and sprout.stem.weight() == 0
    expect sprout.heading == 0 and sprout.pace is :creep
  }

  before = plant
  expect plant.obey(:branch, grove) == :too_poor_to_branch(1440) and plant == before
}

test "a branch leaves a grip's price for every shoot, counting the new one" {
  var poor = Plant.new(root).with_sugar(419), enough = Plant.new(root).with_sugar(420)
  expect poor.obey(:branch, grove) == :too_poor_to_branch(420) and poor.sugar == 419
  expect enough.obey(:branch, grove) is none and enough.sugar == 120
}

test "480 sugar is just enough for five shoots, and nothing buys a sixth" {
  var plant = Plant.new(root).with_sugar(4800), poor = Plant.new(root).with_sugar(4799)
  tell(edit plant, [:branch; 4])
  expect plant.sugar == 300 and plant.shoots.size == 5
  tell(edit poor, [:branch; 3])
  expect poor.obey(:branch, grove) == :too_poor_to_branch(2700) and poor.shoots.size == 4

  plant = plant.with_sugar(each(300, 10_000))
  before = plant
  expect plant.obey(:branch, grove) == :too_many_shoots and plant == before
}

test "after a fall, a branch starts at the last grip on bark" {
  var plant = Plant.new(root)
  plant.wait(7 * 8)
  tell(edit plant, [:grip, :turn_right, :turn_right, :turn_right, :turn_right])
  while plant.shoots[0].stem.tip().y > 0 { plant.wait(1, rays: 20) }
  expect plant.shoots[0].stem.weight() == 0

  // The second has no grip of its own to branch from, so the third starts at its base.
  tell(edit plant, [:branch])
  plant.wait(16, rays: 20)
  tell(edit plant, [:branch])
  expect plant.shoots[each(1, 2)].stem.nodes[0] == Point { x: root.x, y: 10 * step }
}

test "a cut is free, and the next branch costs what the cut shoot did" {
  var plant = told([:branch, :prune])
  expect plant.shoots == Plant.new(root).shoots and plant.steered == 0
  expect plant.sugar == 1130 and plant.branch_price() == 300

  before = plant
  expect plant.obey(:prune, grove) == :first_shoot and plant == before
  tell(edit plant, [:branch])
  expect plant.sugar == 830 and plant.steered == 1
}

test "shoot 1 can't be cut, even when there are others" {
  var plant = told([:branch, :pick(0)])
  before = plant
  expect plant.obey(:prune, grove) == :first_shoot and plant == before
}

test "the shoots after a cut move down one number, just as they were" {
  var plant = Plant.new(root).with_sugar(10_000)
  for order in [Command.turn_left, :turn_right, :faster, :slower] {
    tell(edit plant, [:pick(0), :grip, :branch, order])
    plant.wait(8)
  }

  plant = plant.with_sugar(3000)
  before = copy plant.shoots
  tell(edit plant, [:pick(2), :prune])
  expect plant.steered == 0 and plant.shoots == [0, 1, 3, 4].map(i => before[i])
  tell(edit plant, [:pick(4)])
  expect plant.steered == 0
  tell(edit plant, [:branch])
  expect plant.sugar == 600 and plant.steered == 4
}

test "a cut frees the sugar kept for its grip, and the leaf that it was saving for never comes" {
  var plant = told([:branch])
  plant.wait(3 * 8)
  plant = plant.with_sugar(120)
  tell(edit plant, [:leaf])
  plant.wait(100)
  expect plant.lengths() == [6, 3]

  tell(edit plant, [:prune])
  plant.wait(100)
  expect plant.lengths() == [7] and plant.sugar == 80 and plant.leaf_count() == 1
}

test "a shoot that another grows from can't be cut until that one is" {
  var plant = told([:slower, :branch, :turn_right]).with_sugar(10_000)
  plant.wait(2 * 8)
  tell(edit plant, [:grip])
  if each(false, true) { tell(edit plant, [:pick(0), :branch, :pick(1)]) }
  tell(edit plant, [:branch, :pick(1)])

  (before, child) = (plant, plant.shoots.size - 1)
  expect plant.obey(:prune, grove) == :would_strand(child) and plant == before
  tell(edit plant, [:pick(child), :prune, :pick(1), :prune])
  expect plant.shoots.size == child - 1
}

test "two shoots from one fork don't hold each other up, and either can be cut" {
  // Shoot 3 begins at shoot 2's grip, and shoot 4 at shoot 3's base.
  var plant = told([:slower, :branch, :turn_right]).with_sugar(10_000)
  plant.wait(2 * 8)
  tell(edit plant, [:grip, :branch, :branch, :pick(1)])
  expect plant.obey(:prune, grove) == :would_strand(2)

  tell(edit plant, [:pick(each(2, 3)), :prune, :pick(1)])
  expect plant.obey(:prune, grove) == :would_strand(2)
}

test "a shoot can't be left on a loose stem that happens to pass through its base" {
  // Shoot 2 grows up along shoot 1, which may yet sag unless it has gripped.
  has_gripped = each(false, true)
  var plant = told([:slower, :branch]).with_sugar(10_000)
  plant.wait(2 * 8)
  tell(edit plant, [:grip, :branch])
  if has_gripped { tell(edit plant, [:pick(0), :grip]) }
  tell(edit plant, [:pick(1)])
  expect plant.obey(:prune, grove) == if has_gripped { none } else { :would_strand(2) }
}
