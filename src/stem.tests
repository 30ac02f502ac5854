import ./space { Heading }

const perch = Point { x: 80 * step, y: 40 * step }

fn Stem.grow(edit self, heading: Heading, segments: Int) {
  for _ in 0..segments {
    @extend(@tip().ahead(@tip().open_heading(heading)) else panic("blocked"))
  }
}

fn grown(heading: Heading, segments: Int) -> Stem {
  var stem = Stem.new(perch)
  stem.grow(heading, segments)
  stem
}

fn Stem.sagged(self, ticks: Int) -> Stem {
  var stem = self
  for _ in 0..ticks { stem.sag() }
  stem
}

test "a stem at the limit holds, and one more segment makes it sag" {
  heading = each(0, 2, 4, 12, 15)
  expect grown(heading, 28).sagged(50).nodes == grown(heading, 28).nodes
  expect grown(heading, 29).sagged(1).tip().y < grown(heading, 29).tip().y
}

test "a leaf weighs as much as four segments, unless it's behind the grip" {
  var stem = grown(4, 25)
  stem.add_leaf(0)
  expect stem.weight() == 29 and stem.sagged(1).tip().y < perch.y
  stem.grip()
  expect stem.weight() == 0 and stem.sagged(50).nodes == stem.nodes
}

test "a heavier stem sinks faster" {
  var heavy = grown(4, 29)
  heavy.add_leaf(0)
  expect heavy.sagged(10).tip().y < grown(4, 29).sagged(10).tip().y
}

test "in the end it hangs straight down from its grip" {
  expect grown(each(0, 3, 13), 30).sagged(1000).tip() == Point { x: perch.x, y: 10 * step }
}

test "a stem that lands takes root, and stops sinking" {
  var stem = grown(4, 50)
  for _ in 0..200 {
    stem.sag()
    stem.take_root()
  }

  expect stem.nodes[stem.last_grip].y == 0 and not stem.is_overloaded()
}

test "sagging never stretches a stem" (root: Point, bends: [Heading; 6], ticks: u8) {
  var stem = Stem.new(root)
  for heading in bends { stem.grow(heading, 8) }
  nodes = stem.sagged(ticks).nodes
  for i in 1..nodes.size { expect nodes[i].distance(nodes[i - 1]) <= step }
}

test "the right side of the forest doesn't prop a stem up, any more than the left does" {
  (from_side, outward) = each((0, 0), (3 * step, 1), (21 * step, 2))
  var left = Stem.new(Point { x: from_side, y: perch.y })
  var right = Stem.new(Point { x: space.width - from_side, y: perch.y })
  left.grow(space.turned(0, -outward), 30)
  right.grow(outward, 30)

  expect right.sagged(100).tip().y < right.tip().y - 15 * step
  expect right.sagged(100).nodes
    == left.sagged(100).nodes.map(node => Point { x: space.width - node.x, y: node.y })
}
