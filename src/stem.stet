// The body of a vine: a chain of nodes with leaves on it, held up as far as its last grip.
import ./space { Point, is_one_step, is_within_step, step, width }

// A segment of stem weighs 1.
pub const leaf_weight = 4
pub const weight_limit = 28

pub type Side = left | right

// `opened` is the tick at which it began to unfold.
pub data Leaf { node: Size, side: Side, opened: Size }

pub type Stem {
  pub readonly nodes: List<Point>,
  pub readonly leaves: List<Leaf> = [],
  // The nodes that hold on to bark or to the floor, starting with the base.
  pub readonly grips: List<Size> = [0],
  pub readonly last_grip: Size = 0,
  // Like `last_grip`, but taking root on the floor doesn't count. It's the base if there's none.
  pub readonly last_bark_grip: Size = 0,
} where last_bark_grip <= last_grip < nodes.size
  claim every leaf in @leaves { leaf.node < @nodes.size }
  claim every i, leaf in @leaves { (leaf.side is :right) == (i % 2 == 0) }
  // It's all in one piece, and never stretches.
  claim every i in 1..@nodes.size { is_within_step(@nodes[i - 1], @nodes[i]) }
  // Nothing moves what's behind the last grip, or lets that grip go.
  claim every method {
    @last_grip >= old @last_grip
      and every i in 0..old @last_grip + 1 { @nodes[i] == (old @nodes)[i] }
  }

pub fn Stem.new(base: Point) -> Stem { Stem { nodes: [base] } }

pub fn Stem.tip(self) -> Point { @nodes[@nodes.size - 1] }

// Where a branch from this stem would start.
pub fn Stem.fork(self) -> Point { @nodes[@last_bark_grip] }

// The place is on the part of the stem that can't move.
pub fn Stem.holds(self, place: Point) -> Bool { @nodes[..@last_grip + 1].has(place) }

// The number of segments beyond the last grip.
pub fn Stem.loose_length(self) -> Int { @nodes.size - 1 - @last_grip }

// The weight of the stem and the leaves beyond the last grip.
pub fn Stem.weight(self) -> Int {
  claim result == @weight_beyond_grip()
  claim result < @nodes.size + leaf_weight * @leaves.size

  @loose_length() + leaf_weight * @leaves.count(leaf => leaf.node > @last_grip)
}

pub fn Stem.is_overloaded(self) -> Bool { @weight() > weight_limit }

pub fn Stem.extend(edit self, to: Point) {
  proved require is_within_step(@tip(), to)

  @nodes.push(to)
}

// Leaves come out on alternate sides.
pub fn Stem.next_side(self) -> Side {
  if @leaves.size % 2 == 0 { :right } else { :left }
}

pub fn Stem.add_leaf(edit self, now: Size) {
  // A leaf adds weight, unless it's at the grip.
  claim if @loose_length() > 0 { @weight() > old @weight() } else { @weight() == old @weight() }

  @leaves.push(Leaf { node: @nodes.size - 1, side: @next_side(), opened: now })
}

// Takes hold of the bark at the tip.
pub fn Stem.grip(edit self) {
  @hold_at(@nodes.size - 1)
  @last_bark_grip = @last_grip
}

fn Stem.hold_at(edit self, node: Size) {
  require @last_grip <= node < @nodes.size

  @last_grip = node
  @grips.push(node)
}

// The floor holds up whatever lies on it, so the last node to touch it counts as a grip.
pub fn Stem.take_root(edit self) {
  if @nodes.find_last_where(node => node.y == 0) is some(landed) and landed > @last_grip {
    @hold_at(landed)
  }
}

// What the rules count as a stem's weight. Claims use this, to keep them apart from the code.
pub spec fn Stem.weight_beyond_grip(self) -> Int {
  (@nodes.size - 1 - @last_grip) + leaf_weight * @leaves.count(leaf => leaf.node > @last_grip)
}

// **The rule of sagging,** for one tick. `after` may have grown more nodes since.
pub spec fn follows_sag_rule(before: Stem, after: [Point]) -> Bool {
  tip = before.nodes.size - 1

  after.size > tip
    and (every i in 0..before.last_grip + 1 { after[i] == before.nodes[i] })
    and (every i in 0..tip + 1 { after[i].y <= before.nodes[i].y })
    and if before.weight_beyond_grip() <= weight_limit {
      every i in 0..tip + 1 { after[i] == before.nodes[i] }
    } else {
      (after[tip].y < before.nodes[tip].y or is_lowest(before.nodes, before.last_grip, tip))
        and every i in before.last_grip + 1..tip + 1 {
          has_swung(before.nodes[i - 1], before.nodes[i], after[i - 1], after[i])
        }
    }
}

// **The shape of a sag.** A segment swings on its base like a hinge, so how far its end sinks
// decides where that goes sideways.
spec fn has_swung(base_was: Point, end_was: Point, base: Point, end: Point) -> Bool {
  drop = (end_was.y - base_was.y) - (end.y - base.y)
  is_leftward = end_was.x < base_was.x or base_was.x == width

  // It swings down by no more than 6% of a step, and only the floor can bend it back up.
  drop <= 60
    and (drop >= 0 or end.y == 0)
    // It keeps to the side that it leaned to.
    and (if is_leftward { end.x <= base.x } else { end.x >= base.x })
    // It's a step long, unless it's squeezed against a side of the forest.
    and (is_one_step(base, end) or (is_within_step(base, end) and (end.x == 0 or end.x == width)))
}

// This node can't sink, because it's on the floor or it hangs straight down from the grip.
spec fn is_lowest(nodes: [Point], grip: Int, node: Int) -> Bool {
  0 <= grip <= node < nodes.size
    and (nodes[node].y == 0
      or every i in grip + 1..node + 1 { nodes[i].y <= nodes[i - 1].y - step })
}

// Lets an overloaded stem sink for one tick. Each loose segment swings toward the floor, faster if
// the stem is heavier or the segment is farther out, which bends the stem into an arch.
pub fn Stem.sag(edit self) {
  claim follows_sag_rule(old self, @nodes)
  claim @nodes.size == old @nodes.size and @leaves == old @leaves
  claim @last_grip == old @last_grip and @grips == old @grips
  claim @last_bark_grip == old @last_bark_grip

  excess = @weight() - weight_limit
  if excess <= 0 { return }

  spec before = @nodes
  var base_was = @nodes[@last_grip]
  for i in @last_grip + 1..@nodes.size {
    invariant @nodes.size == before.size and base_was == before[i - 1]
    invariant every j in 0..before.size {
      if @last_grip < j < i { @nodes[j].y <= before[j].y } else { @nodes[j] == before[j] }
    }

    invariant @nodes[i - 1].y < before[i - 1].y or is_lowest(before, @last_grip, i - 1)
    invariant every j in @last_grip + 1..i {
      has_swung(before[j - 1], before[j], @nodes[j - 1], @nodes[j])
    }

    proof space.each_way_is_within_step(before[i - 1], before[i])
    was = @nodes[i]
    swing = min((4 + excess) * (6 + i - @last_grip) / 10, fastest_swing)

    // An upright segment falls to the right, unless the side of the forest would prop it up there.
    way: Side = if was.x < base_was.x or base_was.x == width { :left } else { :right }
    @nodes[i] = drooped(@nodes[i - 1], way, (was.x - base_was.x).abs(), was.y - base_was.y, swing)
    base_was = was
  }
}

// In thousandths of a radian for each tick.
const fastest_swing = 60

// Returns the end of a segment that starts at `base`, and went `across` this way and `up` before
// it swung.
fn drooped(base: Point, way: Side, across: Size, up: Int, swing: Int) -> Point {
  proved require across <= step and -step <= up <= step and 0 <= swing <= fastest_swing
  proved require base.y + up <= space.roof

  claim base.y + up - 60 <= result.y <= max(base.y + up, 0)
  claim if way is :left { result.x <= base.x } else { result.x >= base.x }
  claim is_one_step(base, result)
    or (is_within_step(base, result) and (result.x == 0 or result.x == width))
  claim if up > -step { result.y < base.y + up or result.y == 0 }

  sunk = if up > -step { max(up - max(across * swing / 1000, 1), -step) } else { up }
  rise = max(sunk, -base.y)  // It stops at the floor.
  reach = max(step * step - rise * rise, 0).isqrt()
  Point.nearest(if way is :left { base.x - reach } else { base.x + reach }, base.y + rise)
}
