// The trees of one round, and where their bark can be gripped.
import random { Rng }
import ./sky { GapCenter }
import ./space { Point, roof, step, width }

// How far from bark a tip can be, and still grip it.
pub const tendril_reach = 2 * step

// `fallen` is what's left of the giant whose fall made the gap.
pub type Wood = trunk | bough | fallen

pub type Radius = Int where 0 <= it <= width

// A straight piece of wood that tapers from one end to the other.
pub data Limb { wood: Wood, from: Point, to: Point, from_radius: Radius, to_radius: Radius }
  where from != to

pub fn Limb.length(self) -> Int { @from.distance(@to) }

// Returns the middle of the limb and its radius, this far from its start.
pub fn Limb.section(self, along: Int) -> (Point, Int) {
  length = @length()
  middle = Point.nearest(
    @from.x + (@to.x - @from.x) * along / length,
    @from.y + (@to.y - @from.y) * along / length,
  )

  (middle, @from_radius + (@to_radius - @from_radius) * along / length)
}

// Returns how far the point is from the limb's bark. It's negative in front of the limb.
pub fn Limb.clearance(self, point: Point) -> Int {
  length = @length()
  overlap = (point.x - @from.x) * (@to.x - @from.x) + (point.y - @from.y) * (@to.y - @from.y)
  (middle, radius) = @section((overlap / length).clamp(0, length))
  point.distance(middle) - radius
}

pub data Forest { center: GapCenter, limbs: List<Limb> = [] }

pub fn Forest.is_in_reach(self, point: Point) -> Bool {
  claim never panics

  @limbs.any(limb => limb.clearance(point) <= tendril_reach)
}

// The places where seedlings come up: one on each side of the two trunks that flank the gap.
pub fn Forest.seedbeds(self) -> List<Point> {
  [-41, -20, 20, 41].map(offset => Point { x: @center + offset * step, y: 0 })
}

// Trunks stand on both sides of the gap, close enough to cross between. Nothing tall stands under
// it, so the best light can only be reached by leaning out from a bough.
pub fn Forest.generate(edit rng: Rng) -> Forest {
  var forest = Forest { center: steps_between(edit rng, 72, 88) }
  for outward in [-1, 1] {
    for rank, offset in [31, 53, 74] {
      x = forest.center + outward * steps_between(edit rng, offset - 2, offset + 2)
      if 0 <= x <= width {
        forest.add_tree(edit rng, x, -outward, is_beside_gap: rank == 0)
      }
    }
  }

  forest.add_fallen_giant(edit rng)
  forest
}

fn Forest.add_tree(edit self, edit rng: Rng, x: Int, inward: Int, is_beside_gap: Bool) {
  radius = rng.between(2200, 3000)
  trunk = Limb {
    wood: :trunk,
    from: Point.nearest(x, 0),
    to: Point.nearest(x - inward * steps_between(edit rng, -2, 6), roof),
    from_radius: radius,
    to_radius: radius * 2 / 3,
  }

  for height in [18, 33, 48] {
    (fork, _) = trunk.section(steps_between(edit rng, height - 3, height + 3))
    across = if is_beside_gap {
      inward * steps_between(edit rng, 13, 19)
    } else {
      (2 * rng.below(2) - 1) * steps_between(edit rng, 7, 11)
    }

    end = Point.nearest(fork.x + across, fork.y + steps_between(edit rng, 4, 8))
    @limbs.push(Limb { wood: :bough, from: fork, to: end, from_radius: 1300, to_radius: 800 })
  }

  @limbs.push(trunk)
}

fn Forest.add_fallen_giant(edit self, edit rng: Rng) {
  x = @center + steps_between(edit rng, -3, 3)
  fell = 2 * rng.below(2) - 1

  // The log, and then the stump, as three splinters of different heights.
  @limbs.push(Limb {
    wood: :fallen,
    from: Point.nearest(x + fell * 9 * step, 4 * step),
    to: Point.nearest(x + fell * 62 * step, step),
    from_radius: 3600,
    to_radius: 2000,
  })

  for splinter, height in [20, 14, 9] {
    offset = fell * (splinter - 1) * 3 * step
    @limbs.push(Limb {
      wood: :fallen,
      from: Point.nearest(x + offset, 0),
      to: Point.nearest(x + offset, steps_between(edit rng, height, height + 4)),
      from_radius: 3400,
      to_radius: 800,
    })
  }
}

fn steps_between(edit rng: Rng, low: Int, high: Int) -> Int { rng.between(low * step, high * step) }
