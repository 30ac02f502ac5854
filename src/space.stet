// Places and directions in the forest, which is seen from the side. x runs from left to right, and
// y runs up from the floor.

// The length of one segment of a stem. Other lengths are written as multiples of it.
pub const step = 1000
pub const width = 160 * step
pub const roof = 72 * step

pub type X = Int where 0 <= it <= width
pub type Y = Int where 0 <= it <= roof
pub data Point { x: X, y: Y }

// Returns the place in the forest that's nearest to these coordinates.
pub fn Point.nearest(x: Int, y: Int) -> Point {
  Point { x: x.clamp(0, width), y: y.clamp(0, roof) }
}

pub fn Point.distance(self, other: Point) -> Int {
  (across, up) = (other.x - @x, other.y - @y)
  (across * across + up * up).isqrt()
}

// The distance between two places, squared, so that claims about it are exact.
pub spec fn squared_distance(from: Point, to: Point) -> Int {
  (to.x - from.x) * (to.x - from.x) + (to.y - from.y) * (to.y - from.y)
}

// Their distance, rounded down, is a step or less.
pub spec fn is_within_step(from: Point, to: Point) -> Bool {
  squared_distance(from, to) < (step + 1) * (step + 1)
}

pub proof fn each_way_is_within_step(from: Point, to: Point) {
  require is_within_step(from, to)

  claim (to.x - from.x).abs() <= step and (to.y - from.y).abs() <= step
}

// They're a step apart, to within a thousandth.
pub spec fn is_one_step(from: Point, to: Point) -> Bool {
  (step - 1) * (step - 1) <= squared_distance(from, to) and is_within_step(from, to)
}

pub const heading_count = 16

// A point of the compass. 0 is straight up, and they go clockwise.
pub type Heading = Int where 0 <= it < heading_count

// How far one step climbs on each heading.
const rises = [1000, 924, 707, 383, 0, -383, -707, -924, -1000, -924, -707, -383, 0, 383, 707, 924]

// Turns clockwise, or the other way if `notches` is negative.
pub fn turned(heading: Heading, notches: Int) -> Heading {
  (heading + notches).floor_mod(heading_count)
}

// Returns how far one step on this heading goes to the right, and how far up.
pub fn stride(heading: Heading) -> (Int, Int) { (rises[turned(heading, -4)], rises[heading]) }

// Returns the place that's one step away, or none if that's outside the forest. A step that would
// go through the floor from above lands on it, and goes farther sideways to keep its length.
pub fn Point.ahead(self, heading: Heading) -> Point? {
  claim if result is some(next) { is_one_step(self, next) }

  (across, up) = stride(heading)
  if 0 < @y < -up {
    reach = (step * step - @y * @y).isqrt()
    is_leftward = if across == 0 { @x >= width / 2 } else { across < 0 }
    return Point { x: try X.of(if is_leftward { @x - reach } else { @x + reach }), y: 0 }
  }

  Point { x: try X.of(@x + across), y: try Y.of(@y + up) }
}

// How many notches apart two headings are, the shorter way around.
spec fn notches_apart(one: Heading, other: Heading) -> Int {
  min((one - other).abs(), heading_count - (one - other).abs())
}

// Returns the heading nearest to this one that has room for a step, so that a tip slides along the
// roof, the floor or a side.
pub fn Point.open_heading(self, wanted: Heading) -> Heading {
  claim result == wanted or @ahead(wanted) is none
  claim @ahead(result) is not none
  claim every other: Heading {
    @ahead(other) is none or notches_apart(wanted, result) <= notches_apart(wanted, other)
  }

  inward = if (@x < width / 2) == (@y > roof / 2) { 1 } else { -1 }
  for notches in 0..=heading_count / 2 {
    for heading in [turned(wanted, notches * inward), turned(wanted, -notches * inward)] {
      if @ahead(heading) is not none { return heading }
    }
  }

  panic("the forest is more than a step wide")
}

expect stride(0) == (0, step) and stride(4) == (step, 0) and stride(10) == (-707, -707)
expect turned(0, -1) == 15 and turned(15, 1) == 0
expect Point { x: 5000, y: roof }.open_heading(0) == 4
expect Point { x: width - 5000, y: roof }.open_heading(0) == 12
expect Point { x: 5000, y: 0 }.open_heading(9) == 12
expect Point { x: 5000, y: 600 }.ahead(each(6, 7, 8)) == Point { x: 5800, y: 0 }
expect Point { x: width - 5000, y: 600 }.ahead(each(8, 9, 10)) == Point { x: width - 5800, y: 0 }

test "from anywhere, there's a full step to take" (from: Point, wanted: Heading) {
  heading = from.open_heading(wanted)
  next = from.ahead(heading) else panic("it's blocked")
  expect step - 1 <= from.distance(next) <= step
  if from.ahead(wanted) is not none { expect heading == wanted }
}

test "a step goes the way that the compass points" {
  heading = each(0..heading_count)
  angle = (22.5 * F64(heading)).to_radians()
  (across, up) = stride(heading)
  expect F64(across) == (1000.0 * angle.sin()).round() and F64(up) == (1000.0 * angle.cos()).round()
}

test "at a side or in a corner, a tip turns no more than it has to" {
  from = Point {
    x: each(0, 500, 5000, width - 500, width),
    y: each(0, 500, 5000, roof - 500, roof),
  }

  for wanted in 0..heading_count {
    turns = (from.open_heading(wanted) - wanted).abs()
    for notches in 0..min(turns, heading_count - turns) {
      expect from.ahead(turned(wanted, notches)) is none
      expect from.ahead(turned(wanted, -notches)) is none
    }
  }
}
