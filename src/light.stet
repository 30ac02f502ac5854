// Rays of sunlight, and which leaf each one feeds.
import ./space { X, Y, roof }

// A ray comes through the roof at `x`, and goes `lean` to the right for each 1000 that it falls.
pub data Ray { x: X, lean: i32 }

// A leaf as the light sees it: a level strip from `left` up to, but not including, `right`.
pub data Blade { plant: Size, left: Int, right: Int, y: Y, opened: Size }

pub fn Ray.x_at(self, y: Y) -> Int { @x + Int(@lean) * (roof - y) / 1000 }

pub fn Ray.meets(self, blade: Blade) -> Bool { blade.left <= @x_at(blade.y) < blade.right }

// Of two leaves at the same height, the newer lies on top. So no place is safe from shade.
pub fn Blade.is_above(self, other: Blade) -> Bool {
  @y > other.y or (@y == other.y and @opened > other.opened)
}

// Returns the position of the first blade that the ray meets, or none if it reaches the floor.
pub fn Ray.first_blade(self, blades: [Blade]) -> Size? {
  claim (result is none) == every blade in blades { not @meets(blade) }
  claim if result is some(first) { first < blades.size and @meets(blades[first]) }
  claim if result is some(first) {
    every blade in blades { not (@meets(blade) and blade.is_above(blades[first])) }
  }

  // Light never passes through a leaf to feed a lower one.
  claim if result is some(first) {
    every blade in blades { blade.y <= blades[first].y or not @meets(blade) }
  }

  // Of blades that lie together, the one that's listed first gets the ray.
  claim if result is some(first) {
    every i in 0..first { not @meets(blades[i]) or blades[first].is_above(blades[i]) }
  }

  var first: Size? = none
  for i, blade in blades {
    if not @meets(blade) { continue }
    if first is some(top) and not blade.is_above(blades[top]) { continue }
    first = i
  }

  first
}

// Returns the plant that the ray feeds, if any.
pub fn Ray.feeds(self, blades: [Blade]) -> Size? { blades[try @first_blade(blades)].plant }

// Returns how many rays each plant catches.
pub fn harvest(rays: [Ray], blades: [Blade], plant_count: Size) -> List<Int> {
  require every blade in blades { blade.plant < plant_count }

  claim result.size == plant_count
  claim every plant in 0..plant_count {
    result[plant] == rays.count(ray => ray.feeds(blades) == some(plant))
  }

  // No ray is counted twice.
  claim result.sum() <= rays.size

  var caught = List.filled(plant_count, 0)
  for i, ray in rays {
    invariant caught.size == plant_count and caught.sum() <= i

    if ray.feeds(blades) is some(plant) { caught[plant] += 1 }
  }

  caught
}
