import ./space { step }

fn blade(plant: Size, left: Int, right: Int, height: Int, opened: Size = 0) -> Blade {
  Blade { plant, left: left * step, right: right * step, y: height * step, opened }
}

// Ten rays that fall straight down, a step apart.
fn noon() -> List<Ray> { List.filled_by(10, i => Ray { x: i * step, lean: 0 }) }

test "a higher leaf shades a lower one, in whichever order they're listed" {
  (low, high) = (blade(0, 0, 6, 10), blade(1, 4, 8, 20))
  expect harvest(noon(), [low, high], 2) == [4, 4]
  expect harvest(noon(), [high, low], 2) == [4, 4]
}

test "a plant gains nothing from a leaf in its own shade" {
  expect harvest(noon(), [blade(0, 0, 6, 10), blade(0, 0, 6, 20)], 1) == [6]
}

test "at the same height, the newer leaf gets the ray" {
  expect harvest(noon(), [blade(0, 0, 6, 72, opened: 1), blade(1, 0, 6, 72, opened: 2)], 2)
    == [0, 6]
  expect harvest(noon(), [blade(0, 0, 6, 72, opened: 2), blade(1, 0, 6, 72, opened: 1)], 2)
    == [6, 0]
}

test "twin leaves still get a ray only once" {
  expect harvest(noon(), [blade(0, 0, 6, 10), blade(1, 0, 6, 10)], 2) == [6, 0]
}

test "a slanting ray meets what's on its path, and not what's under its start" {
  ray = Ray { x: 50 * step, lean: -500 }
  expect ray.x_at(roof) == 50 * step and ray.x_at(0) == 14 * step
  expect ray.feeds([blade(0, 46, 54, 40), blade(1, 16, 24, 12)]) == 1
}

expect harvest(noon(), [], 2) == [0, 0] and harvest([], [blade(0, 0, 6, 10)], 1) == [0]
