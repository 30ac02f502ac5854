// The gap in the roof as it closes, and the rays that come through it.
import ./light { Ray }
import ./space { step, width }

pub const ticks_per_second = 20
pub const round_ticks = 90 * ticks_per_second

pub type Tick = Int where 0 <= it <= round_ticks
pub type GapCenter = Int where 60 * step <= it <= 100 * step

const first_gap_radius = 32 * step
pub const ray_spacing = step / 2

// The sun is drawn close, so that its rays fan out and a leaf catches more the higher it is.
pub const sun_height = 24 * step
const sun_travel = 8 * step

// A few rays slip through the leaves of the roof, so that a plant far from the gap can still live.
const fleck_spacing = 5 * step
const fleck_drift = 10

// The rays that fall in one tick while the gap is fully open, counting the flecks.
pub const most_rays = 2 * first_gap_radius / ray_spacing + width / fleck_spacing

pub data Sky { center: GapCenter, now: Tick = 0 }

// The distance from the middle of the gap to its edge.
pub fn Sky.gap_radius(self) -> Int {
  (first_gap_radius * (round_ticks - @now)).ceil_div(round_ticks)
}

pub fn Sky.is_shut(self) -> Bool { @now == round_ticks }

pub proof fn the_gap_only_narrows(earlier: Sky, later: Sky) {
  require earlier.now < later.now

  claim later.gap_radius() < earlier.gap_radius()
  claim later.is_shut() == (later.gap_radius() == 0)
}

// The light shifts twice a second. If it did on every tick, so would every row of the screen.
fn Sky.sun_time(self) -> Int { @now - @now % (ticks_per_second / 2) }

// The sun crosses from left to right in the course of a round, and the shadows swing with it.
pub fn Sky.sun_x(self) -> Int {
  @center - sun_travel / 2 + sun_travel * @sun_time() / round_ticks
}

pub proof fn the_sun_never_turns_back(earlier: Sky, later: Sky) {
  require earlier.now < later.now, earlier.center == later.center

  claim earlier.sun_x() <= later.sun_x()
}

pub fn Sky.rays(self) -> List<Ray> { @gap_rays() + @flecks() }

pub fn Sky.gap_rays(self) -> List<Ray> {
  // They come through the open gap, a spacing apart, and fill it.
  claim every ray in result { (ray.x - @center).abs() < @gap_radius() }
  claim every i in 1..result.size { result[i].x == result[i - 1].x + ray_spacing }
  claim (result.size + 2) * ray_spacing > 2 * @gap_radius()

  // Traced back, each one passes the sun, to within a fortieth of a step.
  claim every ray in result {
    (ray.x - ray.lean * sun_height / 1000 - @sun_x()).abs() < step / 40
  }

  each_side = @gap_radius() / ray_spacing
  List.filled_by(2 * each_side, i => {
    x = @center + (i - each_side) * ray_spacing + ray_spacing / 2
    Ray { x, lean: i32((x - @sun_x()) * 1000 / sun_height) }
  })
}

pub fn Sky.flecks(self) -> List<Ray> {
  // They come straight down, five steps apart, from one side of the forest to the other.
  claim result.size * 5 * step == width and every ray in result { ray.lean == 0 }
  claim every i in 1..result.size { result[i].x == result[i - 1].x + 5 * step }

  shift = @sun_time() * fleck_drift % fleck_spacing
  List.filled_by(width / fleck_spacing, i => Ray { x: i * fleck_spacing + shift, lean: 0 })
}

test "the light dwindles to the flecks" {
  expect most_rays == 128 + 32
  expect Sky { center: 80 * step }.rays().size == 128 + 32
  expect Sky { center: 80 * step, now: round_ticks / 2 }.rays().size == 64 + 32
  expect Sky { center: 80 * step, now: round_ticks }.rays().size == 32
}

test "traced back, the gap's rays all meet at the sun" (sky: Sky) {
  for ray in sky.gap_rays() {
    source = F64(ray.x) - F64(ray.lean) * 24.0
    expect (source - F64(sky.sun_x())).abs() < 24.0
  }
}

test "the sun crosses from four steps left of the gap's middle to four steps right" {
  (now, x) = each((0, 76), (round_ticks / 2, 80), (round_ticks, 84))
  expect Sky { center: 80 * step, now }.sun_x() == x * step
}

test "flecks come straight down everywhere, five steps apart" (sky: Sky) {
  flecks = sky.flecks()
  expect flecks.all(ray => ray.lean == 0)
  expect flecks[0].x < 5 * step and flecks[flecks.size - 1].x >= width - 5 * step
  for i in 1..flecks.size { expect flecks[i].x - flecks[i - 1].x == 5 * step }
}
