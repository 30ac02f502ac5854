// Paints all that isn't a vine: the light in the air, the trees, the roof and the soil.
import random
import ./camera { Camera }
import ./canvas { Canvas, Rgb, cell_height, cell_width }
import ./forest { Forest, Limb }
import ./light { Blade, Ray }
import ./palette { Palette }
import ./round { Round }
import ./space { roof, step, width }
import ./sky { Sky }

const light_levels = 16.0

// All that the scenery depends on. No command changes any of it.
pub data Scene {
  forest: Forest,
  sky: Sky,
  blades: List<Blade>,
  columns: Size,
  rows: Size,
  colors: Palette,
}

pub fn Scene.new(race: Round, columns: Size, rows: Size, colors: Palette) -> Scene {
  Scene { forest: race.forest, sky: race.sky, blades: race.blades(), columns, rows, colors }
}

// The scenery that was painted last. Painting is most of the work of a frame, and the view runs
// several times for each key, so without this a key that's held down would stall a large screen.
pub type Backdrop { painted: (Scene, Frozen<Canvas>)? = none }
  // It's never out of date.
  claim if @painted is some((scene, picture)) { picture.value == paint(scene) }

pub fn Backdrop.new() -> Backdrop { Backdrop {} }

spec fn Backdrop.holds(self, scene: Scene) -> Bool { @painted is some((last, _)) and last == scene }

pub fn Backdrop.picture_of(edit self, scene: Scene) -> Canvas {
  claim result == paint(scene)
  claim if (old self).holds(scene) { paint never called }
  claim @holds(scene)

  if @painted is some((last, picture)) and last == scene { return picture.value }
  picture = paint(scene)
  @painted = (scene, Frozen.of(picture))
  picture
}

fn paint(scene: Scene) -> Canvas {
  (columns, rows, colors) = (scene.columns, scene.rows, scene.colors)
  lens = Camera.new(columns, rows)
  glow = sunbeams(scene, lens)
  var picture = Canvas.new(columns, rows, (column, row) => {
    (x, y) = lens.place((F64(column) + 0.5) * F64(cell_width), (F64(row) + 0.5) * F64(cell_height))
    if y > roof and (x - scene.sky.center).abs() < scene.sky.gap_radius() + 6 * step {
      colors.sunlight.mix(colors.sky, 0.2 + F64(y - roof) / F64(8 * step))
    } else {
      colors.shade.mix(colors.sunlight, glow[row * columns + column])
    }
  })

  if not colors.has_backgrounds { paint_motes(edit picture, glow, colors.sunlight) }
  for limb in scene.forest.limbs { paint_limb(edit picture, lens, limb, glow, colors) }
  paint_surroundings(edit picture, lens, scene.sky, colors)
  picture
}

// Returns how brightly each cell is lit, from 0 to about 1. It follows the same rays that feed the
// leaves, so the shadows on the screen are the real ones.
fn sunbeams(scene: Scene, lens: Camera) -> List<F64> {
  (columns, rows) = (scene.columns, scene.rows)
  var glow = List.filled(columns * rows, 0.0)
  for (rays, fans_out) in [(scene.sky.gap_rays(), true), (scene.sky.flecks(), false)] {
    for ray in rays {
      end = ray_end(ray, scene.blades)
      for half_row in 0..2 * rows {
        y = min(lens.place(0.0, F64(2 * half_row + 1)).1, roof)
        if y < end { break }

        spread = F64(sky.sun_height + roof - y) / F64(sky.sun_height)
        (breadth, strength) = if fans_out {
          (F64(sky.ray_spacing) * spread, 1.0 / spread.pow(0.8))
        } else {
          (F64(2 * step), 0.05)
        }

        middle = (lens.left + F64(ray.x_at(y)) * lens.across) / F64(cell_width)
        row_start = half_row / 2 * columns
        brighten(
          edit glow[row_start..row_start + columns],
          middle,
          breadth * lens.across / F64(cell_width),
          strength / 2.0,
        )
      }
    }
  }

  // A row is sent to the terminal again if anything in it changes, so slight changes are dropped.
  glow.map(light => (light * light_levels).round() / light_levels)
}

fn ray_end(ray: Ray, blades: [Blade]) -> Int {
  if ray.first_blade(blades) is some(first) { blades[first].y } else { 0 }
}

// Adds light to each cell of a row, by how much of it a beam covers.
fn brighten(edit row: [F64], middle: F64, breadth: F64, strength: F64) {
  (left, right) = (middle - breadth / 2.0, middle + breadth / 2.0)
  for column in left.floor().to_int_clamped(0, row.size)..right.ceil().to_int_clamped(0, row.size) {
    row[column] += strength * (min(right, F64(column + 1)) - max(left, F64(column)))
  }
}

fn paint_motes(edit picture: Canvas, glow: [F64], color: Rgb) {
  for i, light in glow {
    (column, row) = (i % picture.columns, i / picture.columns)
    if light > 0.2 and (column + row) % 2 == 0 { picture.mark((column, row), '·', color) }
  }
}

fn paint_limb(edit picture: Canvas, lens: Camera, limb: Limb, glow: [F64], colors: Palette) {
  wood = if limb.wood is :fallen { colors.dead_wood } else { colors.bark }
  margin = max(limb.from_radius, limb.to_radius)
  (left, top) = lens.dot(min(limb.from.x, limb.to.x) - margin, max(limb.from.y, limb.to.y) + margin)
  (right, bottom) =
    lens.dot(max(limb.from.x, limb.to.x) + margin, min(limb.from.y, limb.to.y) - margin)
  for half_row in max(top / 2, 0)..min(bottom / 2 + 1, 2 * picture.rows) {
    for dot_x in max(left, 0)..min(right + 1, cell_width * picture.columns) {
      (x, y) = lens.place(F64(dot_x) + 0.5, F64(2 * half_row + 1))
      if limb.clearance(space.Point.nearest(x, y)) > step / 4 { continue }

      lit = glow[half_row / 2 * picture.columns + dot_x / cell_width]
      grain = wood.mix(colors.shade, 0.3 * colors.texture() * speckle(dot_x / 2, half_row / 5))
      picture.fill(dot_x, 2 * half_row, grain.mix(colors.sunlight, 0.15 * colors.texture() * lit))
    }
  }
}

// Paints the soil, the roof, and thickets at the sides if the picture is wider than the forest.
fn paint_surroundings(edit picture: Canvas, lens: Camera, gap: Sky, colors: Palette) {
  for half_row in 0..2 * picture.rows {
    for dot_x in 0..cell_width * picture.columns {
      (x, y) = lens.place(F64(dot_x) + 0.5, F64(2 * half_row + 1))
      rough = colors.texture() * speckle(dot_x / 3, half_row / 2)

      // This is measured from the gap's edge, so that the clumps creep in along with it.
      past_edge = F64((x - gap.center).abs() - gap.gap_radius()) / F64(step)
      above = F64(y - roof) / F64(step)
      droop = min(past_edge / 8.0, 1.0) * (1.0 + 1.6 * (past_edge / 4.0).sin().abs())
      notch = (above / 2.5).sin().abs() * min(above / 3.0, F64(gap.gap_radius()) / F64(4 * step))
      if y < 0 {
        picture.fill(dot_x, 2 * half_row, colors.soil.mix(colors.shade, 0.4 * rough))
      } else if not 0 <= x <= width {
        picture.fill(dot_x, 2 * half_row, colors.foliage.mix(colors.shade, 0.5 + 0.3 * rough))
      } else if above > -droop and past_edge >= min(notch, 3.0) {
        leaves = colors.foliage.mix(colors.shade, 0.45 * rough)
        picture.fill(
          dot_x,
          2 * half_row,
          leaves.mix(colors.sunlight, colors.texture() * (0.5 - (past_edge / 2.0).floor() / 10.0)),
        )
      }
    }
  }
}

// A number from 0 to 1 that looks random, and is always the same for the same place.
fn speckle(x: Int, y: Int) -> F64 {
  var rng = random.new(x * 7919 + y)
  rng.float()
}
