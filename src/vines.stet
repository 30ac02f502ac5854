// Draws the vines, and says how each one looks.
import ./camera { Camera }
import ./canvas { Canvas, Rgb, rgb }
import ./cast { Racer, player }
import ./light { Blade }
import ./plant { Plant }
import ./round { Round }
import ./shoot { Shoot }
import ./space { Heading, Point }
import ./stem { Side }

// How a racer's vine is drawn. `ink` is for drawing on paper.
pub data Look { tip: Char, color: Rgb, ink: Rgb }

pub fn look_of(who: Size) -> Look { looks(Racer.all[who]) }

table looks(racer: Racer) -> Look {
  :player   => Look { tip: '@', color: rgb(0x8cff5a), ink: rgb(0x14780a) }
  :ivy      => Look { tip: 'I', color: rgb(0x5ac8ff), ink: rgb(0x145ab4) }
  :bindweed => Look { tip: 'B', color: rgb(0xff8cd2), ink: rgb(0xa0288c) }
  :fig      => Look { tip: 'F', color: rgb(0xffaa46), ink: rgb(0xbe5a00) }
}

const alarm = rgb(0xff4040)
const strain = rgb(0xfff040)
const gloom = rgb(0x18201c)
const white = rgb(0xffffff)

// Where B would branch.
pub const fork_mark = '◆'
const shoot_numbers = ['1', '2', '3', '4', '5']

// Points to the side that the next leaf will come out on.
pub table bud_mark(side: Side) -> Char {
  :left  => '‹'
  :right => '›'
}

// The stem is close enough to the limit that the player should be looking for bark.
pub fn is_straining(shoot: Shoot) -> Bool { 4 * shoot.stem.weight() >= 3 * stem.weight_limit }

// Draws the race as it's being run. Leaves that the gap doesn't light are dull, and a sagging stem
// is red.
pub fn draw_live(edit picture: Canvas, lens: Camera, race: Round) {
  // The player comes last, so as to be in front.
  for who, vine in reverse race.plants {
    color = look_of(who).color
    held = color.mix(gloom, 0.35)
    for shoot in vine.shoots {
      is_warned = who == player and is_straining(shoot)
      loose = if shoot.stem.is_overloaded() { alarm } else if is_warned { strain } else { color }
      draw_stem(edit picture, lens, shoot, held, loose)
    }
  }

  blades = race.blades()
  lit = Set.of(race.sky.gap_rays().filter_map(ray => ray.first_blade(blades)))
  for i, blade in reverse blades {
    color = look_of(blade.plant).color
    draw_leaf(edit picture, lens, blade, if lit.has(i) { color } else { color.mix(gloom, 0.55) })
  }

  draw_hints(edit picture, lens, race)
  for who, vine in reverse race.plants { draw_tips(edit picture, lens, vine, who) }
}

// The steered tip comes last, so as to be in front.
fn draw_tips(edit picture: Canvas, lens: Camera, vine: Plant, who: Size) {
  look = look_of(who)
  color = look.color.mix(white, 0.6)
  for i, shoot in reverse vine.shoots {
    glyph = if who == player { shoot_numbers[i] } else { look.tip }
    picture.mark(lens.cell_of(shoot.stem.tip()), glyph, color)
  }

  picture.mark(lens.cell_of(vine.steered_shoot().stem.tip()), look.tip, color)
}

// Shows the player what the keys would do.
fn draw_hints(edit picture: Canvas, lens: Camera, race: Round) {
  vine = race.plants[player]
  shoot = vine.steered_shoot()
  (column, row) = lens.cell_of(shoot.stem.tip())
  side = shoot.stem.next_side()
  picture.mark((column + if side is :left { -1 } else { 1 }, row), bud_mark(side), white)

  var marked = race.plants.flat_map(each => each.shoots.map(other => other.stem.tip()))
  if vine.branch_price() is not none {
    picture.mark(lens.cell_of(shoot.stem.fork()), fork_mark, white)
    marked.push(shoot.stem.fork())
  }

  draw_aim(edit picture, lens, shoot, marked)
}

pub fn draw_stem(edit picture: Canvas, lens: Camera, shoot: Shoot, held: Rgb, loose: Rgb) {
  nodes = shoot.stem.nodes
  for i in 1..nodes.size {
    color = if i <= shoot.stem.last_grip { held } else { loose }
    picture.line(lens.dot_of(nodes[i - 1]), lens.dot_of(nodes[i]), color)
  }

  // A grip is a knot in the stem.
  for node in shoot.stem.grips {
    (x, y) = lens.dot_of(nodes[node])
    picture.line((x - 1, y), (x + 1, y), held)
    picture.line((x, y - 1), (x, y + 1), held)
  }
}

// A leaf is pointed at both ends, and fullest in the middle.
pub fn draw_leaf(edit picture: Canvas, lens: Camera, blade: Blade, color: Rgb) {
  (left, y) = lens.dot(blade.left, blade.y)
  (right, _) = lens.dot(blade.right, blade.y)
  for x in left..=right {
    along = F64(x - left) / F64(max(right - left, 1))
    depth = F64(blade.right - blade.left) * lens.up * along * (1.0 - along)
    (above, below) =
      ((depth * 0.95).round().to_int_clamped(0, 99), (depth * 0.65).round().to_int_clamped(0, 99))
    picture.line((x, y - above), (x, y + below), color)
  }
}

// There are twice as many headings as arrows. Those in between get the slanting one, so a straight
// arrow always means that the tip is exactly upright or level.
table arrow_for(heading: Heading) -> Char {
  0       => '↑'
  1..=3   => '↗'
  4       => '→'
  5..=7   => '↘'
  8       => '↓'
  9..=11  => '↙'
  12      => '←'
  13..=15 => '↖'
}

// An arrow ahead of the tip shows where it's going. Its place is finer than its shape. It keeps out
// of the cells of the `marked` places, which include the tip.
fn draw_aim(edit picture: Canvas, lens: Camera, shoot: Shoot, marked: [Point]) {
  (tip, (across, up)) = (shoot.stem.tip(), space.stride(shoot.heading))
  taken = marked.map(place => lens.cell_of(place))

  // It stops at the floor and the sides. If that cell is taken, it goes in the next free one.
  var cell = lens.cell((tip.x + 6 * across).clamp(0, space.width), max(tip.y + 6 * up, 0))
  while taken.has(cell) {
    cell.0 += if tip.x < space.width / 2 { 1 } else { -1 }
  }

  picture.mark(cell, arrow_for(shoot.heading), white)
}
