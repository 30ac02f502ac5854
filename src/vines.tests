import random
import ./app { App, ForestNumber }
import ./helpers { arrow_glyphs, key_sets, piloted, play_at_random, saved_up, tell }
import ./plant { Command }
import ./sitting { Sitting }
import ./snapshot { Snapshot, large }
import ./space { step }

fn live(race: Round, size: (Size, Size) = large) -> Snapshot {
  Snapshot.of_canvas(size, (edit picture, lens) => draw_live(edit picture, lens, race))
}

test "each tip is marked with its own plant's letter" {
  race = piloted(each(1, 2), 400).race
  cells = live(race)
  expect race.plants.map(vine => cells.at(vine.steered_shoot().stem.tip()).glyph)
    == ['@', 'I', 'B', 'F']
}

test "a leaf is drawn just as wide as the strip that catches the light" {
  blade = Blade { plant: 0, left: 40 * step, right: each(41, 47) * step, y: 30 * step, opened: 0 }
  cells =
    Snapshot.of_canvas(large, (edit picture, lens) => draw_leaf(edit picture, lens, blade, white))
  (left, row) = cells.lens.cell(blade.left, blade.y)
  (right, _) = cells.lens.cell(blade.right, blade.y)
  for column in 0..large.0 {
    expect (cells.in_cell((column, row)).glyph != ' ') == (left <= column <= right)
  }
}

test "a leaf has its plant's color, which is dull unless light from the gap reaches it" {
  race = piloted(each(1, 2), 900).race
  (blades, cells) = (race.blades(), live(race))
  var lit = 0, dull = 0
  for i, blade in blades {
    // A leaf may be hidden by another that's close to it, or by a tip or the player's arrow.
    middle = (blade.left + blade.right) / 2
    neighbors = blades.count(other => {
      (other.y - blade.y).abs() < 3 * step and other.left - step < middle < other.right + step
    })

    cell = cells.on_leaf(blade)
    if neighbors > 1 or cell.style.bold { continue }

    color = look_of(blade.plant).color
    is_lit = race.sky.gap_rays().any(ray => ray.first_blade(blades) == some(i))
    expect cell.style.color == (if is_lit { color } else { color.mix(gloom, 0.55) }).color()
    if is_lit { lit += 1 } else { dull += 1 }
  }

  expect lit >= 2 and dull >= 2
}

test "the player's stem turns yellow near its limit, and red as it sags" {
  (weight, color) = each((20, look_of(player).color), (21, strain), (28, strain), (29, alarm))
  var game = App.new(1)
  game.resume()
  while game.race.plants[0].steered_shoot().stem.weight() < weight { game.tick() }

  (nodes, cells) = (game.race.plants[0].steered_shoot().stem.nodes, live(game.race))
  expect nodes[1..].all(node => cells.at(node).glyph != ' ')
  expect cells.at(nodes[nodes.size - 3]).style.color == color.color()
}

test "a rival's stem keeps its own color near its limit, and turns red as it sags" {
  (who, weight) = (each(1..4), each(21..=29))
  var rng = random.new(1)
  var race = Round.new(edit rng)
  _ = race.command(0, :slower)  // The player's stem stays light, so that a mix-up would show.
  while race.plants[who].steered_shoot().stem.weight() < weight { race.tick() }

  nodes = race.plants[who].steered_shoot().stem.nodes
  color = if weight == 29 { alarm } else { look_of(who).color }
  expect live(race).at(nodes[nodes.size - 3]).style.color == color.color()
}

test "wherever the tip is and whichever way it points, nothing hides the arrow" {
  var vine = Plant.new(space.Point { x: each(0, 2, 80, 158, 160) * step, y: each(0, 69) * step })

  // It may first go down to the floor.
  tell(edit vine, [:turn_right; 8])
  for _ in 0..8 * each(0, 2, 3) { vine.live(0, 1) }

  size = each((40, 10), (80, 21), (200, 52))
  tip = vine.steered_shoot().stem.tip()
  for _ in 0..space.heading_count {
    tell(edit vine, [:turn_right])
    cells = Snapshot.of_canvas(size, (edit picture, lens) => {
      draw_aim(edit picture, lens, vine.steered_shoot(), [tip])
    })

    // The tip's own cell is covered by its letter, and the soil by a warning.
    expect cells.at(tip).glyph == ' '
    expect cells.find(arrow_glyphs).any(((_, row)) => row <= cells.lens.cell(0, 0).1)
  }
}

test "the arrow is still shown when the tip is on the floor and points down" {
  var sitting = Sitting.new()
  _ = sitting.type_keys(" dddddddd")
  sitting.wait(3 * 8)
  expect sitting.tip().y == 0
  expect sitting.picture().find("↓").size == 1
}

test "the arrow doesn't hide the mark at the root, on any heading" {
  var sitting = Sitting.of(App.new(3))
  _ = sitting.type_keys(" ")
  while sitting.vine().shoots[0].stem.weight() < 10 { sitting.game.tick() }
  _ = sitting.type_keys("s")
  root = sitting.vine().shoots[0].stem.nodes[0]
  for _ in 0..16 {
    _ = sitting.type_keys("d")
    picture = sitting.picture()
    expect picture.at(root).glyph == '◆' and picture.at(sitting.tip()).glyph == '@'
    expect picture.find(arrow_glyphs).size == 1
  }
}

test "the steered tip is the @, and the player's others show their numbers" {
  var game = saved_up(5500)
  for notches in [-3, -1, 1, 3] {
    game.command(:branch)
    for _ in 0..notches.abs() {
      game.command(if notches < 0 { :turn_left } else { :turn_right })
    }
  }

  for _ in 0..4 * 8 { game.tick() }
  (steered, expected) = each((0, "@2345"), (2, "12@45"), (4, "1234@"))
  game.command(:pick(steered))
  cells = live(game.race)
  expect game.race.plants[0].shoots.map(shoot => cells.at(shoot.stem.tip()).glyph)
    == expected.char_list()

  // There's no sixth shoot, so there's no place to mark.
  expect game.race.plants[0].shoots.all(shoot => { cells.at(shoot.stem.fork()).glyph != fork_mark })
}

test "the @ is in front of tips that are in the same place" {
  var game = App.new(1)
  game.resume()
  for order in [Command.branch, :branch, :pick(each(1, 2))] { game.command(order) }
  expect live(game.race).at(game.race.plants[0].shoots[1].stem.tip()).glyph == '@'
}

test "the mark is just where B then branches" {
  var game = App.new(1)
  game.resume()
  has_gripped = each(false, true)
  if has_gripped { game.command(:grip) }
  for _ in 0..5 * 8 { game.tick() }
  cells = live(game.race)
  game.command(:branch)
  base = game.race.plants[0].shoots[1].stem.nodes[0]
  expect cells.at(base).glyph == '◆' and (base.y > 0) == has_gripped
}

test "a mark beside the tip shows which side the next leaf comes out on" {
  var sitting = Sitting.new()
  _ = sitting.type_keys(" " + each("", "b"))
  for _ in 0..3 {
    sitting.wait(3 * 8)
    screen = sitting.type_keys("f")
    sitting.wait(1)
    leaf = sitting.stem().leaves.last() else panic("no leaf")
    expect leaf.opened == sitting.game.race.sky.now
    (beside_tip, in_keys) = if leaf.side is :left { ("‹@", "leaf‹") } else { ("@›", "leaf›") }
    expect screen.contains(beside_tip) and screen.contains(in_keys)
  }
}

fn expect_marks_in_view(race: Round, size: (Size, Size)) {
  (vine, cells) = (race.plants[0], live(race, size))
  stem = vine.steered_shoot().stem
  expect cells.at(stem.tip()).glyph == '@'

  // Only a tip may take the place of the fork's mark.
  at_fork = cells.at(stem.fork()).glyph
  expect vine.shoots.size == 5 or "◆@12345IBF".char_list().has(at_fork)
  expect cells.find(arrow_glyphs).size == 1
}

test "whatever is pressed, the @, the arrow and the fork's mark are in view on every heading" {
  size = each((50, 20), (80, 21))
  play_at_random(ForestNumber(each(1..=4)), each(key_sets), chance: 0.1, ticks: 600, game => {
    if game.race.sky.now % 20 != 1 { return }
    var turning = copy game
    for _ in 0..space.heading_count {
      turning.command(:turn_right)
      expect_marks_in_view(turning.race, size)
    }
  })
}
