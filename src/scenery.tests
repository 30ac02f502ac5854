import colors { ColorSupport }
import ./helpers { commands, piloted }
import ./sitting { Sitting }
import ./snapshot { Snapshot, large }
import ./space { Point }

fn painted(race: Round, support: ColorSupport = :true_color) -> Snapshot {
  scene = Scene.new(race, large.0, large.1, palette.daylight(support))
  Snapshot.of_frame(large, (edit frame) => paint(scene).show(edit frame))
}

test "a leaf casts a shadow" {
  var rng = random.new(1)
  var race = Round.new(edit rng)
  for _ in 0..150 { race.tick() }
  lens = Camera.new(160, 42)
  glow = sunbeams(Scene.new(race, 160, 42, palette.daylight(:true_color)), lens)
  for blade in race.blades() {
    (column, row) = lens.cell((blade.left + blade.right) / 2, blade.y)
    expect glow[(row - 1) * 160 + column] > 0.2 and glow[(row + 1) * 160 + column] < 0.1
  }
}

test "with few colors or none, sunlight is shown as motes" {
  var sitting = Sitting.new()
  sitting.support = each(ColorSupport.all)
  expect sitting.type_keys(" ").contains("· · · ·")
    == (sitting.support is not :true_color | :ansi256)
}

test "wood is painted where it can be gripped, and nowhere else" {
  race = piloted(each(1, 2), 0).race
  cells = painted(race)
  for x in 1..160 {
    for y in 1..66 {
      point = Point { x: x * step, y: y * step }
      glyph = cells.at(point).glyph

      // The very edge of the bark is finer than a quarter of a cell can show.
      if race.forest.limbs.any(limb => limb.clearance(point) <= -step / 20) { expect glyph != ' ' }
      if not race.forest.is_in_reach(point) { expect glyph == ' ' }
    }
  }
}

test "the hole in the roof is as wide as the gap" {
  race = piloted(1, each(0, 900, 1800)).race
  cells = painted(race)
  for x in 0..160 {
    past_edge = (x * step - race.sky.center).abs() - race.sky.gap_radius()
    glyph = cells.in_cell(cells.lens.cell(x * step, roof + step)).glyph
    if past_edge > step { expect glyph == '░' }

    // A trunk may lean into the gap.
    top = Point { x: x * step, y: roof }
    if past_edge < -step and not race.forest.is_in_reach(top) { expect glyph == ' ' }
  }
}

test "no command makes the scenery need painting again" {
  var game = piloted(1, 200)
  before = Scene.new(game.race, 80, 21, palette.daylight(:true_color))
  game.command(each(commands))
  expect Scene.new(game.race, 80, 21, palette.daylight(:true_color)) == before
}

test "in 256 colors wood is brown, and no scenery is red like a sagging stem" {
  race = piloted(1, 0).race
  cells = painted(race, :ansi256)
  for cell in cells.rows.flat_map(row => row) {
    for color in [cell.style.color, cell.style.background] {
      if color is :rgb(red, green, _) { expect 3 * Int(green) >= 2 * Int(red) }
    }
  }

  for limb in race.forest.limbs.filter(each => each.wood is not :bough) {
    (middle, _) = limb.section(limb.length() / 4)
    expect cells.at(middle).style.background == :rgb(0x87, 0x5f, 0)
  }
}
