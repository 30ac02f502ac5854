import ./helpers { Cells, piloted }
import ./plant { Command }
import ./space { Point }

test "plants that tie share the win" {
  expect verdict(App.new(1).race) == "You and Ivy and Bindweed and Fig shared the gap"
}

test "the winner's leaves are in flower, and nobody else's" {
  race = piloted(each(0, 1, 2, 3)).race
  var frame = Frame.new((160, 42)), backdrop = Backdrop.new()
  draw_tangle(edit frame, race, edit backdrop, palette.paper(:true_color))

  var flowers = Set<(Int, Int)>()
  for row, line in frame.text().lines() {
    for column, glyph in line.char_list() {
      if glyph == '✿' { flowers.add((column, row)) }
    }
  }

  winner = race.plants.max_by(vine => vine.caught) else panic("no plants")
  nodes =
    winner.shoots.flat_map(shoot => shoot.stem.leaves.map(leaf => shoot.stem.nodes[leaf.node]))
  dots = nodes.map(node => Camera.new(160, 42).dot_of(node))
  expect flowers == Set.of(dots.map(((x, y)) => (x / 2, y / 4)))
}

test "each vine and its leaves are drawn where they grew, in that plant's own ink" {
  race = piloted(each(0, 1)).race
  var frame = Frame.new((320, 84)), backdrop = Backdrop.new()
  draw_tangle(edit frame, race, edit backdrop, palette.paper(:true_color))
  (cells, lens) = (Cells.new(frame), Camera.new(320, 84))

  // In a tangle, some of each vine is hidden behind the others.
  for who, vine in race.plants {
    ink = Vine.all[who].ink.color()
    nodes = vine.shoots.flat_map(shoot => shoot.stem.nodes.map(node => lens.dot_of(node)))
    leaves = race.blades()
      .filter(blade => blade.plant == who)
      .map(blade => { lens.dot((blade.left + blade.right) / 2, blade.y) })

    for dots in [nodes, leaves] {
      expect 2 * dots.count(dot => cells.at(dot).style.color == ink) > dots.size
    }
  }
}

test "the portrait draws every shoot, and counts the leaves of them all, until one is cut" {
  var game = App.new(1)
  game.resume()
  for order in [Command.branch, :turn_left, :turn_left] { game.command(order) }
  for _ in 0..10 * 8 { game.tick() }
  game.command(:leaf)
  game.tick()

  var frame = Frame.new((320, 84)), backdrop = Backdrop.new()
  draw_tangle(edit frame, game.race, edit backdrop, palette.paper(:true_color))
  for shoot in game.race.plants[player].shoots {
    cell = Cells.new(frame).at(Camera.new(320, 84).dot_of(shoot.stem.nodes[7]))
    expect cell.style.color == Vine.player.ink.color()
  }

  expect share_row(game.race, player)[1].text.ends_with(" 2 leaves")

  (cut, leaf) = (copy game.race.plants[player].shoots[1].stem, game.race.blades()[1])
  game.command(:prune)
  draw_tangle(edit frame, game.race, edit backdrop, palette.paper(:true_color))
  for place in cut.nodes[5..] + [Point { x: leaf.right, y: leaf.y }] {
    cell = Cells.new(frame).at(Camera.new(320, 84).dot_of(place))
    expect cell.style.color != Vine.player.ink.color() and cell.glyph != '✿'
  }

  expect share_row(game.race, player)[1].text.ends_with(" 1 leaf")
}
