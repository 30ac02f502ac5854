import ./helpers { piloted }
import ./plant { Command }
import ./snapshot { Snapshot, large }
import ./space { Point }

fn tangle(race: Round, edit backdrop: Backdrop, size: (Size, Size) = large) -> Snapshot {
  Snapshot.of_frame(size, (edit frame) => {
    draw_tangle(edit frame, race, edit backdrop, palette.paper(:true_color))
  })
}

test "plants that tie share the win" {
  expect verdict(App.new(1).race) == "You and Ivy and Bindweed and Fig shared the gap"
}

test "the winner's leaves are in flower, and nobody else's" {
  race = piloted(each(0, 1, 2, 3)).race
  var backdrop = Backdrop.new()
  cells = tangle(race, edit backdrop, (160, 42))
  winner = race.plants.max_by(vine => vine.caught) else panic("no plants")
  nodes =
    winner.shoots.flat_map(shoot => shoot.stem.leaves.map(leaf => shoot.stem.nodes[leaf.node]))
  expect Set.of(cells.find("✿")) == Set.of(nodes.map(node => cells.lens.cell_of(node)))
}

test "each vine and its leaves are drawn where they grew, in that plant's own ink" {
  race = piloted(each(0, 1)).race
  var backdrop = Backdrop.new()
  cells = tangle(race, edit backdrop)

  // In a tangle, some of each vine is hidden behind the others.
  for who, vine in race.plants {
    ink = Vine.all[who].ink.color()
    nodes = vine.shoots.flat_map(shoot => shoot.stem.nodes.map(node => cells.at(node)))
    leaves = race.blades().filter(blade => blade.plant == who).map(blade => cells.on_leaf(blade))
    for seen in [nodes, leaves] {
      expect 2 * seen.count(cell => cell.style.color == ink) > seen.size
    }
  }
}

test "the portrait draws every shoot, and counts the leaves of them all, until one is cut" {
  var game = App.new(1)
  game.resume()
  for order in [Command.branch, :turn_left, :turn_left] { game.command(order) }
  for _ in 0..10 * 8 { game.tick() }
  game.command(:leaf)
  game.tick()

  var backdrop = Backdrop.new()
  whole = tangle(game.race, edit backdrop)
  for shoot in game.race.plants[player].shoots {
    expect whole.at(shoot.stem.nodes[7]).style.color == Vine.player.ink.color()
  }

  expect share_row(game.race, player)[1].text.ends_with(" 2 leaves")

  (cut, leaf) = (copy game.race.plants[player].shoots[1].stem, game.race.blades()[1])
  game.command(:prune)
  pruned = tangle(game.race, edit backdrop)
  for place in cut.nodes[5..] + [Point { x: leaf.right, y: leaf.y }] {
    cell = pruned.at(place)
    expect cell.style.color != Vine.player.ink.color() and cell.glyph != '✿'
  }

  expect share_row(game.race, player)[1].text.ends_with(" 1 leaf")
}
