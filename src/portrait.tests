import ./app { ForestNumber }
import ./helpers { names, piloted, rounded_percent }
import ./plant { Command }
import ./sitting { Sitting }
import ./snapshot { Snapshot, large }
import ./space { Point }

fn tangle(race: Round, edit backdrop: Backdrop, size: (Size, Size) = large) -> Snapshot {
  Snapshot.of_frame(size, (edit frame) => {
    draw_tangle(edit frame, race, edit backdrop, palette.paper(:true_color))
  })
}

test "a round ends with the portrait, which stray taps don't dismiss" {
  var sitting = Sitting.new()
  sitting.support = each(:true_color, :ansi256, :no_color)
  sitting.sit_out()
  screen = sitting.type_keys(" fwasdbx\t12345\r")
  expect screen.contains("won the gap") and screen.contains("✿") and not screen.contains("…")

  // Each plant's row has its own count of rays, and that count's share of all the rays.
  race = sitting.game.race
  rows = screen.lines().filter(line => line.contains("of the sun"))
  for i, who in [0, 1, 2, 3].sorted_by(each => -race.plants[each].caught) {
    caught = race.plants[who].caught
    share = rounded_percent(caught, race.rays_fallen)
    expect rows[i].contains("{i + 1}. {names[who]} ")
    expect rows[i].contains(" {share}% of the sun")
      and rows[i].contains(" {caught.with_commas()} rays")
  }

  expect sitting.type_keys("n").contains("Space starts forest 2.")
}

test "the portrait names the plant that caught the most, whichever that is" {
  var winners = Set<Int>()
  for number in 15..27 {
    var sitting = Sitting.of(piloted(ForestNumber(number)))
    winner = sitting.game.race.plants.find_max_by(vine => vine.caught) else panic("no plants")
    ending = if winner == 0 { "!" } else { " " }
    expect sitting.screen().contains("Forest {number}: {names[winner]} won the gap{ending}")
    winners.add(winner)
  }

  expect winners.size == 4
}

test "each row of the portrait is about its own plant, and the rest fell to the floor" {
  var sitting = Sitting.of(piloted(each(2, 3)))
  screen = sitting.screen()
  race = sitting.game.race
  most = race.plants.map(vine => vine.caught).max() else panic("no plants")
  for who, vine in race.plants {
    row = screen.lines().first_where(line => line.contains(". {names[who]} ")) else panic("no row")
    expect row.count("█") == 22 * vine.caught / most
    expect row.contains(" {vine.caught.with_commas()} rays")
    expect row.contains(" {vine.leaf_count()} lea")
  }

  lost = race.rays_fallen - race.plants.sum(vine => vine.caught)
  expect screen.contains(" {rounded_percent(lost, race.rays_fallen)}% fell to the floor")
}

test "the portrait can be drawn at any size" {
  (columns, rows) = (each(0, 3, 300), each(0, 8, 90))
  var sitting = Sitting.new(columns, rows)
  sitting.sit_out()
  screen = sitting.screen()
  expect screen.contains("of the sun") == (columns == 300 and rows > 0)
}

test "plants that tie share the win" {
  expect verdict(App.new(1).race) == "You and Ivy and Bindweed and Fig shared the gap"
}

// The words of each plant's row, without its bar.
fn share_rows(screen: Str) -> List<Text> {
  rows = screen.lines().filter(line => line.contains("of the sun"))
  rows.map(row => row.replace("█", "").words().list().join(" "))
}

test "left to itself, forest 1 goes to Fig" {
  var sitting = Sitting.new()
  sitting.sit_out()
  screen = sitting.screen()
  expect screen.contains("Forest 1: Fig won the gap") and screen.contains(" 45% fell to the floor")
  expect share_rows(screen) == [
    "1. Fig 36% of the sun 62,407 rays 15 leaves",
    "2. Bindweed 13% of the sun 22,258 rays 9 leaves",
    "3. Ivy 4% of the sun 7,503 rays 6 leaves",
    "4. You 1% of the sun 1,483 rays 1 leaf",
  ]
}

test "left to itself, forest 2 ends in the same order" {
  var sitting = Sitting.of(App.new(2))
  sitting.sit_out()
  rows = share_rows(sitting.screen())
  for i, (name, rays) in [
    ("Fig", "40,547"),
    ("Bindweed", "26,941"),
    ("Ivy", "13,732"),
    ("You", "3,288"),
  ] {
    expect rows[i].starts_with("{i + 1}. {name} ") and rows[i].contains(" {rays} rays")
  }
}

test "the player's name and share are bold, and no rival's are" {
  var sitting = Sitting.new()
  sitting.sit_out()
  for (name, share) in [("Fig", 36), ("Bindweed", 13), ("Ivy", 4), ("You", 1)] {
    expect sitting.style_of(". {name} ").bold == (name == "You")
    expect sitting.style_of(" {share}% of the sun").bold == (name == "You")
  }
}

test "the winner's leaves are in flower, and nobody else's" {
  race = piloted(each(0, 1, 2, 3)).race
  var backdrop = Backdrop.new()
  cells = tangle(race, edit backdrop, (160, 42))
  winner = race.plants.max_by(vine => vine.caught) else panic("no plants")
  nodes =
    winner.shoots.flat_map(shoot => shoot.stem.leaves.map(leaf => shoot.stem.nodes[leaf.node]))
  expect Set.of(cells.find("✿")) == Set.of(nodes.map(node => cells.lens.cell_of(node)))
}

test "each vine and its leaves are drawn where they grew, in that plant's own ink" {
  race = piloted(each(0, 1)).race
  var backdrop = Backdrop.new()
  cells = tangle(race, edit backdrop)

  // In a tangle, some of each vine is hidden behind the others.
  for who, vine in race.plants {
    ink = look_of(who).ink.color()
    nodes = vine.shoots.flat_map(shoot => shoot.stem.nodes.map(node => cells.at(node)))
    leaves = race.blades().filter(blade => blade.plant == who).map(blade => cells.on_leaf(blade))
    for seen in [nodes, leaves] {
      expect 2 * seen.count(cell => cell.style.color == ink) > seen.size
    }
  }
}

test "with 16 colors, each vine is drawn in the color that it had in the race, and not in ink" {
  var sitting = Sitting.new()
  sitting.support = :ansi16
  sitting.sit_out()

  // The rows of shares have the vines' colors too, but only the tangle is in Braille.
  lines = sitting.picture().rows.flat_map(row => row).filter(cell => cell.glyph is '⠁'..='⣿')
  colors = lines.map(cell => cell.style.color)
  in_race = List.filled_by(4, who => look_of(who).color.color())
  expect in_race.all(color => colors.has(color)) and colors.all(color => in_race.has(color))
}

test "the portrait draws every shoot, and counts the leaves of them all, until one is cut" {
  var game = App.new(1)
  game.resume()
  for order in [Command.branch, :turn_left, :turn_left] { game.command(order) }
  for _ in 0..10 * 8 { game.tick() }
  game.command(:leaf)
  game.tick()

  var backdrop = Backdrop.new()
  whole = tangle(game.race, edit backdrop)
  for shoot in game.race.plants[player].shoots {
    expect whole.at(shoot.stem.nodes[7]).style.color == look_of(player).ink.color()
  }

  expect share_row(game.race, player)[1].text.ends_with(" 2 leaves")

  (cut, leaf) = (copy game.race.plants[player].shoots[1].stem, game.race.blades()[1])
  game.command(:prune)
  pruned = tangle(game.race, edit backdrop)
  for place in cut.nodes[5..] + [Point { x: leaf.right, y: leaf.y }] {
    cell = pruned.at(place)
    expect cell.style.color != look_of(player).ink.color() and cell.glyph != '✿'
  }

  expect share_row(game.race, player)[1].text.ends_with(" 1 leaf")
}
