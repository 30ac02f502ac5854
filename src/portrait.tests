import ./helpers { Cells, piloted }

test "plants that tie share the win" {
  expect verdict(App.new(1).race) == "You and Ivy and Bindweed and Fig shared the gap"
}

test "the winner's leaves are in flower, and nobody else's" {
  race = piloted(each(0, 1, 2, 3)).race
  var frame = Frame.new((160, 42)), backdrop = Backdrop.new()
  draw_tangle(edit frame, race, edit backdrop, palette.paper(:true_color))

  var flowers = Set<(Int, Int)>()
  for row, line in frame.text().lines() {
    for column, glyph in line.char_list() {
      if glyph == '✿' { flowers.add((column, row)) }
    }
  }

  winner = race.plants.max_by(vine => vine.caught) else panic("no plants")
  dots = winner.steered_shoot().stem.leaves
    .map(leaf => Camera.new(160, 42).dot_of(winner.steered_shoot().stem.nodes[leaf.node]))
  expect flowers == Set.of(dots.map(((x, y)) => (x / 2, y / 4)))
}

test "each vine and its leaves are drawn where they grew, in that plant's own ink" {
  race = piloted(each(0, 1)).race
  var frame = Frame.new((320, 84)), backdrop = Backdrop.new()
  draw_tangle(edit frame, race, edit backdrop, palette.paper(:true_color))
  (cells, lens) = (Cells.new(frame), Camera.new(320, 84))

  // In a tangle, some of each vine is hidden behind the others.
  for who, vine in race.plants {
    ink = Vine.all[who].ink.color()
    nodes = vine.steered_shoot().stem.nodes.map(node => lens.dot_of(node))
    leaves = race.blades()
      .filter(blade => blade.plant == who)
      .map(blade => { lens.dot((blade.left + blade.right) / 2, blade.y) })

    for dots in [nodes, leaves] {
      expect 2 * dots.count(dot => cells.at(dot).style.color == ink) > dots.size
    }
  }
}
