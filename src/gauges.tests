import ./helpers { piloted, resting_plant, saved_up, tell }
import ./plant { Command }
import ./sitting { Sitting }
import ./space

test "the gauges show sugar, pace and weight" {
  var sitting = Sitting.new()
  screen = sitting.type_keys(" w")
  expect screen.contains("Sugar 143 ") and screen.contains("▸▸  climb  -32/s")
  expect screen.contains("Weight █······ 7/28")
}

test "at 50 columns, the gauges leave out words, units and bars" {
  var sitting = Sitting.new(50)
  expect sitting.screen().lines()[22].trim_end()
    == " Sugar 143  +0   creep  -10  Wt 7/28  BARK ◆ 30"
}

test "in mid-race, the gauges are the player's, and the income is what it goes on to catch" {
  var sitting = Sitting.of(piloted(each(2, 3, 6), 500))
  screen = sitting.screen()
  before = copy sitting.game.race.plants
  sitting.game.tick()
  rays = List.filled_by(4, who => sitting.game.race.plants[who].caught - before[who].caught)
  expect rays.count(each => each == rays[player]) == 1  // So a mix-up would show.

  vine = before[player]
  expect screen.contains(" Sugar {"{vine.sugar / 10}".pad_end(5)}+{2 * rays[player]}/s ")
  expect screen.contains(" {vine.steered_shoot().pace.name} ")
    and screen.contains(" {vine.steered_shoot().stem.weight()}/28")
}

test "the income is red only while there's none" {
  var sitting = Sitting.new()
  expect sitting.style_of("+0/s").color is :red
  _ = sitting.type_keys(" ")
  sitting.wait(10)
  expect sitting.style_of("+10/s").color is :usual
}

test "the pace, weight and BARK are the steered shoot's, and the spending is the whole plant's" {
  var sitting = Sitting.new()
  expect sitting.type_keys(" wb").contains("creep  -42/s")
  expect sitting.type_keys("s").contains("rest   -32/s")
  sitting.wait(10 * 4)
  expect sitting.screen().contains(" 0/28") and sitting.screen().contains("BARK")
  first = sitting.type_keys("1")
  expect first.contains("climb  -32/s") and first.contains(" 17/28") and not first.contains("BARK")

  // A shoot that's waiting spends nothing.
  _ = sitting.type_keys("2")
  while sitting.vine().shoots[0].stem.weight() < 24 { sitting.game.tick() }
  expect sitting.screen().contains("rest   -0/s")
    and sitting.type_keys("1").contains("climb  -32/s")
}

test "the gauge shows no spending while the only shoot saves for a leaf" {
  var sitting = Sitting.new()
  _ = sitting.type_keys(" ww")
  sitting.wait(30)
  expect sitting.screen().contains("sprint -115/s")
  expect sitting.type_keys("f").contains("sprint -0/s")
}

test "the gauge leaves out a shoot that's saving, and counts the others even if they can't be paid" {
  var vine = resting_plant([7, 12], sugar: 12)
  tell(edit vine, [:pick(0), :faster, :pick(1), :faster, :faster, :faster])
  for (orders, reading) in [
    (List<Command>(), "-125/s"),
    ([:leaf], "-10/s"),
    ([:leaf], "-125/s"),
    ([:leaf, :pick(0)], "-10/s"),
  ] {
    tell(edit vine, orders)
    expect pace_gauge(vine, has_room: true).last()?.text.trim_end() == reading
  }
}

test "a shoot that's left at the root points up, so it creeps up to a weight of 24" {
  var sitting = Sitting.new()
  expect sitting.type_keys(" b1s").contains("rest   -10/s")
  for _ in 0..24 * 8 + each(0, 200) { sitting.game.tick() }
  stem = copy sitting.vine().shoots[1].stem
  expect stem.weight() == 24
    and stem.tip() == space.Point { x: stem.nodes[0].x, y: 24 * space.step }
  expect sitting.screen().contains("rest   -0/s")
}

test "the weight gauge goes from green to yellow to red" {
  (weight, color) = each((20, tui.Color.green), (21, :yellow), (28, :yellow), (29, :red))
  var sitting = Sitting.new()
  _ = sitting.type_keys(" ")
  while sitting.stem().weight() < weight { sitting.game.tick() }
  expect sitting.style_of("{weight}/28").color == color
}

test "the gauges show the price of each branch, which stands out when it can be paid" {
  var sitting = Sitting.of(saved_up(4700))
  for price in [30, 60, 120, 240] {
    expect sitting.screen().lines()[22].trim_end().ends_with("Branch ◆ {price}")
    run = sitting.frame().runs()[22].first_where(each => each.text.contains("◆"))
      else panic("no price")
    had = sitting.vine().shoots.size
    is_bold = run.style.bold
    _ = sitting.type_keys("b")
    expect is_bold == (price < 240) and is_bold == (sitting.vine().shoots.size > had)
  }
}
