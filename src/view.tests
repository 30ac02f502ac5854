import ./app { ForestNumber, Phase }
import ./helpers { piloted, saved_up }
import ./sitting { Sitting }
import ./space

type Outcome = nothing | starts | pauses | quits | restarts | next_forest

// What each key that doesn't play the game does in each phase.
table outcome(phase: Phase, key: Str) -> Outcome {
  :racing                        | "p" or "q" or "\x1b" => :pauses
  _                              | "q"                  => :quits
  :ready or :paused              | " " or "p" or "\r"   => :starts
  :paused or :finished           | "r"                  => :restarts
  :ready or :paused or :finished | "n"                  => :next_forest
  _                              | _                    => :nothing
}

test "every key does what it should in every phase, and nothing else" {
  phase = each(Phase.all)
  var game = if phase is :ready {
    App.new(1)
  } else {
    piloted(1, if phase is :finished { 1800 } else { 3 })
  }

  if phase is :paused { game.pause() }

  now = game.race.sky.now
  for key in ["p", "q", "\x1b", " ", "\r", "r", "n", "a", "f", "b", "\t", "1", "x", "z"] {
    var sitting = Sitting.of(game)
    _ = sitting.type_keys(key)
    expect sitting.session.has_quit() == (outcome(phase, key) is :quits)
    expect (sitting.game.phase, sitting.game.number, sitting.game.race.sky.now)
      == match outcome(phase, key) {
        :nothing | :quits => (phase, 1, now)
        :starts => (:racing, 1, now)
        :pauses => (:paused, 1, now)
        :restarts => (:ready, 1, 0)
        :next_forest => (:ready, 2, 0)
      }
  }
}

test "nothing grows before the start or during a pause" {
  var sitting = Sitting.new()
  expect sitting.screen().contains("@")
  sitting.wait(5)
  _ = sitting.type_keys(" ")
  sitting.wait(3)
  _ = sitting.type_keys("pdd")
  sitting.wait(5)
  expect sitting.game.race.sky.now == 3 and sitting.vine().steered_shoot().heading == 0
  _ = sitting.type_keys("p")
  sitting.wait(2)
  expect sitting.game.race.sky.now == 5
}

test "B, X, Tab and the digits do nothing before the start or during a pause" {
  var sitting = Sitting.new()
  _ = sitting.type_keys(each("", " bp"))
  before = copy sitting.vine()
  _ = sitting.type_keys(each("b", "x", "\t", "1"))
  expect sitting.vine() == before and sitting.game.refusal() is none
}

test "a slip of the finger doesn't throw a race away" {
  var sitting = Sitting.new()
  _ = sitting.type_keys(" ")
  sitting.wait(2)
  _ = sitting.type_keys("rn")
  expect sitting.game.race.sky.now == 2
  _ = sitting.type_keys("q")
  expect sitting.game.phase is :paused and not sitting.session.has_quit()
  _ = sitting.type_keys("r")
  expect sitting.game.race.sky.now == 0 and sitting.game.number == 1
  _ = sitting.type_keys("n")
  expect sitting.game.number == 2
}

test "Esc pauses, however quickly another key follows it" {
  var sitting = Sitting.new()
  _ = sitting.type_keys(" \x1b" + each("d", " ", "q", "\x1b", "\x1b[D"))
  expect sitting.game.phase is :paused and not sitting.session.has_quit()
}

test "the race goes at twenty ticks a second" {
  var sitting = Sitting.new(20, 6)
  _ = sitting.type_keys(" ")
  for _ in 0..1000 {
    sitting.session.advance(1ms)
    _ = sitting.screen()
  }

  expect sitting.game.race.sky.now == 20
}

test "arrows and letters steer and set the pace, even with Caps Lock on" {
  var sitting = Sitting.new()
  keys = each("\x1b[D\x1b[D\x1b[C\x1b[A\x1b[A\x1b[B", "aadwws", "AADWWS")
  expect sitting.type_keys(" " + keys).contains("↖")
  expect sitting.vine().steered_shoot().heading == 15
    and sitting.vine().steered_shoot().pace is :climb
}

test "f unfolds a leaf" {
  var sitting = Sitting.new()
  _ = sitting.type_keys(" w")
  sitting.wait(12)
  _ = sitting.type_keys(each("f", "l"))
  sitting.wait(1)
  expect sitting.stem().leaves.size == 2
}

test "Space grips just when the gauges say BARK, and says why if it can't" {
  var sitting = Sitting.new()

  // In this forest, the seedling comes up in front of the fallen log.
  expect sitting.type_keys(" ").contains("BARK")
  expect sitting.type_keys(" ").contains(" 0/28")
  expect sitting.type_keys(" ").contains("already holding on")

  sitting.wait(10 * 8)
  expect not sitting.screen().contains("BARK")
  expect sitting.type_keys(" ").contains("no bark in reach") and sitting.screen().contains(" 10/28")
}

test "B branches until the sugar runs out, and Tab and the digits choose a shoot" {
  var sitting = Sitting.of(App.new(each(0, 1, 2)))
  expect sitting.type_keys(" ").contains("Sugar 143 ")
  expect sitting.type_keys("b").contains("Sugar 113 ") and sitting.screen().contains(" 0/28")
  expect sitting.vine().steered == 1
  expect sitting.type_keys("B").contains("Sugar 53 ") and sitting.vine().steered == 2
  expect sitting.vine().shoots[each(1, 2)].stem.nodes == [sitting.vine().shoots[0].stem.nodes[0]]
  expect sitting.type_keys("b").contains("You need 144 sugar to branch")
  expect sitting.vine().shoots.size == 3 and sitting.vine().sugar == 530

  for (key, number) in [("\t", 1), ("\t", 2), ("\t", 3), ("5", 3), ("2", 2), ("4", 2), ("1", 1)] {
    _ = sitting.type_keys(key)
    expect sitting.vine().steered + 1 == number
  }
}

test "each of five shoots has its digit, and B says why there's no sixth" {
  var sitting = Sitting.of(saved_up(4800))
  expect sitting.type_keys("bbbbb").contains("You already have five shoots.")
  expect sitting.screen().contains("Branch full")
  for number in 1..=5 {
    _ = sitting.type_keys("{number}")
    expect sitting.vine().steered + 1 == number
  }
}

test "X cuts the steered shoot for free, and says why it won't cut shoot 1" (number: ForestNumber) {
  var sitting = Sitting.of(App.new(number))
  expect sitting.type_keys(" ").contains("Sugar 143 ")
  expect sitting.type_keys("b").contains("Sugar 113 ")
  expect sitting.type_keys("pxp").contains("Branch ◆ 60") and sitting.vine().shoots.size == 2

  screen = sitting.type_keys(each("x", "X"))
  expect screen.contains("Sugar 113 ") and screen.contains("Branch ◆ 30")
  expect sitting.vine().shoots.size == 1 and sitting.game.refusal() is none

  before = copy sitting.vine()
  expect sitting.type_keys("x").contains("This is shoot 1, which can't be cut.")
  expect sitting.vine() == before
  expect sitting.type_keys("b").contains("Sugar 83 ") and sitting.vine().steered + 1 == 2
}

test "X names the shoot that has to be cut first" {
  var sitting = Sitting.new()
  _ = sitting.type_keys(" sbd")
  sitting.wait(8)
  expect sitting.type_keys(" b2x").contains("Shoot 3 grows from this one. Cut shoot 3 first.")
  expect sitting.vine().shoots.size == 3
  expect not sitting.type_keys("3x2x").contains("grows from") and sitting.vine().shoots.size == 1
}

test "after a fall, B goes back to the trunk, and the fallen shoot waits until it's steered" {
  var sitting = Sitting.of(saved_up(6000))
  trunks = sitting.game.race.forest.limbs.filter(limb => limb.wood is :trunk)
  trunk = trunks.min_by(limb => limb.clearance(sitting.tip())) else panic("no trunks")
  slant = if trunk.from.x < sitting.tip().x { "aa" } else { "dd" }
  _ = sitting.type_keys(slant + "ww")
  while trunk.clearance(sitting.tip()) > 0 { sitting.game.tick() }
  grip = sitting.tip()
  expect sitting.type_keys(" " + slant).contains(" 0/28")
  while sitting.tip().y > 0 { sitting.game.tick() }
  expect sitting.screen().contains("climb  -32/s") and sitting.screen().contains(" 0/28")

  // One is the gauge's.
  expect sitting.picture().at(grip).glyph == '◆' and sitting.screen().count("◆") == 2

  (landed, fallen) = (sitting.tip(), copy sitting.vine().shoots[0])
  expect sitting.type_keys("b").contains("creep  -10/s") and sitting.tip() == grip
  sitting.wait(40)
  expect sitting.vine().shoots[0] == fallen and sitting.screen().contains("creep  -10/s")

  expect sitting.type_keys("1").contains("climb  -42/s")
  sitting.wait(3 * 4)
  expect sitting.tip().y == 0 and sitting.tip().distance(landed) == 3 * space.step
}
