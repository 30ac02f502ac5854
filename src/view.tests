import ./app { player }

// A game on a screen, with no terminal.
type Sitting { game: App, session: ui.Session }

fn Sitting.new(columns: Int = 80, rows: Int = 24) -> Sitting {
  Sitting { game: App.new(1), session: ui.Session.new((columns, rows)) }
}

fn Sitting.screen(edit self) -> Text {
  frame = @session.render((edit provider) => with ui.View = edit provider { show(edit @game) })
  frame.text()
}

fn Sitting.type_keys(edit self, keys: Str) -> Text {
  @session.send_keys(keys)
  @screen()
}

fn Sitting.wait(edit self, ticks: Int) {
  for _ in 0..ticks {
    @session.advance(50ms)
    _ = @screen()
  }
}

test "nothing grows before the start or during a pause" {
  var sitting = Sitting.new()
  expect sitting.screen().contains("@")
  sitting.wait(5)
  _ = sitting.type_keys(" ")
  sitting.wait(3)
  _ = sitting.type_keys("pdd")
  sitting.wait(5)
  expect sitting.game.race.sky.now == 3 and sitting.game.race.plants[player].heading == 0
  _ = sitting.type_keys("p")
  sitting.wait(2)
  expect sitting.game.race.sky.now == 5
}

test "arrows and letters steer and set the pace, even with Caps Lock on" {
  var sitting = Sitting.new()
  keys = each("\x1b[D\x1b[D\x1b[C\x1b[A\x1b[A\x1b[B", "aadwws", "AADWWS")
  expect sitting.type_keys(" " + keys).contains("↖")
  expect sitting.game.race.plants[player].heading == 15
    and sitting.game.race.plants[player].pace is :climb
}

test "f unfolds a leaf" {
  var sitting = Sitting.new()
  _ = sitting.type_keys(" w")
  sitting.wait(12)
  _ = sitting.type_keys(each("f", "l"))
  sitting.wait(1)
  expect sitting.game.race.plants[player].stem.leaves.size == 2
}

test "a slip of the finger doesn't throw a race away" {
  var sitting = Sitting.new()
  _ = sitting.type_keys(" ")
  sitting.wait(2)
  _ = sitting.type_keys("rn")
  expect sitting.game.race.sky.now == 2
  _ = sitting.type_keys("pr")
  expect sitting.game.race.sky.now == 0 and sitting.game.number == 1
  _ = sitting.type_keys("n")
  expect sitting.game.number == 2
}

test "a screen of any size can be drawn" {
  var sitting = Sitting.new(each(0, 1, 7, 80, 300), each(0, 1, 4, 24, 90))
  _ = sitting.screen()
  _ = sitting.type_keys(" ")
  sitting.wait(2)
  expect sitting.game.race.sky.now == 2
}
