import ./app { ForestNumber }
import ./helpers { names, piloted, saved_up }
import ./plant { Command }
import ./sitting { Sitting }
import ./snapshot { Snapshot }

type Columns = Int where 50 <= it <= 250
type Rows = Int where 23 <= it <= 70

// The standings and the welcome have an @ of their own.
fn shows_steered_tip(screen: Str) -> Bool {
  screen.lines()[1..].any(line => line.contains("@") and not line.contains("green @"))
}

fn Sitting.shows_standings_and_gauges(self, screen: Str, rows: Int) -> Bool {
  (top, gauges) = (screen.lines()[0], screen.lines()[rows - 2])
  top.count("%") == 4
    and top.contains("Gap shuts in ")
    and gauges.starts_with(" Sugar ")
    and gauges.contains("/28")
    and gauges.contains(if @vine().shoots.size == 5 { "full" } else { "◆" })
}

fn expect_welcome_beside_tip(edit sitting: Sitting, rows: Int) {
  screen = sitting.screen()
  expect screen.contains("Race for the Gap") and screen.contains("Space starts forest")
  expect shows_steered_tip(screen) and sitting.shows_standings_and_gauges(screen, rows)
}

// Shoot 1 can never be cut, so there's always a refusal to be had.
fn expect_warning_beside_tip(edit sitting: Sitting, rows: Int) {
  screen = sitting.type_keys("1x")
  expect screen.contains("can't be cut")
  expect shows_steered_tip(screen) and sitting.shows_standings_and_gauges(screen, rows)
}

test "a screen of any size can be drawn" {
  var sitting = Sitting.new(each(0, 1, 7, 80, 300), each(0, 1, 4, 24, 90))
  sitting.support = each(:true_color, :no_color)
  _ = sitting.screen()
  _ = sitting.type_keys(" ")
  sitting.wait(2)
  expect sitting.game.race.sky.now == 2
}

test "from 50 columns up, no share, gauge or clock is cut off" {
  var game = saved_up(2400)
  for order in [Command.branch, :branch, :branch, :pick(0)] { game.command(order) }
  race = game.race
  for columns in 50..=81 {
    var sitting = Sitting.of(game, columns)
    screen = sitting.screen()
    (top, gauges) = (screen.lines()[0], screen.lines()[22])
    expect not top.contains("…") and not gauges.contains("…") and top.contains("Gap shuts in ")
    for who in 0..4 {
      name = if columns < 66 { "" } else { " {names[who]}" }
      expect top.contains("{vines.look_of(who).tip}{name} {"{race.share(who)}".pad_start(2)}%")
    }

    expect gauges.contains("Sugar {sitting.vine().sugar / 10} ") and gauges.contains(" rest ")
    expect gauges.contains(" 7/28") and gauges.trim_end().ends_with("◆ 240")
  }
}

test "the pause box covers neither the standings and the clock, nor the gauges" {
  var sitting = Sitting.of(piloted(2, 600), each(50, 80, 200))
  (racing, paused) = (sitting.screen(), sitting.type_keys("p"))
  expect paused.contains("Paused") and paused.contains("P carry on")
  for row in [0, 22, 23] { expect paused.lines()[row] == racing.lines()[row] }
}

test "the welcome is centered, or else hangs from the standings" {
  // These are the first and last rows and columns of its border, counting from 1.
  (size, rows, columns) = each(
    ((80, 24), (4, 20), (6, 75)),
    ((80, 23), (2, 18), (6, 75)),
    ((100, 23), (2, 18), (16, 85)),
    ((120, 40), (12, 28), (26, 95)),
  )

  var sitting = Sitting.new(size.0, size.1)
  corners = Snapshot.new(sitting.frame()).find("┌┐└┘╭╮╰╯")
  expect corners.map(((column, row)) => (column + 1, row + 1))
    == [(columns.0, rows.0), (columns.1, rows.0), (columns.0, rows.1), (columns.1, rows.1)]
}

test "in a slightly small window, neither the welcome nor a refusal covers the @" {
  (columns, rows) = each((80, 23), (50, 23), (50, 24), (60, 25), (50, 40))
  (keys, words) = each(("", "You are the green @"), (" sbsbsb", "You need 144 sugar to branch"))
  var sitting = Sitting.new(columns, rows)
  screen = sitting.type_keys(keys)
  expect screen.contains(words) and shows_steered_tip(screen)
  expect sitting.shows_standings_and_gauges(screen, rows)
}

test "on every screen that's only just large enough, no words cover the @, even on the floor" {
  rows = each(23..=27)
  var landed = Sitting.new()
  _ = landed.type_keys(" dddddddd")
  while landed.tip().y > 0 { landed.game.tick() }
  for columns in 50..=84 {
    var sitting = Sitting.new(columns, rows)
    expect_welcome_beside_tip(edit sitting, rows)
    sitting.game = landed.game
    expect_warning_beside_tip(edit sitting, rows)
  }
}

test "from 50 by 23 up, no words cover the @, wherever it has got to" (
  number: ForestNumber,
  columns: Columns,
  rows: Rows,
  ticks: u8,
) {
  var sitting = Sitting.of(App.new(number), columns, rows)
  expect_welcome_beside_tip(edit sitting, rows)
  sitting.game = piloted(number, 4 * Int(ticks))
  expect_warning_beside_tip(edit sitting, rows)
}
