// What the screen shows, and what each key does.
import colors { ColorSupport }
import extra/term_ui as ui
import extra/tui { Frame, Key }
import ./app { App }
import ./camera { Camera }
import ./cast { player }
import ./dashboard
import ./gauges
import ./palette { Palette }
import ./plant { Command }
import ./portrait
import ./scenery { Backdrop, Scene }
import ./sky
import ./standings
import ./vines

// This runs again after every key or timer, so the state only changes inside a handler.
// `has_caught_up` says whether the terminal has taken every frame so far.
pub fn show(edit game: App, edit backdrop: Backdrop, support: ColorSupport, has_caught_up: Bool) {
  // Nothing happens unseen.
  claim if not has_caught_up { App.tick never called }

  ui.intercept_keys(event => match event {
    :key(key, :plain) => press(edit game, key)
    // Esc with another key just behind it arrives as Alt and that key, and still has to pause.
    :key(_, :alt) => press(edit game, :escape)
    else => false
  })

  // A beat that finds the terminal behind is dropped, so the race never has to catch up.
  is_beat = game.phase is :racing and ui.every("tick", 1s / sky.ticks_per_second)
  if is_beat and has_caught_up { game.tick() }
  if game.phase is :finished { return portrait.show(game, edit backdrop, support) }

  standings.show(game.race)
  if game.phase is :paused { dashboard.pause_notice() }
  ui.with_size((columns, rows) => {
    if game.phase is :ready {
      dashboard.welcome(game, columns, rows, tip_row(game, columns, rows))
    }

    ui.canvas((edit frame) => draw_race(edit frame, game, edit backdrop, palette.daylight(support)))
  })

  gauges.show(game.race)
  dashboard.keys(game.race)
}

table command_for(key: Key) -> Command? {
  :left or :char('a')      => :turn_left
  :right or :char('d')     => :turn_right
  :up or :char('w')        => :faster
  :down or :char('s')      => :slower
  :char(' ')               => :grip
  :char('f') or :char('l') => :leaf
  :char('b')               => :branch
  :char('x')               => :prune
  :tab                     => :next_shoot
  :char('1')               => :pick(0)
  :char('2')               => :pick(1)
  :char('3')               => :pick(2)
  :char('4')               => :pick(3)
  :char('5')               => :pick(4)
  else                     => none
}

// Returns whether the key meant anything. A round ends while the player is still tapping, so no
// key that plays the game leaves the portrait.
fn press(edit game: App, typed: Key) -> Bool {
  key: Key = if typed is :char(letter) { :char(letter.lower_ascii()) } else { typed }
  if game.phase is :racing and command_for(key) is some(order) {
    game.command(order)
    return true
  }

  match (game.phase, key) {
    // Q is next to the keys that steer, so one slip shouldn't end a race.
    (:racing, :char('p') | :char('q') | :escape) => game.pause()
    (_, :char('q')) => ui.quit()
    (:ready | :paused, :char(' ') | :char('p') | :enter) => game.resume()
    (:paused | :finished, :char('r')) => game = game.again()
    (:ready | :paused | :finished, :char('n')) => game = game.next_forest()
    else => return false
  }

  true
}

// How many of its rows the picture fills. A warning takes the last, so if there's too little soil
// to keep the floor out of that one, the picture does without it.
fn picture_rows(columns: Size, rows: Size) -> Size {
  if Camera.new(columns, rows).cell(0, 0).1 == rows - 1 { rows - 1 } else { rows }
}

// The row of the picture that has the @.
fn tip_row(game: App, columns: Size, rows: Size) -> Int {
  lens = Camera.new(columns, picture_rows(columns, rows))
  lens.cell_of(game.race.plants[player].steered_shoot().stem.tip()).1
}

fn draw_race(edit frame: Frame, game: App, edit backdrop: Backdrop, tints: Palette) {
  (columns, rows) = (frame.columns, picture_rows(frame.columns, frame.rows))
  var picture = backdrop.picture_of(Scene.new(game.race, columns, rows, tints))
  vines.draw_live(edit picture, Camera.new(columns, rows), game.race)
  picture.show(edit frame, tints.has_backgrounds)
  dashboard.draw_warning(edit frame, game)
}
