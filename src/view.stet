// What each key does, when the race ticks, and which screen is shown.
import colors { ColorSupport }
import extra/term_ui as ui
import extra/tui { Key }
import ./app { App }
import ./layout
import ./palette
import ./plant { Command }
import ./portrait
import ./scenery { Backdrop }
import ./sky

// This runs again after every key or timer, so the state only changes inside a handler.
// `has_caught_up` says whether the terminal has taken every frame so far.
pub fn show(edit game: App, edit backdrop: Backdrop, support: ColorSupport, has_caught_up: Bool) {
  // Nothing happens unseen.
  claim if not has_caught_up { App.tick never called }

  ui.intercept_keys(event => match event {
    :key(key, :plain) => press(edit game, key)
    // Esc with another key just behind it arrives as Alt and that key, and still has to pause.
    :key(_, :alt) => press(edit game, :escape)
    else => false
  })

  // A beat that finds the terminal behind is dropped, so the race never has to catch up.
  is_beat = game.phase is :racing and ui.every("tick", 1s / sky.ticks_per_second)
  if is_beat and has_caught_up { game.tick() }
  if game.phase is :finished {
    portrait.show(game, edit backdrop, support)
  } else {
    layout.show(game, edit backdrop, palette.daylight(support))
  }
}

table command_for(key: Key) -> Command? {
  :left or :char('a')      => :turn_left
  :right or :char('d')     => :turn_right
  :up or :char('w')        => :faster
  :down or :char('s')      => :slower
  :char(' ')               => :grip
  :char('f') or :char('l') => :leaf
  :char('b')               => :branch
  :char('x')               => :prune
  :tab                     => :next_shoot
  :char('1')               => :pick(0)
  :char('2')               => :pick(1)
  :char('3')               => :pick(2)
  :char('4')               => :pick(3)
  :char('5')               => :pick(4)
  else                     => none
}

// Returns whether the key meant anything. A round ends while the player is still tapping, so no
// key that plays the game leaves the portrait.
fn press(edit game: App, typed: Key) -> Bool {
  key: Key = if typed is :char(letter) { :char(letter.lower_ascii()) } else { typed }
  if game.phase is :racing and command_for(key) is some(order) {
    game.command(order)
    return true
  }

  match (game.phase, key) {
    // Q is next to the keys that steer, so one slip shouldn't end a race.
    (:racing, :char('p') | :char('q') | :escape) => game.pause()
    (_, :char('q')) => ui.quit()
    (:ready | :paused, :char(' ') | :char('p') | :enter) => game.resume()
    (:paused | :finished, :char('r')) => game = game.again()
    (:ready | :paused | :finished, :char('n')) => game = game.next_forest()
    else => return false
  }

  true
}
