// race-for-the-gap [--forest N]
//
// Runs the game on the terminal until the player quits.
import cli
import io
import screen_io { ScreenIo }
import terminal
import extra/term_ui as ui
import ./app { App, ForestNumber }
import ./backlog { Backlog, CountingScreen, FrameCount }
import ./scenery { Backdrop }
import ./view

// Steer a vine toward a hole in the forest roof, paying for speed with leaves that your rivals can
// shade.
data Options {
  forest: ForestNumber?,  // play forest number N, and not a random one
}

Options is cli.Cli { forest as "--forest N" }

// How long the program has to finish after a signal such as SIGTERM.
const time_to_stop = 5s

// A random forest gets a number below this, which is easy to pass on to a friend.
const short_numbers = 100_000

// Takes over the terminal, runs the view until it ends, and then puts the terminal back.
fn run_on_screen(take app: App) -> ui.Ending {
  var state = (app, Backdrop.new())
  (ending, received) = terminal.full_screen(time_to_stop, screen => with ScreenIo = screen.io() {
    support = ScreenIo.palette()
    options = ui.Options { uses_mouse: false }
    with Backlog = FrameCount {}, ScreenIo = CountingScreen {} {
      ui.run(edit state, options, (edit draft, edit provider) => with ui.View = edit provider {
        view.show(edit draft.0, edit draft.1, support, has_caught_up: Backlog.is_empty())
      })
    }
  })

  // If a signal stopped the program, it exits by that signal once main has returned.
  if received is some(signal) { Signals.exit_with_signal(signal) }
  ending
}

fn main() -> u8 {
  options = cli.read<Options>("race-for-the-gap") catch e { return cli.report(e) }
  app = App.new(options.forest else ForestNumber(Random.below(short_numbers)))
  ending = run_on_screen(app) catch e {
    return io.report(1, "race-for-the-gap: can't use the terminal: {e}")
  }

  match ending {
    :quit => 0
    :interrupted => 130  // as a shell reports Ctrl-C
  }
}
