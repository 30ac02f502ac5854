// A game on a screen with no terminal, for the tests of the keys and of what's shown.
import colors { ColorSupport }
import extra/term_ui as ui
import extra/tui { Frame, Style }
import ./app { App }
import ./cast { player }
import ./layout
import ./plant { Plant }
import ./scenery { Backdrop }
import ./snapshot { Snapshot }
import ./space { Point }
import ./stem { Stem }
import ./view

pub data Sitting {
  game: App,
  session: ui.Session,
  backdrop: Backdrop = Backdrop.new(),
  support: ColorSupport = :true_color,
}

// Forest 1, before the start.
pub fn Sitting.new(columns: Int = 80, rows: Int = 24) -> Sitting {
  Sitting.of(App.new(1), columns, rows)
}

pub fn Sitting.of(take game: App, columns: Int = 80, rows: Int = 24) -> Sitting {
  Sitting { game, session: ui.Session.new((columns, rows)) }
}

pub fn Sitting.vine(self) -> read Plant { @game.race.plants[player] }

// The stem of the steered shoot.
pub fn Sitting.stem(self) -> read Stem { @vine().steered_shoot().stem }

pub fn Sitting.tip(self) -> Point { @stem().tip() }

pub fn Sitting.frame(edit self) -> Frame {
  @session.render((edit provider) => with ui.View = edit provider {
    view.show(edit @game, edit @backdrop, @support, has_caught_up: true)
  })
}

pub fn Sitting.screen(edit self) -> Text { @frame().text() }

// The picture of the race, on a screen where it fills the stage, as it does at 80 by 24.
pub fn Sitting.picture(edit self) -> Snapshot {
  Snapshot.new(@frame(), layout.rows_above, layout.rows_below)
}

// The style in which this text is first shown.
pub fn Sitting.style_of(edit self, text: Str) -> Style {
  runs = @frame().runs().flat_map(row => row)
  runs.first_where(run => run.text.contains(text))?.style else panic("{text} isn't shown")
}

// Returns the screen as it is afterward.
pub fn Sitting.type_keys(edit self, keys: Str) -> Text {
  @session.send_keys(keys)
  @screen()
}

// Lets time pass, and draws each frame.
pub fn Sitting.wait(edit self, ticks: Int) {
  for _ in 0..ticks {
    @session.advance(50ms)
    _ = @screen()
  }
}

// Starts the race, and lets it run to its end with no more keys.
pub fn Sitting.sit_out(edit self) {
  _ = @type_keys(" ")
  while @game.phase is :racing { @game.tick() }
}
