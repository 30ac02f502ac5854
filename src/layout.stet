// Where each thing goes on the screen until the round ends. All that keeps the welcome and the
// warnings off the player's @ is in this file.
import extra/term_ui as ui
import extra/tui { Frame, Run }
import ./app { App }
import ./camera { Camera }
import ./cast { player }
import ./gauges
import ./key_help
import ./palette { Palette }
import ./scenery { Backdrop, Scene }
import ./space { Point }
import ./standings
import ./vines
import ./warning
import ./welcome { Welcome }

// The standings are above the stage, and the gauges and the line of keys are below it.
pub const rows_above = 1
pub const rows_below = 2

pub fn show(game: App, edit backdrop: Backdrop, tints: Palette) {
  vine = game.race.plants[player]
  standings.show(game.race)
  if game.phase is :paused { ui.overlay(:below, () => key_help.show_pause_box()) }
  ui.with_size((columns, rows) => {
    if game.phase is :ready {
      stage = Stage { columns, rows }
      stage.show_welcome(Welcome.new(game.number), vine.steered_shoot().stem.tip())
    }

    ui.canvas((edit frame) => draw_stage(edit frame, game, edit backdrop, tints))
  })

  gauges.show(game.race)
  key_help.show_line(vine)
}

// The part of the screen that has the picture of the race. Its rows are counted from its own top.
data Stage { columns: Size, rows: Size }

fn Stage.warning_row(self) -> Int { @rows - 1 }

// No tip goes below the floor, so a warning can lie over the soil. If the floor itself would be in
// the warning's row, the picture gives that row up.
fn Stage.picture_rows(self) -> Size {
  (_, floor_row) = Camera.new(@columns, @rows).cell(0, 0)
  if floor_row == @warning_row() { @rows - 1 } else { @rows }
}

fn Stage.lens(self) -> Camera { Camera.new(@columns, @picture_rows()) }

// The first row below a box of this height that's centered on the whole screen.
fn Stage.row_below_centered(self, height: Size) -> Int {
  screen_rows = rows_above + @rows + rows_below
  (screen_rows + height) / 2 - rows_above
}

// The welcome is centered, unless it has to hang from the standings to stay above the tip.
fn Stage.show_welcome(self, welcome: Welcome, tip: Point) {
  (_, tip_row) = @lens().cell_of(tip)
  is_clear_if_centered = tip_row >= @row_below_centered(welcome.rows())
  is_clear_if_hung = tip_row >= welcome.rows()
  if is_clear_if_hung and not is_clear_if_centered {
    hang(left: max(@columns - welcome.columns(), 0) / 2, () => welcome.show())
  } else {
    ui.overlay(:center, () => welcome.show())
  }
}

// Floats a box at the top of the stage. An overlay can only be placed under something, so this adds
// an empty row for it to hang from, and has to come before the picture.
fn hang(left: Size, box: fn()) {
  ui.row(height: :fixed(0), padding: (left, 0), () => {
    ui.spacer()
    ui.overlay(:below, box)
  })
}

fn draw_stage(edit frame: Frame, game: App, edit backdrop: Backdrop, tints: Palette) {
  stage = Stage { columns: frame.columns, rows: frame.rows }
  var picture =
    backdrop.picture_of(Scene.new(game.race, stage.columns, stage.picture_rows(), tints))
  vines.draw_live(edit picture, stage.lens(), game.race)
  picture.show(edit frame, tints.has_backgrounds)
  if warning.for_player(game) is some(notice) { stage.draw_warning(edit frame, notice) }
}

// If the warning is too long for the screen, it loses its end and not its start.
fn Stage.draw_warning(self, edit frame: Frame, notice: Run) {
  text = " {notice.text} "
  frame.put(max(@columns - text.char_count(), 0) / 2, @warning_row(), text, notice.style)
}
