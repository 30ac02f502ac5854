// The words and gauges around the picture of the race.
import extra/term_ui as ui
import extra/tui { Run, Style }
import ./app { App }
import ./cast { player }
import ./lettering { caution, muted, shown_sugar, strong }
import ./plant
import ./round { Round }
import ./shoot { leaf_price, waiting_weight }
import ./stem { leaf_weight, weight_limit }
import ./vines { look_of }
import ./warning

// The side of the next leaf is here too, since the mark beside the tip can be covered.
pub fn keys(race: Round) {
  bud = vines.bud_mark(race.plants[player].steered_shoot().stem.next_side())
  runs = hint("←→", "turn")
    + hint("↑↓", "pace")
    + hint("Space", "grip")
    + hint("F", "leaf{bud}")
    + hint("B", "branch")
    + hint("X", "cut")
    + hint("Tab/1-5", "pick")
    + hint("P", "pause")
    + hint("QQ", "quit")

  ui.styled_text(runs, wraps: false)
}

// There's only room for one space between hints, so it's the bright key that sets each apart.
fn hint(key: Str, meaning: Str) -> List<Run> {
  [Run { text: " {key} " }, Run { text: meaning, style: muted }]
}

// A warning is written below the floor, so that it hides neither the race nor the keys. If it's too
// long for the screen, it loses its end and not its start.
pub fn draw_warning(edit frame: tui.Frame, game: App) {
  notice = warning.for_player(game) else return
  text = " {notice.text} "
  frame.put(max(frame.columns - text.char_count(), 0) / 2, frame.rows - 1, text, notice.style)
}

// The size of the welcome's panel, with its border.
const welcome_columns = 70
const welcome_rows = 17

// The welcome is in the middle of the screen. If it would cover the @ there, and fits above it, it
// hangs from the standings. Call this just before the picture. The size and row are the picture's.
pub fn welcome(game: App, columns: Size, rows: Size, tip_row: Int) {
  // The middle of the screen is half a row below the picture's.
  if not welcome_rows <= tip_row < (rows + welcome_rows + 1) / 2 {
    return ui.overlay(:center, () => welcome_panel(game))
  }

  // An overlay can only be placed under something, so this is an empty row for it to hang from.
  ui.row(height: :fixed(0), padding: (max(columns - welcome_columns, 0) / 2, 0), () => {
    ui.spacer()
    ui.overlay(:below, () => welcome_panel(game))
  })
}

fn welcome_panel(game: App) {
  ui.panel("Race for the Gap", padding: (2, 0), () => {
    ui.label("A giant has fallen. Catch the most sun before the gap shuts.")
    ui.label("You are the green @ on the floor.", style: Style {
      color: look_of(player).color.color(),
      bold: true,
    })

    instruction("← →", "Steer. The light is strongest just under the gap.")
    instruction("↑ ↓", "Set the pace. Speed burns sugar.")
    instruction(
      "F",
      "Unfold a leaf, for {shown_sugar(leaf_price)} sugar. It earns until it's shaded.",
    )
    instruction("", "The ‹ or › beside your tip shows which side it'll be on.")
    instruction(
      "Space",
      "Grip bark, for {shown_sugar(plant.grip_price)} sugar. Stem weighs 1 and a leaf {leaf_weight},",
    )
    instruction("", "and more than {weight_limit} beyond your last grip will sag.")
    instruction(
      "B",
      "Branch at the {vines.fork_mark}, your last grip on bark, for {shown_sugar(plant.branch_prices[0])} sugar.",
    )
    instruction("", "The price doubles with each shoot you have, up to {plant.most_shoots}.")
    instruction("Tab", "Steer the next shoot, or pick one with 1 to {plant.most_shoots}. The")
    instruction("", "others grow on until they weigh {waiting_weight} or lie on the floor.")
    instruction("X", "Cut off the steered shoot, for free, unless it's shoot 1.")
    ui.label("")
    ui.label("Space starts forest {game.number}. N finds another.", style: strong, align: :center)
  })
}

fn instruction(key: Str, meaning: Str) {
  ui.styled_text(
    [Run { text: key.pad_end(7), style: caution }, Run { text: meaning }],
    wraps: false,
  )
}

// This hangs from what was drawn just before it, over the roof.
pub fn pause_notice() {
  ui.overlay(:below, () => ui.panel("Paused", padding: (1, 0), () => {
    ui.label("P carry on   R start again   N new forest   Q quit")
  }))
}
