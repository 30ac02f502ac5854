// Reminders of the keys: the line at the foot of the screen, and the pause box.
import extra/term_ui as ui
import extra/tui { Run }
import ./lettering { muted }
import ./plant { Plant }
import ./vines

// The side of the next leaf is here too, since the mark beside the tip can be covered.
pub fn show_line(vine: Plant) {
  bud = vines.bud_mark(vine.steered_shoot().stem.next_side())
  runs = hint("←→", "turn")
    + hint("↑↓", "pace")
    + hint("Space", "grip")
    + hint("F", "leaf{bud}")
    + hint("B", "branch")
    + hint("X", "cut")
    + hint("Tab/1-5", "pick")
    + hint("P", "pause")
    + hint("QQ", "quit")

  ui.styled_text(runs, wraps: false)
}

// There's only room for one space between hints, so it's the bright key that sets each apart.
fn hint(key: Str, meaning: Str) -> List<Run> {
  [Run { text: " {key} " }, Run { text: meaning, style: muted }]
}

pub fn show_pause_box() {
  ui.panel("Paused", padding: (1, 0), () => {
    ui.label("P carry on   R start again   N new forest   Q quit")
  })
}
