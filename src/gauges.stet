// The row under the picture: the player's sugar, pace and weight, and the price of a branch.
import extra/term_ui as ui
import extra/tui { Run, Style }
import ./cast { player }
import ./lettering { caution, danger, muted, shown_sugar, strong }
import ./plant { Plant }
import ./round { Round }
import ./sky
import ./stem { weight_limit }
import ./vines

// On a screen that's narrower than this, the row leaves out words and bars to keep its numbers.
const full_columns = 80

pub fn show(race: Round) {
  ui.with_size(height: :fixed(1), (columns, _) => {
    has_room = columns >= full_columns
    vine = race.plants[player]
    runs = sugar_gauge(race, has_room) + pace_gauge(vine, has_room) + weight_gauge(race, has_room)
    ui.styled_text(runs + branch_gauge(vine, has_room), wraps: false)
  })
}

fn sugar_gauge(race: Round, has_room: Bool) -> List<Run> {
  income = race.sunlight()[player] * sky.ticks_per_second
  [
    Run { text: " Sugar ", style: muted },
    Run { text: "{shown_sugar(race.plants[player].sugar)}".pad_end(5), style: strong },
    Run { text: "+{rate(income, has_room)}", style: if income == 0 { danger } else { Style {} } },
  ]
}

fn pace_gauge(vine: Plant, has_room: Bool) -> List<Run> {
  pace = vine.steered_shoot().pace
  marks = if has_room { "▸".repeat(Int(pace)).pad_end(4) } else { "" }
  [
    Run { text: if has_room { "Pace " } else { "" }, style: muted },
    Run { text: "{marks}{pace.name.pad_end(7)}", style: strong },
    Run { text: "-{rate(vine.upkeep(), has_room)}" },
  ]
}

fn weight_gauge(race: Round, has_room: Bool) -> List<Run> {
  shoot = race.plants[player].steered_shoot()
  weight = shoot.stem.weight()
  style = if shoot.stem.is_overloaded() {
    danger
  } else if vines.is_straining(shoot) {
    caution
  } else {
    Style { color: :green }
  }

  meter = if has_room { "{bar(weight, weight_limit, 7)} " } else { "" }
  has_bark = race.forest.is_in_reach(shoot.stem.tip())
  [
    Run { text: if has_room { "Weight " } else { "Wt " }, style: muted },
    Run { text: meter + "{weight}/{weight_limit}".pad_end(6), style },
    Run { text: if has_bark { "BARK " } else { "     " }, style: strong },
  ]
}

// The price stands out when B would work.
fn branch_gauge(vine: Plant, has_room: Bool) -> List<Run> {
  price = vine.branch_price().map(sugar => "{vines.fork_mark} {shown_sugar(sugar)}") else "full"
  [
    Run { text: if has_room { "Branch " } else { "" }, style: muted },
    Run { text: price, style: if vine.branch_refusal() is none { strong } else { muted } },
  ]
}

fn rate(sugar_each_second: Int, has_room: Bool) -> Text {
  amount = shown_sugar(sugar_each_second)
  if has_room { "{amount}/s".pad_end(6) } else { "{amount}".pad_end(4) }
}

fn bar(amount: Int, full: Int, cells: Size) -> Text {
  filled = min(amount, full) * cells / full
  "█".repeat(filled) + "·".repeat(cells - filled)
}

expect bar(0, 28, 4) == "····" and bar(27, 28, 4) == "███·" and bar(99, 28, 4) == "████"
