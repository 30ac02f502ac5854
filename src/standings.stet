// The top row of the screen: each plant's share so far, and the clock.
import extra/term_ui as ui
import extra/tui { Run, Style }
import ./cast { Racer }
import ./lettering { danger, strong }
import ./round { Round }
import ./sky
import ./vines { look_of }

// On a screen that's narrower than this, the row leaves out the names to keep its numbers.
const full_columns = 66

pub fn show(race: Round) {
  ui.with_size(height: :fixed(1), (columns, _) => {
    show_row(race, has_room: columns >= full_columns)
  })
}

fn show_row(race: Round, has_room: Bool) {
  var runs = List<Run>()
  for who, racer in Racer.all {
    look = look_of(who)
    is_leading = race.place(who) == 1 and race.plants[who].caught > 0
    style = Style { color: look.color.color(), bold: is_leading, reverse: is_leading }
    name = if has_room { "{look.tip} {racer.title}" } else { "{look.tip}" }
    runs.push(Run { text: " {name} {"{race.share(who)}".pad_start(2)}% ", style })
  }

  seconds = (sky.round_ticks - race.sky.now).ceil_div(sky.ticks_per_second)
  ui.row(() => {
    ui.styled_text(runs, wraps: false, width: :fill)
    ui.label("Gap shuts in {seconds}s ", style: if seconds <= 10 { danger } else { strong })
  })
}
