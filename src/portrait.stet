// The end of a round: a portrait of the tangle, and each plant's share of the sun.
import colors { ColorSupport }
import extra/term_ui as ui
import extra/tui { Frame, Run, Style }
import ./app { App, player }
import ./camera { Camera }
import ./canvas { Canvas, rgb }
import ./palette { Palette }
import ./plant { Plant }
import ./round { Round }
import ./scenery
import ./vines { Vine }

const petal = rgb(0xe02848)

pub fn show(game: App, support: ColorSupport) {
  race = game.race
  ui.panel("Forest {game.number}: {verdict(race)}", height: :fill, () => {
    ui.canvas((edit frame) => draw_tangle(edit frame, race, palette.paper(support)))
  })

  for who in by_place(race) {
    ui.styled_text(share_row(race, who), wraps: false, align: :center)
  }

  ui.label(
    "{uncaught_percent(race)}% fell to the floor.   N new forest   R same forest   Q quit",
    style: Style { dim: true },
    align: :center,
  )
}

fn by_place(race: Round) -> List<Size> {
  List.filled_by(race.plants.size, who => Size(who)).sorted_by(who => race.place(who))
}

fn verdict(race: Round) -> Text {
  winners = by_place(race).filter(who => race.place(who) == 1)
  match winners {
    [only] if only == player => "You won the gap!"
    [only] => "{Vine.all[only].title} won the gap"
    else => "{winners.map(who => Vine.all[who].title).join(" and ")} shared the gap"
  }
}

fn uncaught_percent(race: Round) -> Int {
  round.percent(race.rays_fallen - race.plants.sum(vine => vine.caught), race.rays_fallen)
}

const bar_cells = 22

// The winner's bar is full, and the others are in proportion.
fn share_row(race: Round, who: Size) -> List<Run> {
  (vine, look) = (race.plants[who], Vine.all[who])
  most = race.plants.map(each => each.caught).max() else panic("a round has plants")
  bar = "█".repeat(vine.caught * bar_cells / max(most, 1))
  [
    Run {
      text: "{race.place(who)}. {look.title.pad_end(9)}{bar.pad_end(bar_cells)}{"{race.share(who)}% of the sun".pad_start(16)}",
      style: Style { color: look.color.color(), bold: who == player },
    },
    Run {
      text: "{vine.caught.with_commas().pad_start(9)} rays  {vine.stem.leaves.size.with_noun("leaf", "leaves").pad_start(10)}",
      style: Style { dim: true },
    },
  ]
}

// The vines are drawn in ink on paper, like a botanical plate, and the winner is in flower.
fn draw_tangle(edit frame: Frame, race: Round, tints: Palette) {
  lens = Camera.new(frame.columns, frame.rows)
  var picture = scenery.paint(race, lens, frame.columns, frame.rows, tints)
  for who in by_place(race).reversed() {
    ink = if tints.has_backgrounds { Vine.all[who].ink } else { Vine.all[who].color }
    vines.draw_stem(edit picture, lens, race.plants[who], ink, ink)
    for blade in race.blades() {
      if blade.plant == who { vines.draw_leaf(edit picture, lens, blade, ink) }
    }
  }

  for who, vine in race.plants {
    if race.place(who) == 1 { draw_flowers(edit picture, lens, vine) }
  }

  picture.show(edit frame, tints.has_backgrounds)
}

fn draw_flowers(edit picture: Canvas, lens: Camera, vine: Plant) {
  for leaf in vine.stem.leaves {
    (x, y) = lens.dot_of(vine.stem.nodes[leaf.node])
    picture.mark(x, y, '✿', petal)
  }
}

test "plants that tie share the win" {
  expect verdict(App.new(1).race) == "You and Ivy and Bindweed and Fig shared the gap"
}
