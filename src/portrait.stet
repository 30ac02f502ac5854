// The end of a round: a portrait of the tangle, and each plant's share of the sun.
import colors { ColorSupport }
import extra/term_ui as ui
import extra/tui { Frame, Run, Style }
import ./app { App }
import ./camera { Camera }
import ./canvas { Canvas, rgb }
import ./cast { player, title_of }
import ./palette { Palette }
import ./plant { Plant }
import ./round { Round }
import ./scenery { Backdrop, Scene }
import ./vines { look_of }

const petal = rgb(0xe02848)

pub fn show(game: App, edit backdrop: Backdrop, support: ColorSupport) {
  race = game.race
  ui.panel("Forest {game.number}: {verdict(race)}", height: :fill, () => {
    ui.canvas((edit frame) => draw_tangle(edit frame, race, edit backdrop, palette.paper(support)))
  })

  for who in by_place(race) {
    ui.styled_text(share_row(race, who), wraps: false, align: :center)
  }

  ui.label(
    "{uncaught_percent(race)}% fell to the floor.   N new forest   R same forest   Q quit",
    style: Style { dim: true },
    align: :center,
  )
}

fn by_place(race: Round) -> List<Size> {
  claim result.size == race.plants.size
  claim every who in 0..race.plants.size { result.has(who) }
  claim every i in 1..result.size { race.place(result[i - 1]) <= race.place(result[i]) }

  List.filled_by(race.plants.size, who => Size(who)).sorted_by(who => race.place(who))
}

spec fn wins_alone(race: Round, who: Int) -> Bool {
  0 <= who < race.plants.size
    and every i, other in race.plants { i == who or other.caught < race.plants[who].caught }
}

fn verdict(race: Round) -> Text {
  claim (result == "You won the gap!") == wins_alone(race, 0)
  claim if wins_alone(race, 1) { result == "Ivy won the gap" }
  claim if wins_alone(race, 2) { result == "Bindweed won the gap" }
  claim if wins_alone(race, 3) { result == "Fig won the gap" }

  winners = race.winners()
  match winners {
    [only] if only == player => "You won the gap!"
    [only] => "{title_of(only)} won the gap"
    else => "{winners.map(who => title_of(who)).join(" and ")} shared the gap"
  }
}

fn uncaught_percent(race: Round) -> Int {
  claim 2 * ((100 - result) * race.rays_fallen - 100 * race.plants.sum(vine => vine.caught)).abs()
    <= race.rays_fallen

  round.percent(race.rays_fallen - race.plants.sum(vine => vine.caught), race.rays_fallen)
}

const bar_cells = 22

// The winner's bar is full, and the others are in proportion.
fn share_row(race: Round, who: Size) -> List<Run> {
  (vine, look) = (race.plants[who], look_of(who))
  most = race.plants.map(each => each.caught).max() else panic("a round has plants")
  bar = "█".repeat(vine.caught * bar_cells / max(most, 1))
  [
    Run {
      text: "{race.place(who)}. {title_of(who).pad_end(9)}{bar.pad_end(bar_cells)}{"{race.share(who)}% of the sun".pad_start(16)}",
      style: Style { color: look.color.color(), bold: who == player },
    },
    Run {
      text: "{vine.caught.with_commas().pad_start(9)} rays  {vine.leaf_count().with_noun("leaf", "leaves").pad_start(10)}",
      style: Style { dim: true },
    },
  ]
}

// The vines are drawn in ink on paper, like a botanical plate, and the winner is in flower.
fn draw_tangle(edit frame: Frame, race: Round, edit backdrop: Backdrop, tints: Palette) {
  lens = Camera.new(frame.columns, frame.rows)
  var picture = backdrop.picture_of(Scene.new(race, frame.columns, frame.rows, tints))
  for who in by_place(race).reversed() {
    ink = if tints.has_backgrounds { look_of(who).ink } else { look_of(who).color }
    for shoot in race.plants[who].shoots { vines.draw_stem(edit picture, lens, shoot, ink, ink) }
    for blade in race.blades() {
      if blade.plant == who { vines.draw_leaf(edit picture, lens, blade, ink) }
    }
  }

  for who, vine in race.plants {
    if race.place(who) == 1 { draw_flowers(edit picture, lens, vine) }
  }

  picture.show(edit frame, tints.has_backgrounds)
}

fn draw_flowers(edit picture: Canvas, lens: Camera, vine: Plant) {
  for shoot in vine.shoots {
    for leaf in shoot.stem.leaves {
      picture.mark(lens.cell_of(shoot.stem.nodes[leaf.node]), '✿', petal)
    }
  }
}
