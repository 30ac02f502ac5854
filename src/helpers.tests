import random
import extra/tui { Frame, Style }
import ./app { App, ForestNumber, player }
import ./rival { Rival }
import ./sky

// Plays a round with a rival's mind at the keys, to its end or for this many ticks.
pub fn piloted(number: ForestNumber, ticks: Int = sky.round_ticks) -> App {
  var game = App.new(number), rng = random.new(number)
  var pilot = Rival.new(player, :greedy, game.race.forest, edit rng)
  game.resume()
  for _ in 0..ticks {
    if pilot.decide(game.race) is some(order) { game.command(order) }
    game.tick()
  }

  game
}

pub data Glimpse { glyph: Char, style: Style }

// What's on a screen, cell by cell.
pub type Cells { rows: List<List<Glimpse>> }

pub fn Cells.new(frame: Frame) -> Cells {
  rows = frame.runs().map(row => row.flat_map(run => {
    run.text.char_list().map(glyph => Glimpse { glyph, style: run.style })
  }))

  Cells { rows }
}

// The cell that holds this dot of a picture.
pub fn Cells.at(self, dot: (Int, Int)) -> Glimpse {
  @rows[dot.1 / 4].get(dot.0 / 2) else Glimpse { glyph: ' ', style: Style {} }
}
