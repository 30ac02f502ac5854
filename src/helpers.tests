import random
import extra/tui { Frame, Style }
import ./app { App, ForestNumber, player }
import ./plant { Command }
import ./rival { Rival }
import ./sky

const growing_commands: List<Command> = [
  :turn_left,
  :turn_right,
  :faster,
  :slower,
  :grip,
  :leaf,
  :branch,
  :next_shoot,
  :pick(0),
  :pick(1),
  :pick(2),
  :pick(3),
  :pick(4),
]

pub const commands: List<Command> = growing_commands + [:prune]

// What to press at random. Pruning keeps a plant small, so some runs go without it.
pub const key_sets: List<List<Command>> = [growing_commands, commands]

pub const names = ["You", "Ivy", "Bindweed", "Fig"]

pub fn rounded_percent(part: Int, whole: Int) -> F64 { (100.0 * F64(part) / F64(whole)).round() }

// Plays a round with a rival's mind at the keys, to its end or for this many ticks.
pub fn piloted(number: ForestNumber, ticks: Int = sky.round_ticks) -> App {
  var game = App.new(number), rng = random.new(number)
  var pilot = Rival.new(player, :greedy, game.race.forest, edit rng)
  game.resume()
  for _ in 0..ticks {
    if pilot.decide(game.race) is some(order) { game.command(order) }
    game.tick()
  }

  game
}

// A race in which the player's seedling has rested until it has this much sugar, with time to
// spare. In most forests it's shaded too soon.
pub fn saved_up(sugar: Int) -> App {
  for number in 0..100 {
    var game = App.new(ForestNumber(number))
    game.resume()
    game.command(:slower)
    for _ in 0..sky.round_ticks * 2 / 3 {
      game.tick()
      if game.race.plants[player].sugar >= sugar { return game }
    }
  }

  panic("no seedling saved that much")
}

pub data Glimpse { glyph: Char, style: Style }

// What's on a screen, cell by cell.
pub type Cells { rows: List<List<Glimpse>> }

pub fn Cells.new(frame: Frame) -> Cells {
  rows = frame.runs().map(row => row.flat_map(run => {
    run.text.char_list().map(glyph => Glimpse { glyph, style: run.style })
  }))

  Cells { rows }
}

// The cell that holds this dot of a picture.
pub fn Cells.at(self, dot: (Int, Int)) -> Glimpse {
  @rows[dot.1 / 4].get(dot.0 / 2) else Glimpse { glyph: ' ', style: Style {} }
}
