import random
import ./app { App, ForestNumber }
import ./cast { player }
import ./forest { Forest, Limb }
import ./plant { Command, Plant }
import ./rival { Rival }
import ./sky
import ./space { Point, roof, step }

const growing_commands: List<Command> = [
  :turn_left,
  :turn_right,
  :faster,
  :slower,
  :grip,
  :leaf,
  :branch,
  :next_shoot,
  :pick(0),
  :pick(1),
  :pick(2),
  :pick(3),
  :pick(4),
]

pub const commands: List<Command> = growing_commands + [:prune]

// What to press at random. Pruning keeps a plant small, so some runs go without it.
pub const key_sets: List<List<Command>> = [growing_commands, commands]

pub const names = ["You", "Ivy", "Bindweed", "Fig"]

pub const arrow_glyphs = "↑↗→↘↓↙←↖"

pub fn rounded_percent(part: Int, whole: Int) -> F64 { (100.0 * F64(part) / F64(whole)).round() }

pub const root = Point { x: 80 * step, y: 0 }
pub const clearing = Forest { center: 80 * step }

// A trunk stands right behind the root.
pub const grove = Forest {
  center: 80 * step,
  limbs: [
    Limb {
      wood: :trunk,
      from: root,
      to: Point { x: root.x, y: roof },
      from_radius: step,
      to_radius: step,
    },
  ],
}

// Gives a plant in the grove these commands, none of which may be refused.
pub fn tell(edit vine: Plant, orders: [Command]) {
  for order in orders { expect vine.obey(order, grove) is none }
}

// Sprints the steered shoot to this weight, on no more light than it needs, and then rests it.
fn grow_and_rest(edit vine: Plant, weight: Int) {
  tell(edit vine, [:faster, :faster, :faster])
  while vine.steered_shoot().stem.weight() < weight {
    vine.live(max(vine.steered_shoot().price_due(is_steered: true) - vine.spare_sugar(), 0), 1)
  }

  tell(edit vine, [:slower, :slower, :slower])
}

// A plant with resting shoots of these weights, and this much sugar as the screen counts it.
pub fn resting_plant(weights: [Int], sugar: Int) -> Plant {
  var vine = Plant.new(root)
  for _ in 1..weights.size { tell(edit vine, [:slower, :branch]) }
  tell(edit vine, [:slower])
  for i, weight in weights {
    tell(edit vine, [:pick(i)])
    grow_and_rest(edit vine, weight)
  }

  vine.live(10 * sugar - vine.sugar, 1)
  vine
}

// Plays a round with a rival's mind at the keys, to its end or for this many ticks.
pub fn piloted(number: ForestNumber, ticks: Int = sky.round_ticks) -> App {
  var game = App.new(number), rng = random.new(number)
  var pilot = Rival.new(player, :greedy, game.race.forest, edit rng)
  game.resume()
  for _ in 0..ticks {
    if pilot.decide(game.race) is some(order) { game.command(order) }
    game.tick()
  }

  game
}

// Plays a round in which one of the keys is pressed at random, with this chance in each tick. It
// calls `check` at the start, and after every press and every tick.
pub fn play_at_random(
  number: ForestNumber,
  keys: [Command],
  chance: F64,
  ticks: Int = sky.round_ticks,
  check: fn(App),
) {
  var game = App.new(number), rng = random.new(number)
  game.resume()
  check(game)
  for _ in 0..ticks {
    if rng.chance(chance) {
      game.command(keys[rng.below(keys.size)])
      check(game)
    }

    game.tick()
    check(game)
  }
}

// The player's plant as it would be after a tick without light.
pub fn after_dark_tick(game: App) -> Plant {
  var vine = copy game.race.plants[player]
  vine.live(0, game.race.sky.now + 1)
  vine
}

// A race in which the player's seedling has rested until it has this much sugar, with time to
// spare. In most forests it's shaded too soon.
pub fn saved_up(sugar: Int) -> App {
  for number in 0..100 {
    var game = App.new(ForestNumber(number))
    game.resume()
    game.command(:slower)
    for _ in 0..sky.round_ticks * 2 / 3 {
      game.tick()
      if game.race.plants[player].sugar >= sugar { return game }
    }
  }

  panic("no seedling saved that much")
}
