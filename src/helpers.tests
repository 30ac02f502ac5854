import random
import ./app { App, ForestNumber, player }
import ./rival { Rival }
import ./sky

// Plays a round with a rival's mind at the keys, to its end or for this many ticks.
pub fn piloted(number: ForestNumber, ticks: Int = sky.round_ticks) -> App {
  var game = App.new(number), rng = random.new(number)
  var pilot = Rival.new(player, :greedy, game.race.forest, edit rng)
  game.resume()
  for _ in 0..ticks {
    if pilot.decide(game.race) is some(order) { game.command(order) }
    game.tick()
  }

  game
}
