import random
import ./app { ForestNumber }
import ./helpers { commands }

test "whatever is pressed, a warning's advice can be followed, and helps" {
  number = ForestNumber(each(1..=8))
  var game = App.new(number), rng = random.new(number)
  game.resume()
  while game.phase is :racing {
    if rng.chance(0.1) { game.command(commands[rng.below(commands.size)]) }
    game.tick()
    if game.refusal() is not none { continue }

    (vine, advice) = (game.race.plants[player], warning(game)?.text else "")
    expect advice.char_count() <= 78
    expect advice.contains("Too heavy") == vine.steered_shoot().stem.is_overloaded()

    // The tip can't go anywhere while it waits for a leaf.
    expect advice.contains("F calls")
      == (vine.steered_shoot().is_budding and not vine.can_afford(leaf_price))
    if advice.contains("slower pace") {
      expect vine.steered_shoot().pace.slower.segment_price
        < vine.steered_shoot().pace.segment_price
    }
  }
}
