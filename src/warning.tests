import ./app { ForestNumber }
import ./helpers {
  after_dark_tick, commands, key_sets, play_at_random, resting_plant, saved_up, tell,
}
import ./plant { Command }
import ./shoot { leaf_price }
import ./sitting { Sitting }

fn App.grow_to(edit self, weight: Int) {
  while @race.plants[player].steered_shoot().stem.weight() < weight and @phase is :racing {
    @tick()
  }
}

// Returns the last sentence of a warning if it names shoots that are saving, and then the rest.
fn split_saving(advice: Str) -> (Text, Text) {
  if not advice.contains("saving for") { return ("", advice) }
  (first, second) = advice.cut('!')
  if second is some(saving) { (saving, first) } else { (first, "") }
}

test "a refusal is explained for a moment" {
  var sitting = Sitting.new()
  expect sitting.type_keys(" f").contains("too close to your last leaf")
  sitting.wait(29)
  expect sitting.screen().contains("too close")
  sitting.wait(1)
  expect not sitting.screen().contains("too close")
}

test "a refusal outlasts a turn, but not a grip that works" {
  var sitting = Sitting.new()
  expect sitting.type_keys(" fd").contains("too close")
  expect not sitting.type_keys(" ").contains("too close")
}

test "a refusal is dropped once another shoot is steered" {
  var sitting = Sitting.new()
  expect sitting.type_keys(" bf52").contains("too close to this shoot's base")
  expect not sitting.type_keys(each("\t", "1", "b")).contains("too close")
}

test "the player is warned as the stem starts to sag" {
  var sitting = Sitting.new()
  _ = sitting.type_keys(" w")
  sitting.wait(21 * 4)
  expect sitting.screen().contains("28/28") and not sitting.screen().contains("Too heavy")
  sitting.wait(4)
  expect sitting.screen().contains("29/28") and sitting.screen().contains("Too heavy")
}

test "a sagging player whose tip is waiting for a leaf is told how to call it off" {
  var sitting = Sitting.new()
  _ = sitting.type_keys(" ww")
  while not sitting.stem().is_overloaded() { sitting.game.tick() }

  screen = sitting.type_keys("f")
  expect screen.contains("Too heavy") and screen.contains("F calls")
}

test "too heavy while saving for a leaf, the player is told both things, as far as they fit" {
  (columns, ending) = each((80, "Get to bark, and grip it with Space. "), (50, "Get to bark, and"))
  var sitting = Sitting.new(columns)
  _ = sitting.type_keys(" ww")
  while sitting.stem().weight() < 29 { sitting.game.tick() }
  row = "{sitting.type_keys("f").lines()[21]}"
  expect row.contains(" Too heavy! F calls off the leaf. {ending}")
  expect row.ends_with(ending) == (columns == 50)
}

test "a warning gives the number of a shoot that sags while another is steered" {
  var game = App.new(1)
  game.resume()
  for order in [Command.branch, :slower, :pick(0)] { game.command(order) }
  game.grow_to(28)
  game.command(:pick(1))
  expect for_player(game) is none

  game.command(:pick(0))
  game.grow_to(29)
  game.command(:pick(1))
  expect for_player(game) == Run { text: "Shoot 1 sags! Tab changes shoots.", style: danger }
}

test "when several shoots sag, the warning names each one that isn't steered" {
  var game = saved_up(5000)
  for order in [Command.faster, :branch, :branch] { game.command(order) }
  game.grow_to(28)
  for number in [1, 0] {
    game.command(:slower)
    game.command(:pick(number))
    game.grow_to(28)
  }

  for number in 0..3 {
    game.command(:pick(number))
    game.command(:faster)
    game.grow_to(29)
  }

  expect for_player(game)?.text == "Too heavy! Get to bark. Shoots 1, 2 sag too."
  game.command(:pick(0))
  expect for_player(game)?.text == "Too heavy! Get to bark. Shoots 2, 3 sag too."
}

test "once a sagging shoot is cut, its warning is gone and the gauges are shoot 1's" {
  var sitting = Sitting.of(saved_up(3000))
  _ = sitting.type_keys("bw")
  while not sitting.vine().shoots[1].stem.is_overloaded() { sitting.game.tick() }
  expect sitting.type_keys("1").contains("Shoot 2 sags!")

  screen = sitting.type_keys("2x")
  expect not screen.contains("sag") and not screen.contains("Too heavy")
  expect screen.contains("rest   -0/s") and screen.contains(" 7/28")
}

test "the player is told that a leaf is being saved up for, until it's called off" {
  var sitting = Sitting.new()
  _ = sitting.type_keys(" ww")
  sitting.wait(30)
  expect sitting.type_keys("f").contains("Saving up for a leaf")
  expect not sitting.type_keys("f").contains("Saving up for a leaf")
}

test "the player is told of a leaf that a shoot is saving for, from leaving it until it comes" {
  var sitting = Sitting.new()
  _ = sitting.type_keys(" b1ww")
  while sitting.vine().shoots[0].stem.weight() < 26 { sitting.game.tick() }
  _ = sitting.type_keys("f2s")
  while sitting.vine().leaf_count() == 1 {
    expect sitting.screen().contains("Shoot 1 is saving for a leaf.")
    sitting.game.tick()
  }

  expect sitting.screen().contains("Shoot 1 sags! Tab changes shoots.")
}

test "a shoot that's saving for a leaf is named once it's left, until the leaf is called off" {
  var vine = resting_plant([26, 0], sugar: 20)
  tell(edit vine, [:pick(0), :leaf])
  expect most_urgent(vine)?.text == "Saving up for a leaf. F calls it off."
  tell(edit vine, [:pick(1)])
  expect most_urgent(vine) == Run { text: "Shoot 1 is saving for a leaf.", style: caution }
  tell(edit vine, [:pick(0), :leaf, :pick(1)])
  expect most_urgent(vine) is none
}

test "shoots that are saving take the place of Short of sugar, and yield to the steered one's leaf" {
  var vine = resting_plant([10, 3, 3], sugar: 20)
  tell(edit vine, [:pick(1), :faster, :faster, :faster])
  expect most_urgent(vine)?.text == "Short of sugar. A slower pace goes farther on less."
  tell(edit vine, [:pick(0), :leaf, :pick(2), :leaf, :pick(1)])
  expect most_urgent(vine)?.text == "Shoots 1, 3 are saving for leaves."
  tell(edit vine, [:leaf])
  expect most_urgent(vine)?.text == "Saving up for a leaf. F calls it off."
}

test "a shoot that's saving is named after one that sags" {
  var vine = resting_plant([10, 0, 29], sugar: 20)
  tell(edit vine, [:pick(0), :leaf, :pick(1), :faster, :faster, :faster])
  expect most_urgent(vine)?.text == "Shoot 3 sags! Shoot 1 is saving for a leaf."
}

test "with sugar for only one of two leaves, the shoot that's served later is saving" {
  var vine = resting_plant([10, 0, 3], sugar: 43)
  tell(edit vine, [:pick(0), :leaf, :pick(2), :leaf, :pick(1)])
  expect most_urgent(vine)?.text == "Shoot 3 is saving for a leaf."
}

test "the player is told why the tip has stalled" {
  var sitting = Sitting.new()
  _ = sitting.type_keys(" ww")
  sitting.wait(30)
  expect sitting.screen().contains("Short of sugar")
  expect not sitting.type_keys("sss").contains("Short of sugar")
}

test "at a creep, the player isn't told that a slower pace goes farther" {
  var sitting = Sitting.new()
  _ = sitting.type_keys(" ww")
  sitting.wait(30)
  while sitting.vine().sugar >= 140 { sitting.game.tick() }
  screen = sitting.type_keys("ss")
  expect screen.contains("Short of sugar") and not screen.contains("slower pace")
}

test "at a creep, a plant that's short of sugar is told that it needs more light" {
  var sitting = Sitting.new()
  _ = sitting.type_keys(" ww")
  while sitting.vine().sugar >= 100 { sitting.game.tick() }
  expect sitting.type_keys("ss").contains(" Short of sugar. Your leaves need more light. ")
}

test "whatever is pressed, a warning's advice can be followed, and helps" {
  play_at_random(ForestNumber(each(1..=8)), each(key_sets), chance: 0.1, game => {
    if game.refusal() is not none { return }

    (vine, advice) = (game.race.plants[player], for_player(game)?.text else "")
    expect advice.char_count() <= 78
    expect advice.contains("Too heavy") == vine.steered_shoot().stem.is_overloaded()

    (_, other_news) = split_saving(advice)
    for i, shoot in vine.shoots {
      expect other_news.contains("{i + 1}") == (i != vine.steered and shoot.stem.is_overloaded())
    }

    // The tip can't go anywhere while it waits for a leaf.
    expect advice.contains("F calls")
      == (vine.steered_shoot().is_budding and not vine.can_afford(leaf_price))
    if advice.contains("slower pace") {
      expect vine.steered_shoot().pace.slower.segment_price
        < vine.steered_shoot().pace.segment_price
    }
  })
}

test "whatever is pressed, a leaf that has to wait is announced, and no other is" {
  var announced = 0
  for number in 1..=48 {
    play_at_random(ForestNumber(number), commands, chance: 0.2, game => {
      if game.phase is :finished { return }
      (vine, advice) = (game.race.plants[player], for_player(game)?.text else "")
      is_outranked =
        game.refusal() is not none or advice.contains("Too heavy") or advice.contains("Saving up")
      (saving, _) = split_saving(advice)

      // It's what the plant would do with no more light that shows whether a leaf has to wait.
      for i, shoot in after_dark_tick(game).shoots {
        is_due = i != vine.steered and shoot.is_budding and not is_outranked
        expect saving.contains("{i + 1}") == is_due
        announced += Int(is_due)
      }
    })
  }

  expect announced >= 1220
}
