import ./app { ForestNumber }
import ./helpers { after_dark_tick, commands, key_sets, play_at_random, root, saved_up, tell }
import ./plant { Command }

// Returns the last sentence of a warning if it names shoots that are saving, and then the rest.
fn split_saving(advice: Str) -> (Text, Text) {
  if not advice.contains("saving for") { return ("", advice) }
  (first, second) = advice.cut('!')
  if second is some(saving) { (saving, first) } else { (first, "") }
}

test "whatever is pressed, a warning's advice can be followed, and helps" {
  play_at_random(ForestNumber(each(1..=8)), each(key_sets), chance: 0.1, game => {
    if game.refusal() is not none { return }

    (vine, advice) = (game.race.plants[player], warning(game)?.text else "")
    expect advice.char_count() <= 78
    expect advice.contains("Too heavy") == vine.steered_shoot().stem.is_overloaded()

    (_, other_news) = split_saving(advice)
    for i, shoot in vine.shoots {
      expect other_news.contains("{i + 1}") == (i != vine.steered and shoot.stem.is_overloaded())
    }

    // The tip can't go anywhere while it waits for a leaf.
    expect advice.contains("F calls")
      == (vine.steered_shoot().is_budding and not vine.can_afford(leaf_price))
    if advice.contains("slower pace") {
      expect vine.steered_shoot().pace.slower.segment_price
        < vine.steered_shoot().pace.segment_price
    }
  })
}

test "whatever is pressed, a leaf that has to wait is announced, and no other is" {
  var announced = 0
  for number in 1..=48 {
    play_at_random(ForestNumber(number), commands, chance: 0.2, game => {
      if game.phase is :finished { return }
      (vine, advice) = (game.race.plants[player], warning(game)?.text else "")
      is_outranked =
        game.refusal() is not none or advice.contains("Too heavy") or advice.contains("Saving up")
      (saving, _) = split_saving(advice)

      // It's what the plant would do with no more light that shows whether a leaf has to wait.
      for i, shoot in after_dark_tick(game).shoots {
        is_due = i != vine.steered and shoot.is_budding and not is_outranked
        expect saving.contains("{i + 1}") == is_due
        announced += Int(is_due)
      }
    })
  }

  expect announced >= 1220
}

fn App.grow_to(edit self, weight: Int) {
  while @race.plants[player].steered_shoot().stem.weight() < weight and @phase is :racing {
    @tick()
  }
}

test "a warning gives the number of a shoot that sags while another is steered" {
  var game = App.new(1)
  game.resume()
  for order in [Command.branch, :slower, :pick(0)] { game.command(order) }
  game.grow_to(28)
  game.command(:pick(1))
  expect warning(game) is none

  game.command(:pick(0))
  game.grow_to(29)
  game.command(:pick(1))
  expect warning(game) == Run { text: "Shoot 1 sags! Tab changes shoots.", style: danger }
}

test "when several shoots sag, the warning names each one that isn't steered" {
  var game = saved_up(5000)
  for order in [Command.faster, :branch, :branch] { game.command(order) }
  game.grow_to(28)
  for number in [1, 0] {
    game.command(:slower)
    game.command(:pick(number))
    game.grow_to(28)
  }

  for number in 0..3 {
    game.command(:pick(number))
    game.command(:faster)
    game.grow_to(29)
  }

  expect warning(game)?.text == "Too heavy! Get to bark. Shoots 1, 2 sag too."
  game.command(:pick(0))
  expect warning(game)?.text == "Too heavy! Get to bark. Shoots 2, 3 sag too."
}

// Sprints the steered shoot to this weight, on no more light than it needs, and then rests it.
fn Plant.grow_and_rest(edit self, weight: Int) {
  tell(edit self, [:faster, :faster, :faster])
  while @steered_shoot().stem.weight() < weight {
    @live(max(@steered_shoot().price_due(is_steered: true) - @spare_sugar(), 0), 1)
  }

  tell(edit self, [:slower, :slower, :slower])
}

// A plant with resting shoots of these weights, and this much sugar as the screen counts it.
fn resting_plant(weights: [Int], sugar: Int) -> Plant {
  var vine = Plant.new(root)
  for _ in 1..weights.size { tell(edit vine, [:slower, :branch]) }
  tell(edit vine, [:slower])
  for i, weight in weights {
    tell(edit vine, [:pick(i)])
    vine.grow_and_rest(weight)
  }

  vine.live(10 * sugar - vine.sugar, 1)
  vine
}

test "a shoot that's saving for a leaf is named once it's left, until the leaf is called off" {
  var vine = resting_plant([26, 0], sugar: 20)
  tell(edit vine, [:pick(0), :leaf])
  expect plant_warning(vine)?.text == "Saving up for a leaf. F calls it off."
  tell(edit vine, [:pick(1)])
  expect plant_warning(vine) == Run { text: "Shoot 1 is saving for a leaf.", style: caution }
  tell(edit vine, [:pick(0), :leaf, :pick(1)])
  expect plant_warning(vine) is none
}

test "shoots that are saving take the place of Short of sugar, and yield to the steered one's leaf" {
  var vine = resting_plant([10, 3, 3], sugar: 20)
  tell(edit vine, [:pick(1), :faster, :faster, :faster])
  expect plant_warning(vine)?.text == "Short of sugar. A slower pace goes farther on less."
  tell(edit vine, [:pick(0), :leaf, :pick(2), :leaf, :pick(1)])
  expect plant_warning(vine)?.text == "Shoots 1, 3 are saving for leaves."
  tell(edit vine, [:leaf])
  expect plant_warning(vine)?.text == "Saving up for a leaf. F calls it off."
}

test "a shoot that's saving is named after one that sags" {
  var vine = resting_plant([10, 0, 29], sugar: 20)
  tell(edit vine, [:pick(0), :leaf, :pick(1), :faster, :faster, :faster])
  expect plant_warning(vine)?.text == "Shoot 3 sags! Shoot 1 is saving for a leaf."
}

test "with sugar for only one of two leaves, the shoot that's served later is saving" {
  var vine = resting_plant([10, 0, 3], sugar: 43)
  tell(edit vine, [:pick(0), :leaf, :pick(2), :leaf, :pick(1)])
  expect plant_warning(vine)?.text == "Shoot 3 is saving for a leaf."
}

test "the gauge leaves out a shoot that's saving, and counts the others even if they can't be paid" {
  var vine = resting_plant([7, 12], sugar: 12)
  tell(edit vine, [:pick(0), :faster, :pick(1), :faster, :faster, :faster])
  for (orders, reading) in [
    (List<Command>(), "-125/s"),
    ([:leaf], "-10/s"),
    ([:leaf], "-125/s"),
    ([:leaf, :pick(0)], "-10/s"),
  ] {
    tell(edit vine, orders)
    expect pace_gauge(vine, has_room: true).last()?.text.trim_end() == reading
  }
}

test "whatever is pressed, the gauge counts just the shoots whose tips are on the move" {
  play_at_random(ForestNumber(each(1..=8)), each(key_sets), chance: 0.2, game => {
    if game.phase is :finished { return }
    (vine, unlit) = (game.race.plants[player], after_dark_tick(game))

    // A tip that's on the move counts the ticks to its next segment, whether or not that's paid
    // for. One that only stops for a tick, to unfold a leaf that it can pay for, isn't saving.
    var expected = 0
    for i, before in vine.shoots {
      after = unlit.shoots[i]
      has_unfolded = after.stem.leaves.size > before.stem.leaves.size
      if after.ticks_waited != before.ticks_waited
          or (has_unfolded and not before.is_waiting(is_steered: i == vine.steered)) {
        expected += [0, 100, 325, 1150][Int(before.pace)]
      }
    }

    expect upkeep(vine) == expected
  })
}
