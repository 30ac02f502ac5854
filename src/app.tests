import ./cast { Racer }
import ./helpers { commands, piloted }

test "a player who plays as well as a rival wins about as often" {
  places = List.filled_by(40, number => piloted(ForestNumber(number)).race.place(player))
  expect 6 <= places.count(place => place == 1) <= 20
}

test "Bindweed takes on more than it can bear, far more often than Ivy does" {
  var sagged_ticks = List.filled(4, 0)
  for number in 0..10 {
    var game = App.new(ForestNumber(number))
    game.resume()
    while game.phase is :racing {
      game.tick()
      for who, vine in game.race.plants {
        sagged_ticks[who] += Int(vine.steered_shoot().stem.is_overloaded())
      }
    }
  }

  expect sagged_ticks[Int(Racer.bindweed)] > 3 * sagged_ticks[Int(Racer.ivy)]
}

test "the same forest and the same keys give the same race" {
  expect piloted(5).race.plants == piloted(5).race.plants
  expect piloted(5).again().race.plants == App.new(5).race.plants
}

test "nothing changes once the gap has shut" {
  var game = piloted(1)
  plants = copy game.race.plants
  game.resume()
  game.command(each(commands))
  game.tick()
  expect game.phase is :finished and game.race.plants == plants
}

test "whatever is pressed, a round runs to its end" (number: ForestNumber, keys: [Command; 24]) {
  var game = App.new(number)
  game.resume()
  for tick in 0..sky.round_ticks {
    game.command(keys[tick / 3 % keys.size])
    game.tick()
  }

  expect game.phase is :finished
}

expect App.new(4_294_967_295).next_forest().number == 0

test "a rival that lands at its weight limit, far from bark, carries on" {
  var game = App.new(1753)
  game.resume()
  for _ in 0..300 { game.tick() }
  length = game.race.plants[Int(Racer.bindweed)].shoots.sum(shoot => shoot.stem.nodes.size)
  for _ in 0..600 { game.tick() }
  expect game.race.plants[Int(Racer.bindweed)].shoots.sum(shoot => shoot.stem.nodes.size) > length
}

test "every rival puts leaves on new shoots, and they catch more than the 48% of single stems" {
  races = List.filled_by(40, number => {
    var game = App.new(ForestNumber(number))
    game.resume()
    while game.phase is :racing { game.tick() }
    game.race
  })

  for who in 1..4 {
    expect races.count(
      race => race.plants[who].shoots[1..].any(shoot => shoot.stem.leaves.size > 0)
    ) >= 10
  }

  caught = races.sum(race => race.plants[1..].sum(vine => vine.caught))
  expect 100 * caught > 49 * races.sum(race => race.rays_fallen)
}
