import ./app { ForestNumber }
import ./helpers { after_dark_tick, key_sets, play_at_random, resting_plant, tell }
import ./plant { Command }

test "the gauge leaves out a shoot that's saving, and counts the others even if they can't be paid" {
  var vine = resting_plant([7, 12], sugar: 12)
  tell(edit vine, [:pick(0), :faster, :pick(1), :faster, :faster, :faster])
  for (orders, reading) in [
    (List<Command>(), "-125/s"),
    ([:leaf], "-10/s"),
    ([:leaf], "-125/s"),
    ([:leaf, :pick(0)], "-10/s"),
  ] {
    tell(edit vine, orders)
    expect pace_gauge(vine, has_room: true).last()?.text.trim_end() == reading
  }
}

test "whatever is pressed, the gauge counts just the shoots whose tips are on the move" {
  play_at_random(ForestNumber(each(1..=8)), each(key_sets), chance: 0.2, game => {
    if game.phase is :finished { return }
    (vine, unlit) = (game.race.plants[player], after_dark_tick(game))

    // A tip that's on the move counts the ticks to its next segment, whether or not that's paid
    // for. One that only stops for a tick, to unfold a leaf that it can pay for, isn't saving.
    var expected = 0
    for i, before in vine.shoots {
      after = unlit.shoots[i]
      has_unfolded = after.stem.leaves.size > before.stem.leaves.size
      if after.ticks_waited != before.ticks_waited
          or (has_unfolded and not before.is_waiting(is_steered: i == vine.steered)) {
        expected += [0, 100, 325, 1150][Int(before.pace)]
      }
    }

    expect upkeep(vine) == expected
  })
}
