import ./app { ForestNumber }
import ./cast { player }
import ./helpers { names, piloted, rounded_percent }
import ./sitting { Sitting }

test "the standings show each plant's own share, and pick out the leader" {
  (number, ticks, seconds) = each((2, 600, 60), (4, 1201, 30), (6, 1799, 1))
  var sitting = Sitting.of(piloted(ForestNumber(number), ticks))
  race = sitting.game.race
  shares = race.plants.map(vine => rounded_percent(vine.caught, race.rays_fallen))
  expect shares.count(share => share == shares[player]) == 1  // So a mix-up would show.

  top = sitting.screen().lines()[0]
  labels =
    List.filled_by(4, who => "{"@IBF"[who..who + 1]} {names[who]} {"{shares[who]}".pad_start(2)}%")
  expect top.starts_with(" {labels.join("  ")} ") and top.contains("Gap shuts in {seconds}s")

  leader = race.plants.find_max_by(vine => vine.caught) else panic("no plants")
  expect sitting.frame().runs()[0].filter(run => run.style.reverse).map(run => run.text)
    == [" {labels[leader]} "]
  for who, label in labels {
    expect sitting.style_of(label).color == look_of(who).color.color()
  }
}

test "nobody leads before the first ray" {
  var sitting = Sitting.new()
  expect not sitting.frame().runs()[0].any(run => run.style.reverse)
}

test "the clock is red for the last ten seconds" {
  (seconds, color) = each((11, tui.Color.usual), (10, :red))
  var sitting = Sitting.of(piloted(1, (90 - seconds) * 20))
  expect sitting.style_of("Gap shuts in {seconds}s").color == color
}

test "at 50 columns, the standings leave out the names" {
  var sitting = Sitting.new(50)
  expect sitting.screen().lines()[0].trim_end()
    == " @  0%  I  0%  B  0%  F  0%      Gap shuts in 90s"
}
