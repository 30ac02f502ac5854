import ./app { App }
import ./sitting { Sitting }

test "the welcome says how to play, and goes away" {
  var sitting = Sitting.new()
  welcome = sitting.screen()
  expect welcome.contains("Space starts forest 1.") and not welcome.contains("…")
  expect welcome.contains("leaf, for 25 sugar") and welcome.contains("bark, for 6 sugar")
  racing = sitting.type_keys(" ")
  expect not racing.contains("Race for the Gap") and racing.contains("Gap shuts in 90s")
  expect sitting.type_keys("p").contains("Paused")
}

test "the welcome and the line of keys explain branching and pruning, and leave the seedling in view" {
  var sitting = Sitting.of(App.new(each(0, 1, 2, 3)))
  lines = sitting.screen().lines().map(line => "{line}")
  expect lines.any(line => line.contains("Branch at the ◆, your last grip on bark, for 30 sugar"))
  expect lines.any(line => line.contains("Steer the next shoot, or pick one with 1 to 5"))
  expect lines.any(line => line.contains("X      Cut off the steered shoot, for free"))
  expect lines[23].contains("B branch X cut Tab/1-5 pick") and lines[23].ends_with("QQ quit")
  expect lines[20].contains("@")
}
