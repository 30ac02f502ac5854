import ./helpers { resting_plant, tell }
import ./plant { Command }

test "the gauge leaves out a shoot that's saving, and counts the others even if they can't be paid" {
  var vine = resting_plant([7, 12], sugar: 12)
  tell(edit vine, [:pick(0), :faster, :pick(1), :faster, :faster, :faster])
  for (orders, reading) in [
    (List<Command>(), "-125/s"),
    ([:leaf], "-10/s"),
    ([:leaf], "-125/s"),
    ([:leaf, :pick(0)], "-10/s"),
  ] {
    tell(edit vine, orders)
    expect pace_gauge(vine, has_room: true).last()?.text.trim_end() == reading
  }
}
