// Who is in the race, and which of them is the player.
import ./rival { Temper }

// In the order of a round's plants, so a racer's position here is the `who` of its plant.
pub table Racer | title: Str {
  player        | "You"
  ivy           | "Ivy"
  bindweed      | "Bindweed"
  fig           | "Fig"
}

pub const player = Int(Racer.player)

pub const rivals: [(Racer, Temper); 3] = [(:ivy, :steady), (:bindweed, :hasty), (:fig, :greedy)]

pub fn title_of(who: Size) -> Str { Racer.all[who].title }
