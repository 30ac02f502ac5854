// A sitting at the game: the round that's on, and what the player can do to it.
import random
import ./plant { Command }
import ./round { Round }
import ./vines { Vine }

// A forest's number is all that's needed to grow it again.
pub type ForestNumber = u32

pub type Phase = ready | racing | paused | finished

pub type App {
  pub readonly number: ForestNumber,
  pub readonly race: Round,
  pub readonly phase: Phase = :ready,
}

pub const player = Int(Vine.player)

pub fn App.new(number: ForestNumber) -> App {
  var rng = random.new(number)
  App { number, race: Round.new(edit rng) }
}

// The same plants start again in the same forest.
pub fn App.again(self) -> App { App.new(@number) }

pub fn App.next_forest(self) -> App { App.new(@number +% 1) }

pub fn App.resume(edit self) {
  if @phase is :ready | :paused { @phase = :racing }
}

pub fn App.pause(edit self) {
  if @phase is :racing { @phase = :paused }
}

pub fn App.command(edit self, order: Command) {
  if @phase is :racing { _ = @race.command(player, order) }
}

pub fn App.tick(edit self) {
  if @phase is not :racing { return }
  @race.tick()
  if @race.is_over() { @phase = :finished }
}
