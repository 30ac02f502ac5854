// A sitting at the game: the round that's on, and what the player can do to it.
import random
import ./cast { player }
import ./plant { Command, Refusal }
import ./rival { Rival }
import ./round { Round }
import ./sky { Tick }

// A forest's number is all that's needed to grow it again.
pub type ForestNumber = u32

pub type Phase = ready | racing | paused | finished

pub type App {
  pub readonly number: ForestNumber,
  pub readonly race: Round,
  pub readonly phase: Phase = :ready,
  rivals: List<Rival>,
  last_refusal: (Refusal, Tick)? = none,
}
  // The round ends when the gap shuts, and not before.
  claim (@phase is :finished) == @race.is_over()
  // Each plant but the player's has one mind.
  claim @race.plants.size == 4 and @rivals.size == 3
  claim every i, mind in @rivals { mind.who == i + 1 }

const refusal_ticks = 30

pub fn App.new(number: ForestNumber) -> App {
  var rng = random.new(number)
  race = Round.new(edit rng)
  rivals =
    cast.rivals.map(((racer, temper)) => Rival.new(Int(racer), temper, race.forest, edit rng))
  App { number, race, rivals }
}

// The same plants start again in the same forest.
pub fn App.again(self) -> App { App.new(@number) }

pub fn App.next_forest(self) -> App { App.new(@number +% 1) }

pub fn App.resume(edit self) {
  if @phase is :ready | :paused { @phase = :racing }
}

pub fn App.pause(edit self) {
  if @phase is :racing { @phase = :paused }
}

pub fn App.command(edit self, order: Command) {
  // The keys reach the player's plant and no other, and only while the race is on.
  claim @phase == old @phase and @race.sky == old @race.sky
  claim every who in 1..4 { @race.plants[who] == (old @race).plants[who] }
  claim if @phase is :racing {
    any refusal: Refusal? {
      plant.follows_command_rules(
        (old @race).plants[player],
        @race.plants[player],
        order,
        @race.forest.is_in_reach((old @race).plants[player].steered_shoot().stem.tip()),
        refusal,
      )
    }
  } else {
    @race == old @race
  }

  if @phase is not :racing { return }
  steered = @race.plants[player].steered
  if @race.command(player, order) is some(reason) {
    @last_refusal = (reason, @race.sky.now)
  } else if order is :grip | :leaf or @race.plants[player].steered != steered {
    @last_refusal = none
  }
}

// Why the player's grip, leaf, branch or cut was refused, for a moment afterward.
pub fn App.refusal(self) -> Refusal? {
  (reason, tick) = try @last_refusal
  if @race.sky.now - tick < refusal_ticks { reason } else { none }
}

pub fn App.tick(edit self) {
  claim if old @phase is :racing {
    @race.sky.now == old @race.sky.now + 1
  } else {
    @race == old @race and @phase == old @phase
  }

  // A rival commands only its own plant, only on its turn, and only once.
  claim before Round.command(race, who, _) { who != player and rival.is_turn(who, race.sky.now) }
  claim before Round.command(_, commanded, _) { Round.command(who: commanded) never called }

  if @phase is not :racing { return }
  for edit mind in @rivals {
    if mind.decide(@race) is some(order) { _ = @race.command(mind.who, order) }
  }

  @race.tick()
  if @race.is_over() { @phase = :finished }
}
