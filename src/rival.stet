// The minds of the rival vines. A rival can only look at the round and give the same commands as
// the player, one at a time.
//
// It goes from one hold on the bark to the next. On each trip it may make a detour, to unfold a
// leaf where that would win light.
import math
import random { Rng }
import ./forest { Forest }
import ./light { Blade }
import ./plant { Command, Pace, Plant }
import ./round { Round }
import ./sky
import ./space { Heading, Point, step }
import ./stem { leaf_weight, weight_limit }

// `daring` is the load that it's willing to plan for, and `least_gain` is the fewest rays that it
// will unfold a leaf for. It sprints when it has more than `sprint_sugar`.
pub table Temper | daring: Int      | least_gain: Int | sprint_sugar: Int {
  steady         | weight_limit - 4 | 2               | 4000
  hasty          | weight_limit + 6 | 3               | 900
  greedy         | weight_limit - 1 | 1               | 2500
}

// About as fast as a person taps keys.
const ticks_per_command = 4
const trips_considered = 40
const hungry_below = 12
const near = 2 * step

// `made_at` is the last grip when the trip was planned, so that a new grip ends it.
data Trip { leaf_at: Point?, hold: Point, made_at: Size }

pub type Rival {
  pub readonly who: Size,
  temper: Temper,
  holds: List<Point>,
  rng: Rng,
  trip: Trip? = none,
}

pub fn Rival.new(who: Size, temper: Temper, woods: Forest, edit rng: Rng) -> Rival {
  Rival { who, temper, holds: holds_in(woods), rng: random.new(rng.next()) }
}

// Places that are all along the middle of every limb.
fn holds_in(woods: Forest) -> List<Point> {
  var holds = List<Point>()
  for limb in woods.limbs {
    for along in 0..=limb.length() by 2 * step { holds.push(limb.section(limb.length() - along).0) }
  }

  holds
}

// Returns what the rival does in this tick, if anything.
pub fn Rival.decide(edit self, race: Round) -> Command? {
  if (race.sky.now + @who) % ticks_per_command != 0 { return none }
  vine = race.plants[@who]
  tip = vine.stem.tip()
  if @trip?.made_at != some(vine.stem.last_grip) { @trip = @plan(race) }
  edit trip = @trip else return change_pace(vine, :rest)

  if vine.stem.is_overloaded() {
    if race.forest.is_in_reach(tip) { return :grip }
    if vine.is_budding { return :leaf }  // This calls the leaf off.
    trip.leaf_at = none
    trip.hold = @holds.min_by(hold => hold.distance(tip)) else panic("a forest has trees")
  }

  if trip.leaf_at is some(spot) and tip.distance(spot) <= near {
    trip.leaf_at = none
    if vine.has_room_for_leaf() { return :leaf }
  }

  if trip.leaf_at is none
      and not vine.is_budding
      and tip.distance(trip.hold) <= near
      and vine.stem.loose_length() > 0 {
    return :grip
  }

  goal = trip.leaf_at else trip.hold
  notches = notches_to(vine.heading, bearing(tip, goal))
  if notches.abs() >= 3 and vine.pace is :climb | :sprint { return :slower }
  if notches.abs() >= 5 and vine.pace is :creep { return :slower }
  if notches != 0 {
    return if notches < 0 { :turn_left } else { :turn_right }
  }

  is_flush = vine.sugar > @temper.sprint_sugar and tip.distance(goal) > 4 * near
  change_pace(vine, if is_flush { :sprint } else { :climb })
}

fn change_pace(vine: Plant, wanted: Pace) -> Command? {
  if Int(vine.pace) < Int(wanted) {
    :faster
  } else if Int(vine.pace) > Int(wanted) {
    :slower
  } else {
    none
  }
}

// The heading that points most nearly at the goal.
fn bearing(from: Point, goal: Point) -> Heading {
  angle = F64(goal.x - from.x).atan2(F64(goal.y - from.y))
  notches =
    (angle / math.tau * F64(space.heading_count)).round().to_int() else panic("an angle is finite")
  space.turned(0, notches)
}

// The shorter way around from one heading to another. Clockwise is positive.
fn notches_to(from: Heading, to: Heading) -> Int {
  half = space.heading_count / 2
  space.turned(to, half - from) - half
}

// Thinks of some trips at random, and picks the best that the stem could bear.
fn Rival.plan(edit self, race: Round) -> Trip? {
  vine = race.plants[@who]
  tip = vine.stem.tip()
  range = (@temper.daring - vine.stem.load()) * step
  holds = @holds.filter(hold => hold.distance(tip) <= range)
  blades = race.blades()

  // A plant that's short of light would give up more height for a ray.
  income = race.sky.rays().count(ray => ray.feeds(blades) == some(@who))
  ray_worth = if income < hungry_below { 6 * step } else { 2 * step }

  var best: Trip? = none, best_score = Int.min_value()
  for attempt in 0..trips_considered {
    hold = try @rng.choice(holds)
    var leaf_at: Point? = none, score = promise(race, hold)
    if attempt % 4 != 0 {
      spot = @spot_near(tip, hold, range / 2)
      if tip.distance(spot) < 3 * near
          or tip.distance(spot) + spot.distance(hold) > range - leaf_weight * step {
        continue
      }

      gain = light_gained(race, @who, blades, spot)
      if gain < @temper.least_gain { continue }
      leaf_at = spot
      score += gain * ray_worth + (spot.y - hold.y) / 2
    } else if tip.distance(hold) < 3 * near {
      continue
    }

    if score > best_score {
      (best, best_score) = (Trip { leaf_at, hold, made_at: vine.stem.last_grip }, score)
    }
  }

  best
}

fn Rival.spot_near(edit self, from: Point, to: Point, spread: Int) -> Point {
  Point.nearest(
    (from.x + to.x) / 2 + @rng.between(-spread, spread),
    (from.y + to.y) / 2 + @rng.between(-spread / 2, spread),
  )
}

// A hold is better the higher it is, and the nearer to where the light will last.
fn promise(race: Round, hold: Point) -> Int {
  off_center = (hold.x - race.sky.center).abs()
  3 * hold.y / 2 - 3 * max(off_center - race.sky.gap_radius(), 0) - off_center / 2
}

// How many rays a new leaf at this spot would add to what the plant catches now.
fn light_gained(race: Round, who: Size, blades: [Blade], spot: Point) -> Int {
  side = race.plants[who].stem.next_side()
  leaf = round.blade_at(who, spot, side, round.leaf_length, race.sky.now + 1)
  race.sky.rays().count(ray => {
    if not ray.meets(leaf) { return false }
    first = ray.first_blade(blades) else return true
    blades[first].plant != who and leaf.is_above(blades[first])
  })
}
