// The minds of the rival vines. A rival can only look at the round and give the same commands as
// the player, one at a time.
//
// It goes from one hold on the bark to the next. On each trip it may make a detour, to unfold a
// leaf where that would win light. Near the end, it stops coming back to the bark.
import math
import random { Rng }
import ./forest { Forest }
import ./light { Blade }
import ./plant { Command, Plant }
import ./round { Round }
import ./shoot { Pace, Shoot }
import ./sky
import ./space { Heading, Point, step }
import ./stem { leaf_weight, weight_limit }

// `daring` is the load that it's willing to plan for, and `least_gain` is the fewest rays that it
// will unfold a leaf for. It sprints when it has more than `sprint_sugar`.
pub table Temper | daring: Int      | least_gain: Int | sprint_sugar: Int {
  steady         | weight_limit - 4 | 2               | 4000
  hasty          | weight_limit + 6 | 3               | 900
  greedy         | weight_limit - 1 | 1               | 2500
}

// About as fast as a person taps keys.
const ticks_per_command = 4
const trips_considered = 40
const hungry_below = 12
const near = 2 * step

// From now on, a rival may lean out as far as it can bear and stay there.
const last_push = 60 * sky.ticks_per_second

// The places that are still to be visited, in this order.
data Trip { leaf_at: Point? = none, grip_at: Point? = none }

pub type Rival {
  pub readonly who: Size,
  temper: Temper,
  holds: List<Point>,
  rng: Rng,
  trip: Trip = Trip {},
}

pub fn Rival.new(who: Size, temper: Temper, woods: Forest, edit rng: Rng) -> Rival {
  Rival { who, temper, holds: holds_in(woods), rng: random.new(rng.next()) }
}

// Places that are all along the middle of every limb.
fn holds_in(woods: Forest) -> List<Point> {
  var holds = List<Point>()
  for limb in woods.limbs {
    for along in 0..=limb.length() by 2 * step { holds.push(limb.section(limb.length() - along).0) }
  }

  holds
}

// The ticks in which a rival may give a command. Rivals take turns.
pub fn is_turn(who: Size, now: Size) -> Bool { (now + who) % ticks_per_command == 0 }

// Six commands never fit in one second.
pub proof fn five_commands_a_second(who: Size, first: Size, next: Size) {
  require first < next, is_turn(who, first), is_turn(who, next)

  claim 5 * (next - first) >= sky.ticks_per_second
}

// Returns what the rival does in this tick, if anything.
pub fn Rival.decide(edit self, race: Round) -> Command? {
  claim @who == old @who
  claim result is none or is_turn(@who, race.sky.now)

  if not is_turn(@who, race.sky.now) { return none }
  vine = race.plants[@who]
  shoot = vine.steered_shoot()
  tip = shoot.stem.tip()
  if shoot.stem.is_overloaded() { return @recover(race) }
  if shoot.is_budding { return none }
  if @trip == Trip {} { @trip = @plan(race) }

  if @trip.leaf_at is some(spot) {
    if tip.distance(spot) > near { return @steer(vine, spot) }
    @trip.leaf_at = none
    return :leaf
  }

  hold = @trip.grip_at else return change_pace(shoot, :rest)
  if tip.distance(hold) > near { return @steer(vine, hold) }
  @trip.grip_at = none
  :grip
}

// A sagging rival forgets its plans, and makes for the nearest bark.
fn Rival.recover(edit self, race: Round) -> Command? {
  vine = race.plants[@who]
  shoot = vine.steered_shoot()
  tip = shoot.stem.tip()
  @trip = Trip {}
  if race.forest.is_in_reach(tip) { return :grip }
  if shoot.is_budding { return :leaf }  // This calls the leaf off.
  @steer(vine, @nearest_hold(tip))
}

fn Rival.nearest_hold(self, tip: Point) -> Point {
  @holds.min_by(hold => hold.distance(tip)) else panic("a forest has trees")
}

// It slows down for a sharp turn, so as not to circle its goal.
fn Rival.steer(self, vine: Plant, goal: Point) -> Command? {
  shoot = vine.steered_shoot()
  tip = shoot.stem.tip()
  notches = notches_to(shoot.heading, bearing(tip, goal))
  if notches.abs() >= 3 and shoot.pace is :climb | :sprint { return :slower }
  if notches.abs() >= 5 and shoot.pace is :creep { return :slower }
  if notches != 0 {
    return if notches < 0 { :turn_left } else { :turn_right }
  }

  is_flush = vine.sugar > @temper.sprint_sugar and tip.distance(goal) > 4 * near
  change_pace(shoot, if is_flush { :sprint } else { :climb })
}

fn change_pace(shoot: Shoot, wanted: Pace) -> Command? {
  if Int(shoot.pace) < Int(wanted) {
    :faster
  } else if Int(shoot.pace) > Int(wanted) {
    :slower
  } else {
    none
  }
}

// The heading that points most nearly at the goal.
fn bearing(from: Point, goal: Point) -> Heading {
  angle = F64(goal.x - from.x).atan2(F64(goal.y - from.y))
  notches =
    (angle / math.tau * F64(space.heading_count)).round().to_int() else panic("an angle is finite")
  space.turned(0, notches)
}

// The shorter way around from one heading to another. Clockwise is positive.
fn notches_to(from: Heading, to: Heading) -> Int {
  half = space.heading_count / 2
  space.turned(to, half - from) - half
}

// Thinks of some trips at random, and picks the best that the stem could bear. If none of them
// will do, it makes for the nearest bark, or in the last push it stays where it is.
fn Rival.plan(edit self, race: Round) -> Trip {
  shoot = race.plants[@who].steered_shoot()
  tip = shoot.stem.tip()
  blades = race.blades()
  range = (@temper.daring - shoot.stem.load()) * step
  holds = @holds.filter(hold => hold.distance(tip) <= range)

  // A plant that's short of light would give up more height for a ray.
  income = race.sky.rays().count(ray => ray.feeds(blades) == some(@who))
  ray_worth = if income < hungry_below { 6 * step } else { 2 * step }

  fallback = if race.sky.now < last_push { Trip { grip_at: @nearest_hold(tip) } } else { Trip {} }
  var best = fallback, best_score = Int.min_value()
  for attempt in 0..trips_considered {
    hold = @rng.choice(holds) else break
    trip = match attempt % 4 {
      0 => Trip { grip_at: hold }
      1 if race.sky.now >= last_push => Trip { leaf_at: @spot_near(tip, tip, range) }
      else => Trip { leaf_at: @spot_near(tip, hold, range / 2), grip_at: hold }
    }

    // With no grip to come, there's no sense in going past the limit.
    most = if trip.grip_at is none { min(@temper.daring, weight_limit) } else { @temper.daring }
    if not trip.is_within(tip, most - shoot.stem.load()) { continue }

    var score = promise(race, shoot, trip.grip_at else tip)
    if trip.leaf_at is some(spot) {
      gain = light_gained(race, @who, blades, spot)
      if gain < @temper.least_gain { continue }
      score += gain * ray_worth + (spot.y - tip.y) / 2
    }

    if score > best_score { (best, best_score) = (trip, score) }
  }

  best
}

// The trip from here is long enough to bother with, and adds no more than this weight.
fn Trip.is_within(self, from: Point, weight: Int) -> Bool {
  first_stop = @leaf_at else @grip_at else from
  length = from.distance(first_stop) + first_stop.distance(@grip_at else first_stop)
  leaves = if @leaf_at is none { 0 } else { 1 }
  from.distance(first_stop) >= 3 * near and length / step + leaves * leaf_weight <= weight
}

fn Rival.spot_near(edit self, from: Point, to: Point, spread: Int) -> Point {
  Point.nearest(
    (from.x + to.x) / 2 + @rng.between(-spread, spread),
    (from.y + to.y) / 2 + @rng.between(-spread / 2, spread),
  )
}

// A hold is better the higher it is, and the nearer to where the light will last. It's worse for
// each time that the vine has been there, or the vine would scribble on one bough.
fn promise(race: Round, shoot: Shoot, hold: Point) -> Int {
  off_center = (hold.x - race.sky.center).abs()
  under_roof = max(off_center - race.sky.gap_radius(), 0)
  visits = shoot.stem.grips.count(node => shoot.stem.nodes[node].distance(hold) < 3 * near)
  3 * hold.y / 2 - 3 * under_roof - off_center / 2 - visits * 8 * step
}

// How many rays a new leaf at this spot would add to what the plant catches now.
fn light_gained(race: Round, who: Size, blades: [Blade], spot: Point) -> Int {
  side = race.plants[who].steered_shoot().stem.next_side()
  leaf = round.blade_at(who, spot, side, round.leaf_length, race.sky.now + 1)
  race.sky.rays().count(ray => {
    if not ray.meets(leaf) { return false }
    first = ray.first_blade(blades) else return true
    blades[first].plant != who and leaf.is_above(blades[first])
  })
}
