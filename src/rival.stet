// The minds of the rival vines. A rival can only look at the round and give the same commands as
// the player, one at a time.
//
// Its leading shoot goes from one hold on the bark to the next. On each trip it may make a detour,
// to unfold a leaf where that would win light. Near the end, it stops coming back to the bark.
//
// It branches to reach light that's too far for a detour, since a side shoot needn't come back. It
// works on one shoot at a time, and any that makes for a hold becomes the leader. It never
// prunes, so its shoots keep their numbers.
import math
import random { Rng }
import ./forest { Forest }
import ./light { Blade }
import ./plant { Command, Plant }
import ./round { Round }
import ./shoot { Pace, Shoot }
import ./sky
import ./space { Heading, Point, step }
import ./stem { Side, Stem, leaf_weight, weight_limit }

// `daring` is the weight that it's willing to plan for, and `least_gain` is the fewest rays that it
// will unfold a leaf for. It sprints when it has more than `sprint_sugar`.
pub table Temper | daring: Int      | least_gain: Int | sprint_sugar: Int {
  steady         | weight_limit - 4 | 2               | 4000
  hasty          | weight_limit + 6 | 3               | 900
  greedy         | weight_limit - 1 | 1               | 2500
}

// About as fast as a person taps keys.
const ticks_per_command = 4
const trips_considered = 40
const hungry_below = 12
const near = 2 * step

// From now on, a rival may lean out as far as it can bear and stay there.
const last_push = 60 * sky.ticks_per_second

// How much better a trip has to be, to be worth changing shoots for.
const change_worth = 4 * step

// It only branches with this much sugar to spare, for a leaf and the stem to carry it.
const branch_margin = 1200

// The places that a shoot has still to visit, in this order. If the plant has no such shoot, the
// trip starts with a branch.
data Trip { shoot_index: Size = 0, leaf_at: Point? = none, grip_at: Point? = none }

fn Trip.is_done(self) -> Bool { @leaf_at is none and @grip_at is none }

// A climb goes straight to a hold, and a detour unfolds a leaf on the way to one. To lean out is to
// unfold a leaf and stay there.
type TripKind = climb | detour | lean_out

// A rival thinks of these in turn, so this sets their proportions. Most trips try a spot for a
// leaf, since that's a blind guess, while any hold in range can be climbed to. A shoot that has to
// come back to bark makes a detour in place of leaning out.
const trip_kinds: [TripKind; 4] = [:climb, :lean_out, :lean_out, :detour]

pub type Rival {
  pub readonly who: Size,
  temper: Temper,
  holds: List<Point>,
  rng: Rng,
  trip: Trip = Trip {},
  // The index of the shoot that's climbing.
  leader: Size = 0,
}

pub fn Rival.new(who: Size, temper: Temper, woods: Forest, edit rng: Rng) -> Rival {
  Rival { who, temper, holds: holds_in(woods), rng: random.new(rng.next()) }
}

// Places that are all along the middle of every limb.
fn holds_in(woods: Forest) -> List<Point> {
  var holds = List<Point>()
  for limb in woods.limbs {
    for along in 0..=limb.length() by 2 * step { holds.push(limb.section(limb.length() - along).0) }
  }

  holds
}

// The ticks in which a rival may give a command. Rivals take turns.
pub fn is_turn(who: Size, now: Size) -> Bool { (now + who) % ticks_per_command == 0 }

// Six commands never fit in one second.
pub proof fn five_commands_a_second(who: Size, first: Size, next: Size) {
  require first < next, is_turn(who, first), is_turn(who, next)

  claim 5 * (next - first) >= sky.ticks_per_second
}

// Returns what the rival does in this tick, if anything.
pub fn Rival.decide(edit self, race: Round) -> Command? {
  claim @who == old @who
  claim result is none or is_turn(@who, race.sky.now)

  if not is_turn(@who, race.sky.now) { return none }
  vine = race.plants[@who]
  shoot = vine.steered_shoot()
  tip = shoot.stem.tip()
  if shoot.stem.is_overloaded() { return @recover(race) }
  if shoot.is_budding { return none }
  if @trip.is_done() { @trip = @plan(race) }
  if @trip.shoot_index != vine.steered { return @change_shoots(vine) }
  if @trip.grip_at is not none { @leader = vine.steered }

  if @trip.leaf_at is some(spot) {
    if tip.distance(spot) > near { return @steer(vine, spot) }
    @trip.leaf_at = none
    return :leaf
  }

  hold = @trip.grip_at else return change_pace(shoot, :rest)
  if tip.distance(hold) > near { return @steer(vine, hold) }
  @trip.grip_at = none
  :grip
}

// It first stops the shoot that it's leaving, which would otherwise grow on at the plant's expense.
fn Rival.change_shoots(edit self, vine: Plant) -> Command? {
  if vine.steered_shoot().is_under_way(is_steered: false) { return :slower }
  if @trip.shoot_index < vine.shoots.size { return :pick(@trip.shoot_index) }
  if vine.branch_refusal() is none { return :branch }
  @trip = Trip {}
  none
}

// A sagging rival forgets its plans, and makes for the nearest bark.
fn Rival.recover(edit self, race: Round) -> Command? {
  vine = race.plants[@who]
  shoot = vine.steered_shoot()
  tip = shoot.stem.tip()
  @trip = Trip {}
  if race.forest.is_in_reach(tip) { return :grip }
  if shoot.is_budding { return :leaf }  // This calls the leaf off.
  @steer(vine, @nearest_hold(tip))
}

fn Rival.nearest_hold(self, tip: Point) -> Point {
  @holds.min_by(hold => hold.distance(tip)) else panic("a forest has trees")
}

// It slows down for a sharp turn, so as not to circle its goal.
fn Rival.steer(self, vine: Plant, goal: Point) -> Command? {
  shoot = vine.steered_shoot()
  tip = shoot.stem.tip()
  notches = notches_to(shoot.heading, bearing(tip, goal))
  if notches.abs() >= 3 and shoot.pace is :climb | :sprint { return :slower }
  if notches.abs() >= 5 and shoot.pace is :creep { return :slower }
  if notches != 0 {
    return if notches < 0 { :turn_left } else { :turn_right }
  }

  is_flush = vine.sugar > @temper.sprint_sugar and tip.distance(goal) > 4 * near
  change_pace(shoot, if is_flush { :sprint } else { :climb })
}

fn change_pace(shoot: Shoot, wanted: Pace) -> Command? {
  if Int(shoot.pace) < Int(wanted) {
    :faster
  } else if Int(shoot.pace) > Int(wanted) {
    :slower
  } else {
    none
  }
}

// The heading that points most nearly at the goal.
fn bearing(from: Point, goal: Point) -> Heading {
  angle = F64(goal.x - from.x).atan2(F64(goal.y - from.y))
  notches =
    (angle / math.tau * F64(space.heading_count)).round().to_int() else panic("an angle is finite")
  space.turned(0, notches)
}

// The shorter way around from one heading to another. Clockwise is positive.
fn notches_to(from: Heading, to: Heading) -> Int {
  half = space.heading_count / 2
  space.turned(to, half - from) - half
}

// Picks the best trip for any of its shoots, or for a new one. If none will do, the leader makes
// for the nearest bark, or in the last push the rival stays as it is.
fn Rival.plan(edit self, race: Round) -> Trip {
  vine = race.plants[@who]
  blades = race.blades()
  var stems = vine.shoots.map(shoot => shoot.stem)
  if vine.branch_price() is some(price) and vine.can_afford(price + branch_margin) {
    stems.push(Stem.new(vine.steered_shoot().stem.fork()))
  }

  var best = Trip { shoot_index: vine.steered }, best_score = Int.min_value()
  if race.sky.now < last_push {
    best = Trip { shoot_index: @leader, grip_at: @nearest_hold(stems[@leader].tip()) }
  }

  for shoot_index, stem in stems {
    (trip, worth) = @best_trip(race, blades, shoot_index, stem) else continue
    score = if shoot_index == vine.steered { worth } else { worth - change_worth }
    if score > best_score { (best, best_score) = (trip, score) }
  }

  best
}

// Thinks of some trips at random, and returns the best that this stem could bear, with its score.
fn Rival.best_trip(
  edit self,
  race: Round,
  blades: [Blade],
  shoot_index: Size,
  stem: Stem,
) -> (Trip, Int)? {
  vine = race.plants[@who]
  tip = stem.tip()
  range = (@temper.daring - stem.weight()) * step
  holds = @holds.filter(hold => hold.distance(tip) <= range)

  // A trip that ends away from bark leaves the climb to go on from where the leader is.
  may_stay_out = shoot_index != @leader or race.sky.now >= last_push
  lead = vine.shoots[@leader].stem.tip()

  // A plant that's short of light would give up more height for a ray.
  income = race.sky.rays().count(ray => ray.feeds(blades) == some(@who))
  ray_worth = if income < hungry_below { 6 * step } else { 2 * step }

  var best: (Trip, Int)? = none
  for attempt in 0..trips_considered {
    hold = @rng.choice(holds) else break
    trip = match trip_kinds[attempt % trip_kinds.size] {
      :climb => Trip { shoot_index, grip_at: hold }
      :lean_out if may_stay_out => Trip { shoot_index, leaf_at: @spot_near(tip, tip, range) }
      :lean_out | :detour => Trip {
        shoot_index,
        leaf_at: @spot_near(tip, hold, range / 2),
        grip_at: hold,
      }
    }

    // With no grip to come, there's no sense in going past the limit.
    most = if trip.grip_at is none { min(@temper.daring, weight_limit) } else { @temper.daring }
    if not trip.is_within(tip, most - stem.weight()) { continue }

    var score = promise(race, vine, trip.grip_at else lead)
    if trip.leaf_at is some(spot) {
      gain = light_gained(race, @who, blades, spot, stem.next_side())
      if gain < @temper.least_gain { continue }
      score += gain * ray_worth + (spot.y - lead.y) / 2
    }

    if best is some((_, to_beat)) and score <= to_beat { continue }
    best = (trip, score)
  }

  best
}

// The trip from here is long enough to bother with, and adds no more than this weight.
fn Trip.is_within(self, from: Point, weight: Int) -> Bool {
  first_stop = @leaf_at else @grip_at else from
  length = from.distance(first_stop) + first_stop.distance(@grip_at else first_stop)
  leaves = if @leaf_at is none { 0 } else { 1 }
  from.distance(first_stop) >= 3 * near and length / step + leaves * leaf_weight <= weight
}

fn Rival.spot_near(edit self, from: Point, to: Point, spread: Int) -> Point {
  Point.nearest(
    (from.x + to.x) / 2 + @rng.between(-spread, spread),
    (from.y + to.y) / 2 + @rng.between(-spread / 2, spread),
  )
}

// A hold is better the higher it is, and the nearer to where the light will last. It's worse for
// each time that the vine has been there, or the vine would scribble on one bough.
fn promise(race: Round, vine: Plant, hold: Point) -> Int {
  off_center = (hold.x - race.sky.center).abs()
  under_roof = max(off_center - race.sky.gap_radius(), 0)
  visits = vine.shoots.sum(shoot => {
    shoot.stem.grips.count(node => shoot.stem.nodes[node].distance(hold) < 3 * near)
  })

  3 * hold.y / 2 - 3 * under_roof - off_center / 2 - visits * 8 * step
}

// How many rays a new leaf at this spot would add to what the plant catches now.
fn light_gained(race: Round, who: Size, blades: [Blade], spot: Point, side: Side) -> Int {
  leaf = round.blade_at(who, spot, side, round.leaf_length, race.sky.now + 1)
  race.sky.rays().count(ray => {
    if not ray.meets(leaf) { return false }
    first = ray.first_blade(blades) else return true
    blades[first].plant != who and leaf.is_above(blades[first])
  })
}
