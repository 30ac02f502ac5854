// A living vine: its sugar, what it can be told to do, and what that costs.
import ./forest { Forest }
import ./shoot { Shoot, leaf_price, leaf_spacing, lowest_segment_price }
import ./space { Point }

// One ray gives a leaf 1 sugar in each tick.
pub const seed_sugar = 1800
pub const grip_price = 60

// All that a player or a rival can do.
pub type Command = turn_left | turn_right | faster | slower | grip | leaf

// Why a command did nothing.
pub type Refusal = no_bark | already_gripping | leaf_too_close

pub type Plant {
  pub readonly shoots: List<Shoot>,
  // The position of the shoot that commands act on.
  pub readonly steered: Size = 0,
  pub readonly sugar: Int,
  // All the rays that its leaves have caught.
  pub readonly caught: Size = 0,
} where steered < shoots.size
  claim @shoots.size == 1
  // It's never in debt.
  claim @sugar >= 0
  // Every segment and every leaf was paid for, from the seed or from light that it caught.
  claim @sugar + @shoots.sum(each => each.least_cost()) <= seed_sugar + @caught
  // Every loose tip can afford to grip.
  claim @sugar >= grip_price * @shoots.count(each => each.stem.loose_length() > 0)

// It has done no more than a seedling could in this many ticks.
pub spec fn fits_age(vine: Plant, ticks: Int) -> Bool {
  every each in vine.shoots { each.fits_age(ticks) }
}

// A seedling has already spent some of its seed, on a short stem and one leaf.
pub fn Plant.new(root: Point) -> Plant {
  Plant {
    shoots: [Shoot.seedling(root)],
    sugar: seed_sugar - 3 * lowest_segment_price - leaf_price,
  }
}

pub fn Plant.steered_shoot(self) -> read Shoot { @shoots[@steered] }

pub fn Plant.leaf_count(self) -> Int { @shoots.sum(each => each.stem.leaves.size) }

// Spending always leaves enough for one grip, so that growth can't strand a tip.
pub fn Plant.can_afford(self, price: Int) -> Bool { @sugar - grip_price >= price }

// **The rules of a command.** `has_bark` says whether there's bark in reach of the steered tip.
pub spec fn follows_command_rules(
  before: Plant,
  after: Plant,
  command: Command,
  has_bark: Bool,
  refusal: Refusal?,
) -> Bool {
  (was, is_now) = (before.shoots[before.steered], after.shoots[after.steered])
  tip = was.stem.nodes.size - 1
  is_loose = was.stem.last_grip < tip
  is_crowded = was.stem.leaves.last() is some(newest) and tip - newest.node < leaf_spacing
  turn = Int(command is :turn_right) - Int(command is :turn_left)
  hurry = Int(command is :faster) - Int(command is :slower)

  // A command moves nothing and earns nothing.
  is_now.stem.nodes == was.stem.nodes
    and is_now.stem.leaves == was.stem.leaves
    and after.caught == before.caught
    and is_now.ticks_waited == was.ticks_waited
    // A grip takes the weight off exactly when there's bark in reach, and nothing else does.
    and (if command is :grip and is_loose and has_bark {
      is_now.stem.last_grip == tip and after.sugar == before.sugar - grip_price
    } else {
      is_now.stem.last_grip == was.stem.last_grip and after.sugar == before.sugar
    })
    // Each of the others changes one thing, by one notch.
    and is_now.heading == (was.heading + turn).floor_mod(space.heading_count)
    and Int(is_now.pace) == (Int(was.pace) + hurry).clamp(0, Int(shoot.Pace.sprint))
    and is_now.is_budding == (was.is_budding != (command is :leaf and not is_crowded))
    // It's refused only for a true reason, and then nothing changes.
    and match refusal {
      some(:no_bark) => command is :grip and is_loose and not has_bark and after == before
      some(:already_gripping) => command is :grip and not is_loose and after == before
      some(:leaf_too_close) => command is :leaf and is_crowded and after == before
      none => (command is not :grip or (is_loose and has_bark))
        and (command is not :leaf or not is_crowded)
    }
}

pub fn Plant.obey(edit self, command: Command, forest: Forest) -> Refusal? {
  claim follows_command_rules(
    old self,
    self,
    command,
    forest.is_in_reach((old self).steered_shoot().stem.tip()),
    result,
  )

  edit steered = @shoots[@steered]
  match command {
    :turn_left => steered.turn(-1)
    :turn_right => steered.turn(1)
    :faster => steered.speed_up()
    :slower => steered.slow_down()
    :grip => {
      if steered.stem.loose_length() == 0 { return :already_gripping }
      if not forest.is_in_reach(steered.stem.tip()) { return :no_bark }
      steered.grip()
      @sugar -= grip_price
    }
    :leaf => {
      if not steered.has_room_for_leaf() { return :leaf_too_close }
      steered.toggle_bud()
    }
  }

  none
}

// The exact price of what a shoot has grown.
spec fn cost(before: Shoot, after: Shoot) -> Int {
  before.pace.segment_price * (after.stem.nodes.size - before.stem.nodes.size)
    + leaf_price * (after.stem.leaves.size - before.stem.leaves.size)
}

// **The rules of a tick,** in which the plant's leaves catch this many rays.
pub spec fn follows_tick_rules(before: Plant, after: Plant, rays: Int, now: Int) -> Bool {
  is_paid = shoot.bill(before.shoots[0]) <= before.sugar + rays - grip_price

  // It pays the exact price of what it grows, and is paid for each ray.
  after.caught == before.caught + rays
    and after.sugar == before.sugar + rays - cost(before.shoots[0], after.shoots[0])
    and shoot.follows_tick_rules(before.shoots[0], after.shoots[0], is_paid, now)
}

// Lives through the tick `now`, in which its leaves catch this many rays.
pub fn Plant.live(edit self, rays: Size, now: Size) {
  claim follows_tick_rules(old self, self, rays, now)
  claim if fits_age(old self, now - 1) { fits_age(self, now) }

  // Nothing grows for free, whatever the prices are.
  claim @sugar < old @sugar + rays or every i, each in @shoots {
    each.stem.nodes.size == (old @shoots)[i].stem.nodes.size
      and each.stem.leaves.size == (old @shoots)[i].stem.leaves.size
  }

  @caught += rays
  @sugar += rays
  price = @shoots[0].price_due()
  is_paid = @can_afford(price)
  if is_paid { @sugar -= price }
  @shoots[0].live(is_paid, now)
}
