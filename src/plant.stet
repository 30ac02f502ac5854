// A living vine: its shoots, the sugar that they share, what it can be told to do, and what that
// costs.
import ./forest { Forest }
import ./shoot { Shoot, leaf_price, leaf_spacing, lowest_segment_price }
import ./sky
import ./space { Point }

// One ray gives a leaf 1 sugar in each tick.
pub const seed_sugar = 1800
pub const grip_price = 60

// The prices of the second shoot to the fifth.
pub const branch_prices = [300, 600, 1200, 2400]
pub const most_shoots = 5

// A shoot's position in its plant. The screen numbers them from 1.
pub type ShootIndex = Int where 0 <= it < most_shoots

// All that a player or a rival can do.
pub type Command =
  | turn_left
  | turn_right
  | faster
  | slower
  | grip
  | leaf
  | branch
  | prune
  | next_shoot
  | pick(ShootIndex)

// Why a command did nothing.
pub type Refusal =
  | no_bark
  | already_gripping
  | leaf_too_close
  | leaf_too_near_base
  | too_many_shoots
  | too_poor_to_branch(needed: Int)
  | first_shoot
  | would_strand(ShootIndex)

pub type Plant {
  // In the order that they began.
  pub readonly shoots: List<Shoot>,
  // The shoot that commands act on.
  pub readonly steered: ShootIndex = 0,
  pub readonly sugar: Int,
  // All the rays that its leaves have caught.
  pub readonly caught: Size = 0,
} where steered < shoots.size <= most_shoots
  // It's never in debt.
  claim @sugar >= 0
  // Every segment, leaf and branch was paid for, from the seed or from light that it caught.
  claim @sugar + @shoots.sum(each => each.least_cost()) + branch_prices[0] * (@shoots.size - 1)
    <= seed_sugar + @caught
  // Every loose tip can afford to grip.
  claim @sugar >= grip_price * @shoots.count(each => each.stem.loose_length() > 0)
  // No shoot ever comes away from where it branched.
  claim every i in 1..@shoots.size {
    any parent in 0..i { is_held_at(@shoots[parent], @shoots[i].stem.nodes[0]) }
  }

// The place is on the part of this shoot that can't move.
spec fn is_held_at(parent: Shoot, place: Point) -> Bool {
  any node in 0..parent.stem.last_grip + 1 { parent.stem.nodes[node] == place }
}

// It has done no more than a seedling could in this many ticks.
pub spec fn fits_age(vine: Plant, ticks: Int) -> Bool {
  every each in vine.shoots { each.fits_age(ticks) }
}

// A seedling has already spent some of its seed, on a short stem and one leaf.
pub fn Plant.new(root: Point) -> Plant {
  Plant {
    shoots: [Shoot.seedling(root)],
    sugar: seed_sugar - 3 * lowest_segment_price - leaf_price,
  }
}

pub fn Plant.steered_shoot(self) -> read Shoot { @shoots[@steered] }

pub fn Plant.leaf_count(self) -> Int { @shoots.sum(each => each.stem.leaves.size) }

// Spending always leaves a grip's price for every shoot, so that growth can't strand a tip.
pub fn Plant.spare_sugar(self) -> Int { @sugar - grip_price * @shoots.size }

pub fn Plant.can_afford(self, price: Int) -> Bool { @spare_sugar() >= price }

// The price of the next shoot, or none if it has all that it can.
pub fn Plant.branch_price(self) -> Int? { branch_prices.get(@shoots.size - 1) }

// Why it can't branch now, if it can't.
pub fn Plant.branch_refusal(self) -> Refusal? {
  price = @branch_price() else return :too_many_shoots
  needed = price + grip_price * (@shoots.size + 1)
  if @sugar < needed { :too_poor_to_branch(needed) } else { none }
}

// **The rules of a command.** `has_bark` says whether there's bark in reach of the steered tip.
pub spec fn follows_command_rules(
  before: Plant,
  after: Plant,
  command: Command,
  has_bark: Bool,
  refusal: Refusal?,
) -> Bool {
  // A command earns nothing, and one that's refused changes nothing.
  after.caught == before.caught and (refusal is none or after == before) and match command {
    :branch => follows_branch_rule(before, after, refusal)
    :prune => follows_prune_rule(before, after, refusal)
    :next_shoot => refusal is none
      and follows_pick_rule(before, after, (before.steered + 1) % before.shoots.size)
    :pick(wanted) => refusal is none and follows_pick_rule(before, after, wanted)
    :turn_left | :turn_right | :faster | :slower | :grip | :leaf =>
      follows_tip_rules(before, after, command, has_bark, refusal)
  }
}

// The wanted shoot is steered if it exists, and nothing else changes.
spec fn follows_pick_rule(before: Plant, after: Plant, wanted: Int) -> Bool {
  after.steered == (if wanted < before.shoots.size { wanted } else { before.steered })
    and after.shoots == before.shoots
    and after.sugar == before.sugar
}

// **The rule of branching.** It's refused just when there are five shoots, or it wouldn't leave a
// grip's price for each.
spec fn follows_branch_rule(before: Plant, after: Plant, refusal: Refusal?) -> Bool {
  count = before.shoots.size
  price = match count {
    1 => 300
    2 => 600
    3 => 1200
    else => 2400
  }

  needed = price + grip_price * (count + 1)
  parent = before.shoots[before.steered].stem

  if count == 5 { return refusal is some(:too_many_shoots) }
  if before.sugar < needed {
    return refusal is some(:too_poor_to_branch(told)) and told == needed
  }

  refusal is none
    and after.sugar == before.sugar - price
    and after.shoots.size == count + 1
    and after.steered == count
    and (every i in 0..count { after.shoots[i] == before.shoots[i] })
    and is_new_at(after.shoots[count], parent.nodes[parent.last_bark_grip])
}

spec fn is_new_at(sprout: Shoot, base: Point) -> Bool {
  sprout.stem.nodes.size == 1
    and sprout.stem.nodes[0] == base
    and sprout.stem.leaves.size == 0
    and sprout.heading == 0
    and sprout.pace is :creep
    and sprout.ticks_waited == 0
}

// **The rule of pruning.** It's refused just for the first shoot, or if it would strand another.
// Otherwise the steered shoot goes, and the rest close up.
spec fn follows_prune_rule(before: Plant, after: Plant, refusal: Refusal?) -> Bool {
  (count, cut) = (before.shoots.size, before.steered)

  if cut == 0 { return refusal is some(:first_shoot) }
  if any i in cut + 1..count { not is_held_without(before.shoots, i, cut) } {
    return refusal is some(:would_strand(told))
      and cut < told < count
      and not is_held_without(before.shoots, told, cut)
  }

  refusal is none
    and after.sugar == before.sugar
    and after.shoots.size == count - 1
    and after.steered == 0
    and every i in 0..count - 1 {
      after.shoots[i] == before.shoots[if i < cut { i } else { i + 1 }]
    }
}

// The base of the shoot `number` is held by an older shoot, other than `cut`.
spec fn is_held_without(shoots: [Shoot], number: Int, cut: Int) -> Bool {
  0 <= number < shoots.size and any parent in 0..number {
    parent != cut and is_held_at(shoots[parent], shoots[number].stem.nodes[0])
  }
}

// The rules of the commands that act on the steered shoot, and on no other.
spec fn follows_tip_rules(
  before: Plant,
  after: Plant,
  command: Command,
  has_bark: Bool,
  refusal: Refusal?,
) -> Bool {
  (was, is_now) = (before.shoots[before.steered], after.shoots[after.steered])
  tip = was.stem.nodes.size - 1
  is_loose = was.stem.last_grip < tip
  is_crowded = was.bare_length() < leaf_spacing
  turn = Int(command is :turn_right) - Int(command is :turn_left)
  hurry = Int(command is :faster) - Int(command is :slower)

  after.steered == before.steered
    and after.shoots.size == before.shoots.size
    and (every i in 0..before.shoots.size {
      i == before.steered or after.shoots[i] == before.shoots[i]
    })
    // A command moves nothing.
    and is_now.stem.nodes == was.stem.nodes
    and is_now.stem.leaves == was.stem.leaves
    and is_now.ticks_waited == was.ticks_waited
    // A grip takes the weight off exactly when there's bark in reach, and nothing else does.
    and (if command is :grip and is_loose and has_bark {
      is_now.stem.last_grip == tip
        and is_now.stem.last_bark_grip == tip
        and after.sugar == before.sugar - grip_price
    } else {
      is_now.stem == was.stem and after.sugar == before.sugar
    })
    // Each of the others changes one thing, by one notch.
    and is_now.heading == (was.heading + turn).floor_mod(space.heading_count)
    and Int(is_now.pace) == (Int(was.pace) + hurry).clamp(0, Int(shoot.Pace.sprint))
    and is_now.is_budding == (was.is_budding != (command is :leaf and not is_crowded))
    // It's refused only for a true reason.
    and match refusal {
      some(:no_bark) => command is :grip and is_loose and not has_bark
      some(:already_gripping) => command is :grip and not is_loose
      some(:leaf_too_close) => command is :leaf and is_crowded and was.stem.leaves.size > 0
      some(:leaf_too_near_base) => command is :leaf and is_crowded and was.stem.leaves.size == 0
      some(:too_many_shoots | :too_poor_to_branch(_) | :first_shoot | :would_strand(_)) => false
      none => (command is not :grip or (is_loose and has_bark))
        and (command is not :leaf or not is_crowded)
    }
}

pub fn Plant.obey(edit self, command: Command, forest: Forest) -> Refusal? {
  claim follows_command_rules(
    old self,
    self,
    command,
    forest.is_in_reach((old self).steered_shoot().stem.tip()),
    result,
  )

  match command {
    :turn_left => @shoots[@steered].turn(-1)
    :turn_right => @shoots[@steered].turn(1)
    :faster => @shoots[@steered].speed_up()
    :slower => @shoots[@steered].slow_down()
    :grip => return @grip(forest)
    :leaf => return @toggle_bud()
    :branch => return @branch()
    :prune => return @prune()
    :next_shoot => @steered = (@steered + 1) % @shoots.size
    :pick(wanted) => if wanted < @shoots.size { @steered = wanted }
  }

  none
}

fn Plant.grip(edit self, forest: Forest) -> Refusal? {
  edit steered = @shoots[@steered]
  if steered.stem.loose_length() == 0 { return :already_gripping }
  if not forest.is_in_reach(steered.stem.tip()) { return :no_bark }
  steered.grip()
  @sugar -= grip_price
  none
}

fn Plant.toggle_bud(edit self) -> Refusal? {
  edit steered = @shoots[@steered]
  if not steered.has_room_for_leaf() {
    return if steered.stem.leaves.is_empty() { :leaf_too_near_base } else { :leaf_too_close }
  }

  steered.toggle_bud()
  none
}

fn Plant.branch(edit self) -> Refusal? {
  if @branch_refusal() is some(reason) { return reason }
  sprout = Shoot.new(@steered_shoot().stem.fork())
  @sugar -= branch_prices[@shoots.size - 1]
  @shoots.push(sprout)
  @steered = @shoots.size - 1
  none
}

fn Plant.prune(edit self) -> Refusal? {
  cut = @steered
  if cut == 0 { return :first_shoot }
  for i in cut + 1..@shoots.size {
    if not @is_joined_without(i, cut) { return :would_strand(i) }
  }

  @steered = 0
  _ = @shoots.remove(cut)
  none
}

// A shoot that began at the base of `cut` shares its fork, so it's on an older shoot as well.
fn Plant.is_joined_without(self, number: ShootIndex, cut: ShootIndex) -> Bool {
  base = @shoots[number].stem.nodes[0]
  for parent in 0..number {
    if parent != cut and @shoots[parent].stem.holds(base) { return true }
  }

  false
}

// This shoot has asked for a leaf, and the plant can't pay for it until it has caught more light.
pub fn Plant.is_saving(self, number: Size) -> Bool {
  require number < @shoots.size

  claim result == (@shoots[number].is_budding and not is_served(self, number, 0))

  var queued = @steered_shoot().price_due(is_steered: true)
  if number != @steered {
    for i in 0..=number {
      if i != @steered { queued += @shoots[i].price_due(is_steered: false) }
    }
  }

  @shoots[number].is_budding and not @can_afford(queued)
}

// The sugar that it takes to keep up the pace of its shoots for a second, whether or not it has
// that much. A shoot that's saving for a leaf stands still, so it's left out.
pub fn Plant.upkeep(self) -> Int {
  var total = 0
  for i, each in @shoots {
    if not @is_saving(i) { total += each.upkeep(is_steered: i == @steered) }
  }

  total
}

// **The rule of sharing.** The steered shoot is served first, and then the others by number. A
// shoot is paid for if there's enough for it and all that are due before it, and a grip for each.
spec fn is_served(vine: Plant, number: Int, rays: Int) -> Bool {
  bill_of(vine, vine.steered)
      + (if number == vine.steered { 0 } else { others_bill(vine, number + 1) })
    <= vine.sugar + rays - grip_price * vine.shoots.size
}

// What the first `count` shoots ask for, apart from the steered one.
spec fn others_bill(vine: Plant, count: Int) -> Int {
  range_list(0, count).sum(i => if i == vine.steered { 0 } else { bill_of(vine, i) })
}

spec fn bill_of(vine: Plant, number: Int) -> Int {
  if vine.shoots.get(number) is some(each) { shoot.bill(each, number == vine.steered) } else { 0 }
}

// What it pays for the first `count` shoots: the whole bill of each that's served, and no more.
spec fn spent(vine: Plant, count: Int, rays: Int) -> Int {
  range_list(0, count).sum(i => if is_served(vine, i, rays) { bill_of(vine, i) } else { 0 })
}

// **The rules of a tick,** in which the plant's leaves catch this many rays.
pub spec fn follows_tick_rules(before: Plant, after: Plant, rays: Int, now: Int) -> Bool {
  after.shoots.size == before.shoots.size
    and after.steered == before.steered
    // It pays the exact price of what it grows, and is paid for each ray.
    and after.caught == before.caught + rays
    and after.sugar == before.sugar + rays - spent(before, before.shoots.size, rays)
    and every i in 0..before.shoots.size {
      shoot.follows_tick_rules(
        before.shoots[i],
        after.shoots[i],
        i == before.steered,
        is_served(before, i, rays),
        now,
      )
    }
}

// Lives through the tick `now`, in which its leaves catch this many rays.
pub fn Plant.live(edit self, rays: Size, now: Size) {
  proved require fits_age(self, now - 1) and now <= sky.round_ticks

  claim follows_tick_rules(old self, self, rays, now)
  claim fits_age(self, now)

  // A shoot that's left alone never lengthens to a weight over 24.
  claim every i, each in @shoots {
    i == @steered
      or each.stem.nodes.size == (old @shoots)[i].stem.nodes.size
      or each.stem.weight_beyond_grip() <= 24
  }

  // Nor does it crawl along the floor.
  claim every i, each in @shoots {
    i == @steered or not shoot.has_crawled((old @shoots)[i], each)
  }

  // Nothing grows for free, whatever the prices are.
  claim @sugar < old @sugar + rays or every i, each in @shoots {
    each.stem.nodes.size == (old @shoots)[i].stem.nodes.size
      and each.stem.leaves.size == (old @shoots)[i].stem.leaves.size
  }

  spec before = self
  @caught += rays
  @sugar += rays

  // A price joins the queue whether or not it's paid, so it holds up the shoots behind it.
  spare = @spare_sugar()
  steered_price = @steered_shoot().price_due(is_steered: true)
  var queued = steered_price
  for i in 0..@shoots.size {
    invariant @shoots.size == before.shoots.size and @steered == before.steered
    invariant @caught == before.caught + rays
    invariant every j in i..@shoots.size { @shoots[j] == before.shoots[j] }

    // If anything has been spent, the grips and the steered shoot are still covered.
    invariant queued == steered_price + others_bill(before, i)
      and steered_price <= queued <= leaf_price * (i + 1)
    invariant @sugar == before.sugar + rays - spent(before, i, rays)
      and @sugar <= before.sugar + rays
    invariant before.sugar + rays - @sugar + (if @steered >= i { steered_price } else { 0 })
      <= queued
    invariant @sugar == before.sugar + rays
      or @sugar - (if @steered >= i { steered_price } else { 0 }) >= grip_price * @shoots.size
    invariant @sugar >= grip_price * @shoots.count(each => each.stem.loose_length() > 0)
    invariant @sugar + @shoots.sum(each => each.least_cost())
      <= before.sugar + rays + before.shoots.sum(each => each.least_cost())

    // The shoots that have had their turn kept to the rules.
    invariant every j in 0..i {
      shoot.follows_tick_rules(
        before.shoots[j],
        @shoots[j],
        j == @steered,
        is_served(before, j, rays),
        now,
      )
    }

    invariant every j in 0..@shoots.size { shoot.keeps_hold(before.shoots[j], @shoots[j]) }
    invariant every j in 0..i { @shoots[j].fits_age(now) }

    invariant every j in 0..i {
      j == @steered
        or @shoots[j].stem.nodes.size == before.shoots[j].stem.nodes.size
        or @shoots[j].stem.weight_beyond_grip() <= 24
    }

    invariant every j in 0..i {
      j == @steered or not shoot.has_crawled(before.shoots[j], @shoots[j])
    }

    invariant @sugar < before.sugar + rays or every j in 0..i {
      @shoots[j].stem.nodes.size == before.shoots[j].stem.nodes.size
        and @shoots[j].stem.leaves.size == before.shoots[j].stem.leaves.size
    }

    is_steered = i == @steered
    price = @shoots[i].price_due(is_steered)
    if not is_steered { queued += price }
    is_paid = (if is_steered { steered_price } else { queued }) <= spare
    prove price == bill_of(before, i)
    prove others_bill(before, i + 1) == others_bill(before, i) + if is_steered { 0 } else { price }
    prove is_paid == is_served(before, i, rays)
    prove spent(before, i + 1, rays) == spent(before, i, rays) + if is_paid { price } else { 0 }
    if is_paid { @sugar -= price }
    @shoots[i].live(is_steered, is_paid, now)
  }
}
