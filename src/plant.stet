// A living vine: its sugar, what it can be told to do, and what that costs.
import ./forest { Forest }
import ./space { Heading, Point, is_one_step, step }
import ./stem { Stem }

// One ray gives a leaf 1 sugar in each tick.
pub const seed_sugar = 1800
pub const leaf_price = 250
pub const grip_price = 60
const lowest_segment_price = 40

// The segments of bare stem that there must be between two leaves.
pub const leaf_spacing = 3

// A faster pace costs more for each segment, as well as growing more of them.
pub table Pace | ticks_per_segment: Int | segment_price: Int   | slower: Pace | faster: Pace {
  rest         | 0                      | lowest_segment_price | :rest        | :creep
  creep        | 8                      | lowest_segment_price | :rest        | :climb
  climb        | 4                      | 65                   | :creep       | :sprint
  sprint       | 2                      | 115                  | :climb       | :sprint
}

// Speed has to be paid for.
pub proof fn a_faster_pace_costs_more(slow: Pace, fast: Pace) {
  require slow is not :rest, Int(slow) < Int(fast)

  claim fast.ticks_per_segment < slow.ticks_per_segment and fast.segment_price > slow.segment_price
}

// All that a player or a rival can do.
pub type Command = turn_left | turn_right | faster | slower | grip | leaf

// Why a command did nothing.
pub type Refusal = no_bark | already_gripping | leaf_too_close

pub type Plant {
  pub readonly stem: Stem,
  pub readonly sugar: Int,
  // All the rays that its leaves have caught.
  pub readonly caught: Size = 0,
  pub readonly heading: Heading = 0,
  pub readonly pace: Pace = :creep,
  // A leaf has been asked for. The tip waits until there's sugar for it.
  pub readonly is_budding: Bool = false,
  ticks_waited: Size = 0,
}
  // It's never in debt.
  claim @sugar >= 0
  // Every segment and every leaf was paid for, from the seed or from light that it caught.
  claim @sugar + lowest_segment_price * (@stem.nodes.size - 1) + leaf_price * @stem.leaves.size
    <= seed_sugar + @caught
  // A loose tip can always afford to grip.
  claim @stem.loose_length() == 0 or @sugar >= grip_price
  // Its leaves are kept apart, and that includes one that it's saving up for.
  claim every i in 1..@stem.leaves.size {
    @stem.leaves[i].node - @stem.leaves[i - 1].node >= leaf_spacing
  }

  claim if @is_budding and @stem.leaves.last() is some(newest) {
    @stem.nodes.size - 1 - newest.node >= leaf_spacing
  }

// It has done no more than a seedling could in this many ticks.
pub spec fn fits_age(vine: Plant, ticks: Int) -> Bool {
  vine.stem.nodes.size + vine.stem.leaves.size <= 5 + ticks
    and vine.ticks_waited <= ticks
    and every leaf in vine.stem.leaves { leaf.opened <= ticks }
}

// A seedling has already spent some of its seed, on a short stem and one leaf.
pub fn Plant.new(root: Point) -> Plant {
  var sprout = Stem.new(root)
  sprout.extend(Point.nearest(root.x, root.y + step))
  sprout.extend(Point.nearest(root.x, root.y + 2 * step))
  sprout.extend(Point.nearest(root.x, root.y + 3 * step))
  sprout.add_leaf(0)
  Plant { stem: sprout, sugar: seed_sugar - 3 * lowest_segment_price - leaf_price }
}

// Spending always leaves enough for one grip, so that growth can't strand a tip.
pub fn Plant.can_afford(self, price: Int) -> Bool { @sugar - grip_price >= price }

pub fn Plant.has_room_for_leaf(self) -> Bool {
  newest = @stem.leaves.last() else return true
  @stem.nodes.size - 1 - newest.node >= leaf_spacing
}

// **The rules of a command.** `has_bark` says whether there's bark in reach of the tip.
pub spec fn follows_command_rules(
  before: Plant,
  after: Plant,
  command: Command,
  has_bark: Bool,
  refusal: Refusal?,
) -> Bool {
  tip = before.stem.nodes.size - 1
  is_loose = before.stem.last_grip < tip
  is_crowded = before.stem.leaves.last() is some(newest) and tip - newest.node < leaf_spacing
  turn = Int(command is :turn_right) - Int(command is :turn_left)
  hurry = Int(command is :faster) - Int(command is :slower)

  // A command moves nothing and earns nothing.
  after.stem.nodes == before.stem.nodes
    and after.stem.leaves == before.stem.leaves
    and after.caught == before.caught
    and after.ticks_waited == before.ticks_waited
    // A grip takes the weight off exactly when there's bark in reach, and nothing else does.
    and (if command is :grip and is_loose and has_bark {
      after.stem.last_grip == tip and after.sugar == before.sugar - grip_price
    } else {
      after.stem.last_grip == before.stem.last_grip and after.sugar == before.sugar
    })
    // Each of the others changes one thing, by one notch.
    and after.heading == (before.heading + turn).floor_mod(space.heading_count)
    and Int(after.pace) == (Int(before.pace) + hurry).clamp(0, Int(Pace.sprint))
    and after.is_budding == (before.is_budding != (command is :leaf and not is_crowded))
    // It's refused only for a true reason, and then nothing changes.
    and match refusal {
      some(:no_bark) => command is :grip and is_loose and not has_bark and after == before
      some(:already_gripping) => command is :grip and not is_loose and after == before
      some(:leaf_too_close) => command is :leaf and is_crowded and after == before
      none => (command is not :grip or (is_loose and has_bark))
        and (command is not :leaf or not is_crowded)
    }
}

pub fn Plant.obey(edit self, command: Command, forest: Forest) -> Refusal? {
  claim follows_command_rules(old self, self, command, forest.is_in_reach(@stem.tip()), result)

  match command {
    :turn_left => @heading = space.turned(@heading, -1)
    :turn_right => @heading = space.turned(@heading, 1)
    :faster => @pace = @pace.faster
    :slower => @pace = @pace.slower
    :grip => {
      if @stem.loose_length() == 0 { return :already_gripping }
      if not forest.is_in_reach(@stem.tip()) { return :no_bark }
      @sugar -= grip_price
      @stem.grip()
    }
    :leaf => {
      if not @has_room_for_leaf() { return :leaf_too_close }
      @is_budding = not @is_budding
    }
  }

  none
}

// **The rule of growth,** for the tick `now`. A bud unfolds as soon as it can be paid for.
// Otherwise the tip grows one segment, as soon as its pace says so and that can be paid for.
spec fn follows_growth_rule(before: Plant, after: Plant, rays: Int, now: Int) -> Bool {
  spare = before.sugar + rays - grip_price
  is_lengthening = not before.is_budding and before.pace is not :rest
  waited = before.ticks_waited + Int(is_lengthening)
  gets_leaf = before.is_budding and spare >= leaf_price
  gets_segment = is_lengthening
    and waited >= before.pace.ticks_per_segment
    and spare >= before.pace.segment_price
  (tip, leaves) = (before.stem.nodes.size - 1, before.stem.leaves.size)

  after.stem.nodes.size == tip + 1 + Int(gets_segment)
    and after.stem.leaves.size == leaves + Int(gets_leaf)
    and after.pace == before.pace
    and after.is_budding == (before.is_budding and not gets_leaf)
    and after.ticks_waited == (if gets_segment { 0 } else { waited })
    and (if gets_leaf {
      after.stem.leaves[leaves].node == tip and after.stem.leaves[leaves].opened == now
    })
    and if gets_segment {
      is_steered_step(
        after.stem.nodes[tip],
        after.stem.nodes[tip + 1],
        before.heading,
        after.heading,
      )
    } else {
      after.heading == before.heading
    }
}

// A new segment is one step long. It goes the way that it was steered, unless there's no room.
spec fn is_steered_step(from: Point, to: Point, wanted: Heading, taken: Heading) -> Bool {
  is_one_step(from, to)
    and from.ahead(taken) == some(to)
    and (taken == wanted or from.ahead(wanted) is none)
}

// It pays the exact price of what it grows, and is paid for each ray.
spec fn follows_sugar_rule(before: Plant, after: Plant, rays: Int) -> Bool {
  segments = after.stem.nodes.size - before.stem.nodes.size
  leaves = after.stem.leaves.size - before.stem.leaves.size
  after.caught == before.caught + rays
    and after.sugar
      == before.sugar + rays - before.pace.segment_price * segments - leaf_price * leaves
}

// It can't shed weight. It gets a new grip only by touching the floor, and always does by that.
spec fn follows_grip_rule(before: Stem, after: Stem) -> Bool {
  before.leaves.is_prefix_of(after.leaves)
    and (after.last_grip == before.last_grip
      or (after.last_grip > before.last_grip and after.nodes[after.last_grip].y == 0))
    and every i in after.last_grip + 1..after.nodes.size { after.nodes[i].y > 0 }
}

// **The rules of a tick,** in which the plant's leaves catch this many rays.
pub spec fn follows_tick_rules(before: Plant, after: Plant, rays: Int, now: Int) -> Bool {
  follows_sugar_rule(before, after, rays)
    and stem.follows_sag_rule(before.stem, after.stem.nodes)
    and follows_growth_rule(before, after, rays, now)
    and follows_grip_rule(before.stem, after.stem)
}

// Lives through the tick `now`, in which its leaves catch this many rays.
pub fn Plant.live(edit self, rays: Size, now: Size) {
  claim follows_tick_rules(old self, self, rays, now)

  // However rich it is, it grows one thing at most.
  claim @stem.nodes.size + @stem.leaves.size <= old @stem.nodes.size + old @stem.leaves.size + 1

  claim if fits_age(old self, now - 1) { fits_age(self, now) }

  // Nothing grows for free, whatever the prices are.
  claim @sugar < old @sugar + rays
    or (@stem.nodes.size == old @stem.nodes.size and @stem.leaves.size == old @stem.leaves.size)

  // A tip that was heading down, and has been turned to slide along the floor, bears no weight.
  claim if 4 < old @heading < 12 and @heading is 4 | 12 { @stem.loose_length() == 0 }

  @caught += rays
  @sugar += rays
  @stem.sag()
  if @is_budding { @unfold_leaf(now) } else { @lengthen() }
  @stem.take_root()
}

fn Plant.unfold_leaf(edit self, now: Size) {
  proved require @is_budding

  if not @can_afford(leaf_price) { return }
  @sugar -= leaf_price
  @stem.add_leaf(now)
  @is_budding = false
}

fn Plant.lengthen(edit self) {
  proved require not @is_budding

  if @pace is :rest { return }
  @ticks_waited += 1
  if @ticks_waited < @pace.ticks_per_segment or not @can_afford(@pace.segment_price) { return }

  @heading = @stem.tip().open_heading(@heading)
  next = @stem.tip().ahead(@heading) else panic("an open heading has room for a step")
  @sugar -= @pace.segment_price
  @stem.extend(next)
  @ticks_waited = 0
}
