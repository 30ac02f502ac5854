// A living vine: its sugar, what it can be told to do, and what that costs.
import ./forest { Forest }
import ./space { Heading, Point, is_one_step, step }
import ./stem { Stem }

// One ray gives a leaf 1 sugar in each tick.
pub const seed_sugar = 1800
pub const leaf_price = 250
pub const grip_price = 60
const lowest_segment_price = 40

// The segments of bare stem that there must be between two leaves.
pub const leaf_spacing = 3

// A faster pace costs more for each segment, as well as growing more of them.
pub table Pace | ticks_per_segment: Int | segment_price: Int   | slower: Pace | faster: Pace {
  rest         | 0                      | lowest_segment_price | :rest        | :creep
  creep        | 8                      | lowest_segment_price | :rest        | :climb
  climb        | 4                      | 65                   | :creep       | :sprint
  sprint       | 2                      | 115                  | :climb       | :sprint
}

// All that a player or a rival can do.
pub type Command = turn_left | turn_right | faster | slower | grip | leaf

// Why a command did nothing.
pub type Refusal = no_bark | already_gripping | leaf_too_close

pub type Plant {
  pub readonly stem: Stem,
  pub readonly sugar: Int,
  // All the rays that its leaves have caught.
  pub readonly caught: Size = 0,
  pub readonly heading: Heading = 0,
  pub readonly pace: Pace = :creep,
  // A leaf has been asked for. The tip waits until there's sugar for it.
  pub readonly is_budding: Bool = false,
  ticks_waited: Size = 0,
}
  // It's never in debt.
  claim @sugar >= 0
  // Every segment and every leaf was paid for, from the seed or from light that it caught.
  claim @sugar + lowest_segment_price * (@stem.nodes.size - 1) + leaf_price * @stem.leaves.size
    <= seed_sugar + @caught
  // A loose tip can always afford to grip.
  claim @stem.loose_length() == 0 or @sugar >= grip_price
  // Its leaves are kept apart, and that includes one that it's saving up for.
  claim every i in 1..@stem.leaves.size {
    @stem.leaves[i].node - @stem.leaves[i - 1].node >= leaf_spacing
  }

  claim if @is_budding and @stem.leaves.last() is some(newest) {
    @stem.nodes.size - 1 - newest.node >= leaf_spacing
  }

// A seedling has already spent some of its seed, on a short stem and one leaf.
pub fn Plant.new(root: Point) -> Plant {
  var sprout = Stem.new(root)
  sprout.extend(Point.nearest(root.x, root.y + step))
  sprout.extend(Point.nearest(root.x, root.y + 2 * step))
  sprout.extend(Point.nearest(root.x, root.y + 3 * step))
  sprout.add_leaf(0)
  Plant { stem: sprout, sugar: seed_sugar - 3 * lowest_segment_price - leaf_price }
}

// Spending always leaves enough for one grip, so that growth can't strand a tip.
pub fn Plant.can_afford(self, price: Int) -> Bool { @sugar - grip_price >= price }

pub fn Plant.has_room_for_leaf(self) -> Bool {
  newest = @stem.leaves.last() else return true
  @stem.nodes.size - 1 - newest.node >= leaf_spacing
}

pub fn Plant.obey(edit self, command: Command, forest: Forest) -> Refusal? {
  // A command moves nothing and earns nothing, and one that's refused changes nothing.
  claim @stem.nodes == old @stem.nodes and @stem.leaves == old @stem.leaves
  claim @caught == old @caught
  claim if result is not none { self == old self }

  // A grip takes the weight off exactly when there's bark in reach, and nothing else does.
  claim if command is :grip and (old @stem).loose_length() > 0 and forest.is_in_reach(@stem.tip()) {
    @stem.loose_length() == 0 and @sugar == old @sugar - grip_price
  } else {
    @stem.last_grip == old @stem.last_grip and @sugar == old @sugar
  }

  match command {
    :turn_left => @heading = space.turned(@heading, -1)
    :turn_right => @heading = space.turned(@heading, 1)
    :faster => @pace = @pace.faster
    :slower => @pace = @pace.slower
    :grip => {
      if @stem.loose_length() == 0 { return :already_gripping }
      if not forest.is_in_reach(@stem.tip()) { return :no_bark }
      @sugar -= grip_price
      @stem.grip()
    }
    :leaf => {
      if not @has_room_for_leaf() { return :leaf_too_close }
      @is_budding = not @is_budding
    }
  }

  none
}

// **The rule of growth,** for the tick `now`. A bud unfolds as soon as it can be paid for.
// Otherwise the tip grows one segment, as soon as its pace says so and that can be paid for.
spec fn follows_growth_rule(before: Plant, after: Plant, rays: Int, now: Int) -> Bool {
  spare = before.sugar + rays - grip_price
  is_lengthening = not before.is_budding and before.pace is not :rest
  waited = before.ticks_waited + Int(is_lengthening)
  gets_leaf = before.is_budding and spare >= leaf_price
  gets_segment = is_lengthening
    and waited >= before.pace.ticks_per_segment
    and spare >= before.pace.segment_price
  (tip, leaves) = (before.stem.nodes.size - 1, before.stem.leaves.size)

  after.stem.nodes.size == tip + 1 + Int(gets_segment)
    and after.stem.leaves.size == leaves + Int(gets_leaf)
    and after.pace == before.pace
    and after.is_budding == (before.is_budding and not gets_leaf)
    and after.ticks_waited == (if gets_segment { 0 } else { waited })
    and (if gets_leaf {
      after.stem.leaves[leaves].node == tip and after.stem.leaves[leaves].opened == now
    })
    and if gets_segment {
      is_steered_step(
        after.stem.nodes[tip],
        after.stem.nodes[tip + 1],
        before.heading,
        after.heading,
      )
    } else {
      after.heading == before.heading
    }
}

// A new segment is one step long. It goes the way that it was steered, unless there's no room.
spec fn is_steered_step(from: Point, to: Point, wanted: Heading, taken: Heading) -> Bool {
  is_one_step(from, to)
    and from.ahead(taken) == some(to)
    and (taken == wanted or from.ahead(wanted) is none)
}

// Lives through the tick `now`, in which its leaves catch this many rays.
pub fn Plant.live(edit self, rays: Size, now: Size) {
  claim @caught == old @caught + rays
  claim stem.follows_sag_rule(old @stem, @stem.nodes)
  claim follows_growth_rule(old self, self, rays, now)

  // However rich it is, it grows one thing at most.
  claim @stem.nodes.size + @stem.leaves.size <= old @stem.nodes.size + old @stem.leaves.size + 1

  // Whatever touches the floor takes root.
  claim every i in @stem.last_grip + 1..@stem.nodes.size { @stem.nodes[i].y > 0 }

  // It can't shed weight, and gets a new grip only by touching the floor.
  claim (old @stem.leaves).is_prefix_of(@stem.leaves)
  claim @stem.last_grip == old @stem.last_grip
    or (@stem.last_grip > old @stem.last_grip and @stem.nodes[@stem.last_grip].y == 0)

  // It pays the exact price of what it grows.
  claim @sugar
    == old @sugar
      + rays
      - @pace.segment_price * (@stem.nodes.size - old @stem.nodes.size)
      - leaf_price * (@stem.leaves.size - old @stem.leaves.size)

  @caught += rays
  @sugar += rays
  @stem.sag()
  if @is_budding { @unfold_leaf(now) } else { @lengthen() }
  @stem.take_root()
}

fn Plant.unfold_leaf(edit self, now: Size) {
  proved require @is_budding

  if not @can_afford(leaf_price) { return }
  @sugar -= leaf_price
  @stem.add_leaf(now)
  @is_budding = false
}

fn Plant.lengthen(edit self) {
  proved require not @is_budding

  if @pace is :rest { return }
  @ticks_waited += 1
  if @ticks_waited < @pace.ticks_per_segment or not @can_afford(@pace.segment_price) { return }

  @heading = @stem.tip().open_heading(@heading)
  next = @stem.tip().ahead(@heading) else panic("an open heading has room for a step")
  @sugar -= @pace.segment_price
  @stem.extend(next)
  @ticks_waited = 0
}
