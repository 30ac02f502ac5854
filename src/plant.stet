// A living vine: its sugar, what it can be told to do, and what that costs.
import ./forest { Forest }
import ./space { Heading, Point, step }
import ./stem { Stem }

// One ray gives a leaf 1 sugar in each tick.
pub const seed_sugar = 1800
pub const leaf_price = 250
pub const grip_price = 60
const lowest_segment_price = 40

// The segments of bare stem that there must be between two leaves.
pub const leaf_spacing = 3

// A faster pace costs more for each segment, as well as growing more of them.
pub table Pace | ticks_per_segment: Int | segment_price: Int   | slower: Pace | faster: Pace {
  rest         | 0                      | lowest_segment_price | :rest        | :creep
  creep        | 8                      | lowest_segment_price | :rest        | :climb
  climb        | 4                      | 65                   | :creep       | :sprint
  sprint       | 2                      | 115                  | :climb       | :sprint
}

// All that a player or a rival can do.
pub type Command = turn_left | turn_right | faster | slower | grip | leaf

// Why a command did nothing.
pub type Refusal = no_bark | already_gripping | leaf_too_close

pub type Plant {
  pub readonly stem: Stem,
  pub readonly sugar: Int,
  // All the rays that its leaves have caught.
  pub readonly caught: Size = 0,
  pub readonly heading: Heading = 0,
  pub readonly pace: Pace = :creep,
  // A leaf has been asked for. The tip waits until there's sugar for it.
  pub readonly is_budding: Bool = false,
  ticks_waited: Size = 0,
}
  // It's never in debt.
  claim @sugar >= 0
  // Every segment and every leaf was paid for, from the seed or from light that it caught.
  claim @sugar + lowest_segment_price * (@stem.nodes.size - 1) + leaf_price * @stem.leaves.size
    <= seed_sugar + @caught
  // A loose tip can always afford to grip.
  claim @stem.loose_length() == 0 or @sugar >= grip_price

// A seedling has already spent some of its seed, on a short stem and one leaf.
pub fn Plant.new(root: Point) -> Plant {
  var sprout = Stem.new(root)
  sprout.extend(Point.nearest(root.x, root.y + step))
  sprout.extend(Point.nearest(root.x, root.y + 2 * step))
  sprout.extend(Point.nearest(root.x, root.y + 3 * step))
  sprout.add_leaf(0)
  Plant { stem: sprout, sugar: seed_sugar - 3 * lowest_segment_price - leaf_price }
}

// Spending always leaves enough for one grip, so that growth can't strand a tip.
pub fn Plant.can_afford(self, price: Int) -> Bool { @sugar - grip_price >= price }

pub fn Plant.has_room_for_leaf(self) -> Bool {
  newest = @stem.leaves.last() else return true
  @stem.nodes.size - 1 - newest.node >= leaf_spacing
}

pub fn Plant.obey(edit self, command: Command, forest: Forest) -> Refusal? {
  // A command moves nothing and earns nothing, and one that's refused changes nothing.
  claim @stem.nodes == old @stem.nodes and @stem.leaves == old @stem.leaves
  claim @caught == old @caught
  claim if result is not none { self == old self }

  // A grip takes the weight off exactly when there's bark in reach, and nothing else does.
  claim if command is :grip and (old @stem).loose_length() > 0 and forest.is_in_reach(@stem.tip()) {
    @stem.loose_length() == 0 and @sugar == old @sugar - grip_price
  } else {
    @stem.last_grip == old @stem.last_grip and @sugar == old @sugar
  }

  match command {
    :turn_left => @heading = space.turned(@heading, -1)
    :turn_right => @heading = space.turned(@heading, 1)
    :faster => @pace = @pace.faster
    :slower => @pace = @pace.slower
    :grip => {
      if @stem.loose_length() == 0 { return :already_gripping }
      if not forest.is_in_reach(@stem.tip()) { return :no_bark }
      @sugar -= grip_price
      @stem.grip()
    }
    :leaf => {
      if not @has_room_for_leaf() { return :leaf_too_close }
      @is_budding = not @is_budding
    }
  }

  none
}

// Lives through the tick `now`, in which its leaves catch this many rays.
pub fn Plant.live(edit self, rays: Size, now: Size) {
  claim @caught == old @caught + rays
  claim stem.follows_sag_rule(old @stem, @stem.nodes)

  // It can't shed weight, and gets a new grip only by touching the floor.
  claim (old @stem.leaves).is_prefix_of(@stem.leaves)
  claim @stem.last_grip == old @stem.last_grip
    or (@stem.last_grip > old @stem.last_grip and @stem.nodes[@stem.last_grip].y == 0)

  // It pays the exact price of what it grows.
  claim @sugar
    == old @sugar
      + rays
      - @pace.segment_price * (@stem.nodes.size - old @stem.nodes.size)
      - leaf_price * (@stem.leaves.size - old @stem.leaves.size)

  @caught += rays
  @sugar += rays
  @stem.sag()
  if @is_budding { @unfold_leaf(now) } else { @lengthen() }
  @stem.take_root()
}

fn Plant.unfold_leaf(edit self, now: Size) {
  if not @can_afford(leaf_price) { return }
  @sugar -= leaf_price
  @stem.add_leaf(now)
  @is_budding = false
}

fn Plant.lengthen(edit self) {
  if @pace is :rest { return }
  @ticks_waited += 1
  if @ticks_waited < @pace.ticks_per_segment or not @can_afford(@pace.segment_price) { return }

  @heading = @stem.tip().open_heading(@heading)
  next = @stem.tip().ahead(@heading) else panic("an open heading has room for a step")
  @sugar -= @pace.segment_price
  @stem.extend(next)
  @ticks_waited = 0
}
