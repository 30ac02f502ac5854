// One shoot of a vine: a stem with a growing tip. The plant that it belongs to pays for its growth.
import ./sky
import ./space { Heading, Point, is_one_step, step }
import ./stem { Stem }

pub const leaf_price = 250
pub const lowest_segment_price = 40

// The segments of bare stem that there must be between two leaves, and before the first.
pub const leaf_spacing = 3

// A shoot that's left alone stops lengthening at this weight, which leaves room for a leaf.
pub const waiting_weight = stem.weight_limit - stem.leaf_weight

// A faster pace costs more for each segment, as well as growing more of them.
//
// A resting tip counts no ticks and buys no segments, so the numbers for `rest` only fill its row.
// Its 0 stands for never, and mustn't be divided by. Its price is a creep's, so that no pace looks
// like a cheaper way to grow than creeping.
pub table Pace | ticks_per_segment: Int | segment_price: Int   | slower: Pace | faster: Pace {
  rest         | 0                      | lowest_segment_price | :rest        | :creep
  creep        | 8                      | lowest_segment_price | :rest        | :climb
  climb        | 4                      | 65                   | :creep       | :sprint
  sprint       | 2                      | 115                  | :climb       | :sprint
}

// Speed has to be paid for.
pub proof fn a_faster_pace_costs_more(slow: Pace, fast: Pace) {
  require slow is not :rest, Int(slow) < Int(fast)

  claim fast.ticks_per_segment < slow.ticks_per_segment and fast.segment_price > slow.segment_price
}

pub type Shoot {
  pub readonly stem: Stem,
  pub readonly heading: Heading = 0,
  pub readonly pace: Pace = :creep,
  // A leaf has been asked for, and the tip stands still until it comes. The shoot is only *saving*
  // if its plant can't pay for that leaf yet, which `Plant.is_saving` tells.
  pub readonly is_budding: Bool = false,
  pub readonly ticks_waited: Size = 0,
}
  // Its leaves are kept apart, and away from its base. That includes one that's been asked for.
  claim every i in 1..@stem.leaves.size {
    @stem.leaves[i].node - @stem.leaves[i - 1].node >= leaf_spacing
  }

  claim every leaf in @stem.leaves { leaf.node >= leaf_spacing }
  claim if @is_budding { @bare_length() >= leaf_spacing }

// The segments beyond its newest leaf, or beyond its base if it has none.
pub spec fn Shoot.bare_length(self) -> Int {
  @stem.nodes.size - 1 - if @stem.leaves.last() is some(newest) { newest.node } else { 0 }
}

// The nodes and leaves of a seedling: its root, the ends of its three segments, and one leaf.
const seedling_size = 1 + 3 + 1

// It has done no more than a seedling could in this many ticks, at one node or leaf in each.
pub spec fn Shoot.fits_age(self, ticks: Int) -> Bool {
  @stem.nodes.size + @stem.leaves.size <= seedling_size + ticks
    and @ticks_waited <= ticks
    and every leaf in @stem.leaves { leaf.opened <= ticks }
}

// The least sugar that could have grown it.
pub spec fn Shoot.least_cost(self) -> Int {
  lowest_segment_price * (@stem.nodes.size - 1) + leaf_price * @stem.leaves.size
}

// It has no length yet, and points straight up at a creep.
pub fn Shoot.new(base: Point) -> Shoot { Shoot { stem: Stem.new(base) } }

// A short stem with one leaf.
pub fn Shoot.seedling(root: Point) -> Shoot {
  var sprout = Stem.new(root)
  sprout.extend(Point.nearest(root.x, root.y + step))
  sprout.extend(Point.nearest(root.x, root.y + 2 * step))
  sprout.extend(Point.nearest(root.x, root.y + 3 * step))
  sprout.add_leaf(0)
  Shoot { stem: sprout }
}

pub fn Shoot.has_room_for_leaf(self) -> Bool {
  @stem.nodes.size - 1 - (@stem.leaves.last()?.node else 0) >= leaf_spacing
}

pub fn Shoot.turn(edit self, notches: Int) { @heading = space.turned(@heading, notches) }

pub fn Shoot.speed_up(edit self) { @pace = @pace.faster }

pub fn Shoot.slow_down(edit self) { @pace = @pace.slower }

pub fn Shoot.grip(edit self) { @stem.grip() }

// Asks for a leaf, or calls off the one that it has asked for.
pub fn Shoot.toggle_bud(edit self) {
  proved require @has_room_for_leaf()

  @is_budding = not @is_budding
}

// It's been left alone, and has grown as far as it safely can, or could only crawl along the floor.
pub fn Shoot.is_waiting(self, is_steered: Bool) -> Bool {
  not is_steered and (@stem.weight() >= waiting_weight or @is_grounded())
}

// Its tip is on the floor, and it's heading level or downward.
fn Shoot.is_grounded(self) -> Bool {
  (_, up) = space.stride(@heading)
  @stem.tip().y == 0 and up <= 0
}

// It's neither resting nor waiting, so it will go on growing at its plant's expense.
pub fn Shoot.is_under_way(self, is_steered: Bool) -> Bool {
  @pace is not :rest and not @is_waiting(is_steered)
}

// Its tip is on the move, as far as there's sugar for it. It stops while a leaf is to come.
fn Shoot.is_lengthening(self, is_steered: Bool) -> Bool {
  not @is_budding and @is_under_way(is_steered)
}

// The sugar that its pace costs in a second.
pub fn Shoot.upkeep(self, is_steered: Bool) -> Int {
  if not @is_under_way(is_steered) { return 0 }
  @pace.segment_price * sky.ticks_per_second / @pace.ticks_per_segment
}

// The price of what it's due to grow in this tick, or 0 if nothing is due.
pub fn Shoot.price_due(self, is_steered: Bool) -> Int {
  claim result == bill(self, is_steered)

  if @is_budding { return leaf_price }
  is_due = @is_lengthening(is_steered) and @ticks_waited >= @pace.ticks_per_segment - 1
  if is_due { @pace.segment_price } else { 0 }
}

spec fn counts_tick(shoot: Shoot, is_steered: Bool) -> Bool {
  would_crawl = shoot.stem.nodes[shoot.stem.nodes.size - 1].y == 0 and 4 <= shoot.heading <= 12

  not shoot.is_budding
    and shoot.pace is not :rest
    and (is_steered or (shoot.stem.weight_beyond_grip() < 24 and not would_crawl))
}

spec fn is_due_segment(shoot: Shoot, is_steered: Bool) -> Bool {
  counts_tick(shoot, is_steered) and shoot.ticks_waited + 1 >= shoot.pace.ticks_per_segment
}

// What a shoot asks of its plant in a tick.
pub spec fn bill(shoot: Shoot, is_steered: Bool) -> Int {
  if is_due_segment(shoot, is_steered) { return shoot.pace.segment_price }
  if shoot.is_budding { leaf_price } else { 0 }
}

// **The rule of growth,** for the tick `now`. A bud unfolds as soon as it's paid for. Otherwise the
// tip grows one segment, as soon as its pace says so and that's paid for.
spec fn follows_growth_rule(
  before: Shoot,
  after: Shoot,
  is_steered: Bool,
  is_paid: Bool,
  now: Int,
) -> Bool {
  waited = before.ticks_waited + Int(counts_tick(before, is_steered))
  gets_leaf = before.is_budding and is_paid
  gets_segment = is_due_segment(before, is_steered) and is_paid
  (tip, leaves) = (before.stem.nodes.size - 1, before.stem.leaves.size)

  after.stem.nodes.size == tip + 1 + Int(gets_segment)
    and after.stem.leaves.size == leaves + Int(gets_leaf)
    and after.pace == before.pace
    and after.is_budding == (before.is_budding and not gets_leaf)
    and after.ticks_waited == (if gets_segment { 0 } else { waited })
    and (if gets_leaf {
      after.stem.leaves[leaves].node == tip and after.stem.leaves[leaves].opened == now
    })
    and if gets_segment {
      is_steered_step(
        after.stem.nodes[tip],
        after.stem.nodes[tip + 1],
        before.heading,
        after.heading,
      )
    } else {
      after.heading == before.heading
    }
}

// A new segment is one step long. It goes the way that it was steered, unless there's no room.
spec fn is_steered_step(from: Point, to: Point, wanted: Heading, taken: Heading) -> Bool {
  is_one_step(from, to)
    and from.ahead(taken) == some(to)
    and (taken == wanted or from.ahead(wanted) is none)
}

// It can't shed weight. It gets a new grip only by touching the floor, and always does by that.
spec fn follows_grip_rule(before: Stem, after: Stem) -> Bool {
  before.leaves.is_prefix_of(after.leaves)
    and after.last_bark_grip == before.last_bark_grip
    and (after.last_grip == before.last_grip
      or (after.last_grip > before.last_grip and after.nodes[after.last_grip].y == 0))
    and every i in after.last_grip + 1..after.nodes.size { after.nodes[i].y > 0 }
}

// The exact price of what a shoot has grown.
spec fn cost(before: Shoot, after: Shoot) -> Int {
  before.pace.segment_price * (after.stem.nodes.size - before.stem.nodes.size)
    + leaf_price * (after.stem.leaves.size - before.stem.leaves.size)
}

// What was behind its last grip is still held, just where it was.
pub spec fn keeps_hold(before: Shoot, after: Shoot) -> Bool {
  after.stem.last_grip >= before.stem.last_grip
    and every i in 0..before.stem.last_grip + 1 { after.stem.nodes[i] == before.stem.nodes[i] }
}

// It has grown a segment that lies on the floor from end to end.
pub spec fn has_crawled(before: Shoot, after: Shoot) -> Bool {
  tip = after.stem.nodes.size - 1
  tip >= before.stem.nodes.size
    and after.stem.nodes[tip - 1].y == 0
    and after.stem.nodes[tip].y == 0
}

// **The rules of a shoot's tick.** `is_paid` says whether the plant pays for what's due.
pub spec fn follows_tick_rules(
  before: Shoot,
  after: Shoot,
  is_steered: Bool,
  is_paid: Bool,
  now: Int,
) -> Bool {
  opaque
  stem.follows_sag_rule(before.stem, after.stem.nodes)
    and follows_growth_rule(before, after, is_steered, is_paid, now)
    and follows_grip_rule(before.stem, after.stem)
    // What's paid is the exact price of what it grows.
    and cost(before, after) == if is_paid { bill(before, is_steered) } else { 0 }
}

// Lives through the tick `now`. `is_paid` says whether the plant pays for what's due.
pub fn Shoot.live(edit self, is_steered: Bool, is_paid: Bool, now: Size) {
  proved require @fits_age(now - 1) and now <= sky.round_ticks

  claim never panics
  claim follows_tick_rules(old self, self, is_steered, is_paid, now)

  claim keeps_hold(old self, self)

  // Nothing grows unless it's paid for, and only growth can loosen a tip.
  claim if is_paid and bill(old self, is_steered) > 0 {
    @least_cost() <= (old self).least_cost() + bill(old self, is_steered)
  } else {
    @stem.nodes.size == old @stem.nodes.size and @stem.leaves.size == old @stem.leaves.size
  }

  // Left alone, it never lengthens to a weight over 24.
  claim is_steered or @stem.nodes.size == old @stem.nodes.size or @stem.weight_beyond_grip() <= 24

  // Left alone, it never crawls, whichever way it was pointing.
  claim is_steered or not has_crawled(old self, self)

  // However rich the plant is, a shoot grows one thing at most.
  claim @stem.nodes.size + @stem.leaves.size <= old @stem.nodes.size + old @stem.leaves.size + 1

  claim @fits_age(now)

  // A tip that was heading down, and has been turned to slide along the floor, bears no weight.
  claim if 4 < old @heading < 12 and @heading is 4 | 12 { @stem.loose_length() == 0 }

  @stem.sag()
  if @is_lengthening(is_steered) {
    @ticks_waited += 1
    if is_paid and @ticks_waited >= @pace.ticks_per_segment { @lengthen() }
  } else if is_paid and @is_budding {
    @unfold_leaf(now)
  }

  @stem.take_root()
}

fn Shoot.unfold_leaf(edit self, now: Size) {
  proved require @is_budding

  @stem.add_leaf(now)
  @is_budding = false
}

fn Shoot.lengthen(edit self) {
  proved require not @is_budding

  @heading = @stem.tip().open_heading(@heading)
  next = @stem.tip().ahead(@heading) else panic("an open heading has room for a step")
  @stem.extend(next)
  @ticks_waited = 0
}
