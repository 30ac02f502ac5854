// How a plant shares its sugar among its shoots, and lives through a tick.
part of plant

// Spending always leaves a grip's price for every shoot, so that growth can't strand a tip.
pub fn Plant.spare_sugar(self) -> Int { @sugar - grip_price * @shoots.size }

pub fn Plant.can_afford(self, price: Int) -> Bool { @spare_sugar() >= price }

// The shoots' queue for the `spare` sugar in one tick.
data Queue {
  spare: Int,
  asked: Int = 0,
  paid: Int = 0,
  is_paid: [Bool; most_shoots] = [false; most_shoots],
}

// A price stays in the queue whether or not it's paid, so it holds up the shoots behind it.
fn Queue.join(edit self, number: ShootIndex, price: Int) {
  @asked += price
  @is_paid[number] = @asked <= @spare
  if @is_paid[number] { @paid += price }
}

// Works out which shoots are paid for in a tick that brings this many rays. The steered shoot is
// first in the queue, and the others follow by number.
fn Plant.queue(self, rays: Size) -> Queue {
  claim never panics
  claim every i in 0..@shoots.size { result.is_paid[i] == is_served(self, i, rays) }
  claim result.paid == spent(self, @shoots.size, rays)
  claim result.paid == 0 or 0 < result.paid <= @spare_sugar() + rays

  var queue = Queue { spare: @spare_sugar() + rays }
  queue.join(@steered, @steered_shoot().price_due(is_steered: true))
  for i, each in @shoots {
    invariant is_queued_as_far_as(queue, self, i, rays)

    if i != @steered { queue.join(i, each.price_due(is_steered: false)) }
  }

  queue
}

// This shoot has asked for a leaf, and the plant can't pay for it until it has caught more light.
pub fn Plant.is_saving(self, number: Size) -> Bool {
  require number < @shoots.size

  claim result == (@shoots[number].is_budding and not is_served(self, number, 0))

  @shoots[number].is_budding and not @queue(rays: 0).is_paid[number]
}

// The sugar that it takes to keep up the pace of its shoots for a second, whether or not it has
// that much. A shoot that's saving for a leaf stands still, so it's left out.
pub fn Plant.upkeep(self) -> Int {
  var total = 0
  for i, each in @shoots {
    if not @is_saving(i) { total += each.upkeep(is_steered: i == @steered) }
  }

  total
}

// Lives through the tick `now`, in which its leaves catch this many rays.
pub fn Plant.live(edit self, rays: Size, now: Size) {
  proved require fits_age(self, now - 1) and now <= sky.round_ticks
  proved require @caught + rays <= Size.largest()

  claim never panics
  claim follows_tick_rules(old self, self, rays, now)
  claim fits_age(self, now)

  // A shoot that's left alone never lengthens to a weight over 24.
  claim every i, each in @shoots {
    i == @steered
      or each.stem.nodes.size == (old @shoots)[i].stem.nodes.size
      or each.stem.weight_beyond_grip() <= 24
  }

  // Nor does it crawl along the floor.
  claim every i, each in @shoots {
    i == @steered or not shoot.has_crawled((old @shoots)[i], each)
  }

  // Nothing grows for free, whatever the prices are.
  claim @sugar < old @sugar + rays or every i, each in @shoots {
    each.stem.nodes.size == (old @shoots)[i].stem.nodes.size
      and each.stem.leaves.size == (old @shoots)[i].stem.leaves.size
  }

  spec before = self
  queue = @queue(rays)
  @caught += rays
  @sugar += rays - queue.paid
  for i in 0..@shoots.size {
    invariant have_lived(before, @shoots, i, rays, now)

    @shoots[i].live(is_steered: i == @steered, is_paid: queue.is_paid[i], now: now)
  }
}
