// How a plant shares its sugar among its shoots, and lives through a tick.
part of plant

// Spending always leaves a grip's price for every shoot, so that growth can't strand a tip.
pub fn Plant.spare_sugar(self) -> Int { @sugar - grip_price * @shoots.size }

pub fn Plant.can_afford(self, price: Int) -> Bool { @spare_sugar() >= price }

// This shoot has asked for a leaf, and the plant can't pay for it until it has caught more light.
pub fn Plant.is_saving(self, number: Size) -> Bool {
  require number < @shoots.size

  claim result == (@shoots[number].is_budding and not is_served(self, number, 0))

  var queued = @steered_shoot().price_due(is_steered: true)
  if number != @steered {
    for i in 0..=number {
      if i != @steered { queued += @shoots[i].price_due(is_steered: false) }
    }
  }

  @shoots[number].is_budding and not @can_afford(queued)
}

// The sugar that it takes to keep up the pace of its shoots for a second, whether or not it has
// that much. A shoot that's saving for a leaf stands still, so it's left out.
pub fn Plant.upkeep(self) -> Int {
  var total = 0
  for i, each in @shoots {
    if not @is_saving(i) { total += each.upkeep(is_steered: i == @steered) }
  }

  total
}

// Lives through the tick `now`, in which its leaves catch this many rays.
pub fn Plant.live(edit self, rays: Size, now: Size) {
  proved require fits_age(self, now - 1) and now <= sky.round_ticks

  claim follows_tick_rules(old self, self, rays, now)
  claim fits_age(self, now)

  // A shoot that's left alone never lengthens to a weight over 24.
  claim every i, each in @shoots {
    i == @steered
      or each.stem.nodes.size == (old @shoots)[i].stem.nodes.size
      or each.stem.weight_beyond_grip() <= 24
  }

  // Nor does it crawl along the floor.
  claim every i, each in @shoots {
    i == @steered or not shoot.has_crawled((old @shoots)[i], each)
  }

  // Nothing grows for free, whatever the prices are.
  claim @sugar < old @sugar + rays or every i, each in @shoots {
    each.stem.nodes.size == (old @shoots)[i].stem.nodes.size
      and each.stem.leaves.size == (old @shoots)[i].stem.leaves.size
  }

  spec before = self
  @caught += rays
  @sugar += rays

  // A price joins the queue whether or not it's paid, so it holds up the shoots behind it.
  spare = @spare_sugar()
  steered_price = @steered_shoot().price_due(is_steered: true)
  var queued = steered_price
  for i in 0..@shoots.size {
    invariant @shoots.size == before.shoots.size and @steered == before.steered
    invariant @caught == before.caught + rays
    invariant every j in i..@shoots.size { @shoots[j] == before.shoots[j] }

    // If anything has been spent, the grips and the steered shoot are still covered.
    invariant queued == steered_price + others_bill(before, i)
      and steered_price <= queued <= leaf_price * (i + 1)
    invariant @sugar == before.sugar + rays - spent(before, i, rays)
      and @sugar <= before.sugar + rays
    invariant before.sugar + rays - @sugar + (if @steered >= i { steered_price } else { 0 })
      <= queued
    invariant @sugar == before.sugar + rays
      or @sugar - (if @steered >= i { steered_price } else { 0 }) >= grip_price * @shoots.size
    invariant @sugar >= grip_price * @shoots.count(each => each.stem.loose_length() > 0)
    invariant @sugar + @shoots.sum(each => each.least_cost())
      <= before.sugar + rays + before.shoots.sum(each => each.least_cost())

    // The shoots that have had their turn kept to the rules.
    invariant every j in 0..i {
      shoot.follows_tick_rules(
        before.shoots[j],
        @shoots[j],
        j == @steered,
        is_served(before, j, rays),
        now,
      )
    }

    invariant every j in 0..@shoots.size { shoot.keeps_hold(before.shoots[j], @shoots[j]) }
    invariant every j in 0..i { @shoots[j].fits_age(now) }

    invariant every j in 0..i {
      j == @steered
        or @shoots[j].stem.nodes.size == before.shoots[j].stem.nodes.size
        or @shoots[j].stem.weight_beyond_grip() <= 24
    }

    invariant every j in 0..i {
      j == @steered or not shoot.has_crawled(before.shoots[j], @shoots[j])
    }

    invariant @sugar < before.sugar + rays or every j in 0..i {
      @shoots[j].stem.nodes.size == before.shoots[j].stem.nodes.size
        and @shoots[j].stem.leaves.size == before.shoots[j].stem.leaves.size
    }

    is_steered = i == @steered
    price = @shoots[i].price_due(is_steered)
    if not is_steered { queued += price }
    is_paid = (if is_steered { steered_price } else { queued }) <= spare
    prove price == bill_of(before, i)
    prove others_bill(before, i + 1) == others_bill(before, i) + if is_steered { 0 } else { price }
    prove is_paid == is_served(before, i, rays)
    prove spent(before, i + 1, rays) == spent(before, i, rays) + if is_paid { price } else { 0 }
    if is_paid { @sugar -= price }
    @shoots[i].live(is_steered, is_paid, now)
  }
}
