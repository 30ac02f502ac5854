// What's true partway through the loops in growth.stet. Only the prover needs this.
part of plant

// The steered shoot has joined the queue, and so have the first `count`.
spec fn is_queued_as_far_as(queue: Queue, vine: Plant, count: Int, rays: Int) -> Bool {
  is_steered_ahead = vine.steered >= count and is_served(vine, vine.steered, rays)

  count <= vine.shoots.size
    and queue.spare == vine.sugar + rays - grip_price * vine.shoots.size
    and queue.asked == bill_of(vine, vine.steered) + others_bill(vine, count)
    and queue.paid
      == spent(vine, count, rays) + (if is_steered_ahead { bill_of(vine, vine.steered) } else { 0 })
    and 0 <= queue.paid <= queue.asked <= leaf_price * (count + 1)
    and (queue.paid == 0 or queue.paid <= queue.spare)
    and queue.is_paid[vine.steered] == is_served(vine, vine.steered, rays)
    and every i in 0..count { queue.is_paid[i] == is_served(vine, i, rays) }
}

// The first `count` shoots have lived through the tick, and the rest are as they were.
spec fn have_lived(before: Plant, shoots: [Shoot], count: Int, rays: Int, now: Int) -> Bool {
  paid = spent(before, count, rays)

  0 <= count <= shoots.size
    and shoots.size == before.shoots.size
    and (every i in count..shoots.size { shoots[i] == before.shoots[i] })
    and (every i in 0..shoots.size { shoot.keeps_hold(before.shoots[i], shoots[i]) })
    and (every i in 0..count {
      has_lived(before.shoots[i], shoots[i], i == before.steered, is_served(before, i, rays), now)
    })
    // They've grown no more than was paid for.
    and paid >= 0
    and shoots.sum(each => each.least_cost()) <= before.shoots.sum(each => each.least_cost()) + paid
    and if paid == 0 {
      shoots.count(each => each.stem.loose_length() > 0)
          <= before.shoots.count(each => each.stem.loose_length() > 0)
        and every i in 0..count {
          shoots[i].stem.nodes.size == before.shoots[i].stem.nodes.size
            and shoots[i].stem.leaves.size == before.shoots[i].stem.leaves.size
        }
    }
}

spec fn has_lived(before: Shoot, after: Shoot, is_steered: Bool, is_paid: Bool, now: Int) -> Bool {
  is_as_long = after.stem.nodes.size == before.stem.nodes.size

  shoot.follows_tick_rules(before, after, is_steered, is_paid, now)
    and after.fits_age(now)
    and (is_steered or is_as_long or after.stem.weight_beyond_grip() <= 24)
    and (is_steered or not shoot.has_crawled(before, after))
}
