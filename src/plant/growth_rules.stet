// The rules that growth.stet is proved to follow. They're stated apart from that code.
part of plant

// **The rule of sharing.** The steered shoot is served first, and then the others by number. A
// shoot is paid for if there's enough for it and all that are due before it, and a grip for each.
spec fn is_served(vine: Plant, number: Int, rays: Int) -> Bool {
  bill_of(vine, vine.steered)
      + (if number == vine.steered { 0 } else { others_bill(vine, number + 1) })
    <= vine.sugar + rays - grip_price * vine.shoots.size
}

// What the first `count` shoots ask for, apart from the steered one.
spec fn others_bill(vine: Plant, count: Int) -> Int {
  range_list(0, count).sum(i => if i == vine.steered { 0 } else { bill_of(vine, i) })
}

spec fn bill_of(vine: Plant, number: Int) -> Int {
  if vine.shoots.get(number) is some(each) { shoot.bill(each, number == vine.steered) } else { 0 }
}

// What it pays for the first `count` shoots: the whole bill of each that's served, and no more.
spec fn spent(vine: Plant, count: Int, rays: Int) -> Int {
  range_list(0, count).sum(i => if is_served(vine, i, rays) { bill_of(vine, i) } else { 0 })
}

// **The rules of a tick,** in which the plant's leaves catch this many rays.
pub spec fn follows_tick_rules(before: Plant, after: Plant, rays: Int, now: Int) -> Bool {
  after.shoots.size == before.shoots.size
    and after.steered == before.steered
    // It pays the exact price of what it grows, and is paid for each ray.
    and after.caught == before.caught + rays
    and after.sugar == before.sugar + rays - spent(before, before.shoots.size, rays)
    and every i in 0..before.shoots.size {
      shoot.follows_tick_rules(
        before.shoots[i],
        after.shoots[i],
        i == before.steered,
        is_served(before, i, rays),
        now,
      )
    }
}
