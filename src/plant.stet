// A living vine: its shoots, the sugar that they share, and what's always true of them. Its parts
// say what it can be told to do and how it grows, each beside the rules that it follows.
part plant/commands, plant/command_rules, plant/growth, plant/growth_proof, plant/growth_rules

import ./forest { Forest }
import ./shoot { Shoot, leaf_price, leaf_spacing, lowest_segment_price }
import ./sky
import ./space { Point }

// One ray gives a leaf 1 sugar in each tick.
pub const seed_sugar = 1800
pub const grip_price = 60

// The prices of the second shoot to the fifth.
pub const branch_prices = [300, 600, 1200, 2400]
pub const most_shoots = 5

// A shoot's position in its plant. The screen numbers them from 1.
pub type ShootIndex = Int where 0 <= it < most_shoots

pub type Plant {
  // In the order that they began.
  pub readonly shoots: List<Shoot>,
  // The shoot that commands act on.
  pub readonly steered: ShootIndex = 0,
  pub readonly sugar: Int,
  // All the rays that its leaves have caught.
  pub readonly caught: Size = 0,
} where steered < shoots.size <= most_shoots
  // It's never in debt.
  claim @sugar >= 0
  // Every segment, leaf and branch was paid for, from the seed or from light that it caught.
  claim @sugar + @shoots.sum(each => each.least_cost()) + branch_prices[0] * (@shoots.size - 1)
    <= seed_sugar + @caught
  // Every loose tip can afford to grip.
  claim @sugar >= grip_price * @shoots.count(each => each.stem.loose_length() > 0)
  // No shoot ever comes away from where it branched.
  claim every i in 1..@shoots.size {
    any parent in 0..i { is_held_at(@shoots[parent], @shoots[i].stem.nodes[0]) }
  }

// The place is on the part of this shoot that can't move.
spec fn is_held_at(parent: Shoot, place: Point) -> Bool {
  any node in 0..parent.stem.last_grip + 1 { parent.stem.nodes[node] == place }
}

// It has done no more than a seedling could in this many ticks.
pub spec fn fits_age(vine: Plant, ticks: Int) -> Bool {
  every each in vine.shoots { each.fits_age(ticks) }
}

// A seedling has already spent some of its seed, on a short stem and one leaf.
pub fn Plant.new(root: Point) -> Plant {
  Plant {
    shoots: [Shoot.seedling(root)],
    sugar: seed_sugar - 3 * lowest_segment_price - leaf_price,
  }
}

pub fn Plant.steered_shoot(self) -> read Shoot { @shoots[@steered] }

pub fn Plant.leaf_count(self) -> Int { @shoots.sum(each => each.stem.leaves.size) }
