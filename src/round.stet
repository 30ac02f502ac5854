// One round of the race. Nothing here knows which plant is the player's, so all are treated alike.
import random { Rng }
import ./forest { Forest }
import ./light { Blade, Ray }
import ./plant { Command, Plant, Refusal }
import ./sky { Sky }
import ./space { Point, roof, step }
import ./stem { Leaf, Side, Stem }

pub const leaf_length = 7 * step
const ticks_to_unfold = 10

pub type Round {
  pub readonly forest: Forest,
  pub readonly sky: Sky,
  pub readonly plants: List<Plant>,
  // All the rays that have fallen so far, whether or not a leaf caught them.
  pub readonly rays_fallen: Size = 0,
}
  // Between them, the plants have never caught more light than there was.
  claim @plants.sum(each => each.caught) <= @rays_fallen
  // Nothing is counted faster than the clock allows, so no count can overflow.
  claim @rays_fallen <= sky.most_rays * @sky.now
  claim every each in @plants { plant.fits_age(each, @sky.now) }
  // The trees and the gap stay where they are, and time never runs backward.
  claim every method {
    @forest == old @forest and @sky.center == old @sky.center and @sky.now >= old @sky.now
  }

// The seedbeds are dealt out at random.
pub fn Round.new(edit rng: Rng) -> Round {
  // All four start alike, on the floor, under a gap that's fully open.
  claim result.sky.now == 0
    and result.sky.center == result.forest.center
    and result.rays_fallen == 0
  claim result.plants.size == 4
  claim every each in result.plants {
    each.shoots[0].stem.nodes[0].y == 0 and each == Plant.new(each.shoots[0].stem.nodes[0])
  }

  woods = Forest.generate(edit rng)
  var beds = woods.seedbeds()
  rng.shuffle(edit beds)
  Round {
    forest: woods,
    sky: Sky { center: woods.center },
    plants: beds.map(bed => Plant.new(bed)),
  }
}

pub fn Round.is_over(self) -> Bool {
  claim result == (@sky.gap_radius() == 0) and result == (@sky.now == sky.round_ticks)

  @sky.is_shut()
}

pub fn Round.command(edit self, who: Size, order: Command) -> Refusal? {
  require who < @plants.size, not @is_over()

  claim never panics

  // No plant can touch another, or the sky.
  claim @sky == old @sky and @rays_fallen == old @rays_fallen and @plants.size == old @plants.size
  claim every i in 0..@plants.size { i == who or @plants[i] == (old @plants)[i] }

  // Whichever plant it is, the same rules apply.
  claim plant.follows_command_rules(
    (old @plants)[who],
    @plants[who],
    order,
    @forest.is_in_reach((old @plants)[who].steered_shoot().stem.tip()),
    result,
  )

  @plants[who].obey(order, @forest)
}

// Returns a leaf of this length that sticks out to one side of a node.
pub fn blade_at(who: Size, node: Point, side: Side, length: Int, opened: Size) -> Blade {
  left = if side is :left { node.x - length } else { node.x }
  Blade { plant: who, left, right: left + length, y: node.y, opened }
}

// **Where a leaf lies,** from left to right. It reaches out from its node to its own side, and
// opens by a tenth in each tick, until it's seven steps long.
spec fn span(leaf: Leaf, node: Point, now: Int) -> (Int, Int) {
  length = 700 * min(now - leaf.opened + 1, 10)
  match leaf.side {
    :left => (node.x - length, node.x)
    :right => (node.x, node.x + length)
  }
}

spec fn is_blade_of(blade: Blade, leaf: Leaf, nodes: [Point], now: Int) -> Bool {
  node = nodes.get(leaf.node) else return false
  (left, right) = span(leaf, node, now)
  blade.left == left and blade.right == right and blade.y == node.y and blade.opened == leaf.opened
}

spec fn has_leaf_at(race: Round, blade: Blade) -> Bool {
  owner = race.plants.get(blade.plant) else return false
  any shoot in owner.shoots {
    any leaf in shoot.stem.leaves { is_blade_of(blade, leaf, shoot.stem.nodes, race.sky.now) }
  }
}

spec fn shows_leaf(blades: [Blade], who: Int, leaf: Leaf, nodes: [Point], now: Int) -> Bool {
  any blade in blades { blade.plant == who and is_blade_of(blade, leaf, nodes, now) }
}

spec fn shows_stem(blades: [Blade], who: Int, stem: Stem, now: Int) -> Bool {
  every leaf in stem.leaves { shows_leaf(blades, who, leaf, stem.nodes, now) }
}

// No leaf is made up, and none is left out. They're in the order of the plants, which settles a
// tie.
spec fn are_blades_of(blades: [Blade], race: Round) -> Bool {
  (every blade in blades { has_leaf_at(race, blade) })
    and (every who, each in race.plants {
      every shoot in each.shoots { shows_stem(blades, who, shoot.stem, race.sky.now) }
    })
    and every i in 0..blades.size {
      every j in i..blades.size { blades[i].plant <= blades[j].plant }
    }
}

// Every leaf of every plant, where it is now.
pub fn Round.blades(self) -> List<Blade> {
  claim are_blades_of(result, self)

  var blades = List<Blade>()
  for who, each in @plants {
    for shoot in each.shoots {
      for at, leaf in shoot.stem.leaves {
        invariant every blade in blades { has_leaf_at(self, blade) and blade.plant <= who }

        invariant every done in 0..who {
          every other in @plants[done].shoots { shows_stem(blades, done, other.stem, @sky.now) }
        }

        invariant every k in 0..at {
          shows_leaf(blades, who, shoot.stem.leaves[k], shoot.stem.nodes, @sky.now)
        }

        length = leaf_length * min(@sky.now - leaf.opened + 1, ticks_to_unfold) / ticks_to_unfold
        blades.push(blade_at(who, shoot.stem.nodes[leaf.node], leaf.side, length, leaf.opened))
      }
    }
  }

  blades
}

// The ray's straight line passes through this leaf.
spec fn crosses(ray: Ray, leaf: Leaf, nodes: [Point], now: Int) -> Bool {
  node = nodes.get(leaf.node) else return false
  (left, right) = span(leaf, node, now)
  left <= ray.x + ray.lean * (roof - node.y) / 1000 < right
}

// The ray crosses no leaf that lies over this one of `who`'s: none that's higher, none that's as
// high and newer, and none that's as high and as new on a plant that's listed earlier.
spec fn is_unshaded(race: Round, ray: Ray, who: Int, height: Int, opened: Int) -> Bool {
  every owner, each in race.plants {
    every shoot in each.shoots {
      every leaf in shoot.stem.leaves {
        if crosses(ray, leaf, shoot.stem.nodes, race.sky.now) {
          y = shoot.stem.nodes[leaf.node].y
          y < height
            or (y == height and (leaf.opened < opened or (leaf.opened == opened and owner >= who)))
        }
      }
    }
  }
}

// **The rule of light:** the first leaf that the ray meets is one of this plant's. It's stated from
// the stems alone, and calls none of the code that it judges.
spec fn is_first_to_meet(race: Round, who: Int, ray: Ray) -> Bool {
  each = race.plants.get(who) else return false
  any shoot in each.shoots {
    any leaf in shoot.stem.leaves {
      crosses(ray, leaf, shoot.stem.nodes, race.sky.now)
        and is_unshaded(race, ray, who, shoot.stem.nodes[leaf.node].y, leaf.opened)
    }
  }
}

proof fn feeds_the_first(race: Round, blades: [Blade], ray: Ray, who: Size) {
  require are_blades_of(blades, race)

  claim (ray.feeds(blades) == some(who)) == is_first_to_meet(race, who, ray)

  if ray.first_blade(blades) is some(first) {
    blade = blades[first]
    prove is_unshaded(race, ray, blade.plant, blade.y, blade.opened)
    prove has_leaf_at(race, blade)
  }
}

// How many rays each plant is catching.
pub fn Round.sunlight(self) -> List<Int> {
  claim result.size == @plants.size and result.sum() <= @sky.rays().size
  claim every who in 0..@plants.size {
    result[who] == @sky.rays().count(ray => is_first_to_meet(self, who, ray))
  }

  (rays, blades) = (@sky.rays(), @blades())
  prove every who in 0..@plants.size {
    rays.count(ray => ray.feeds(blades) == some(who))
      == rays.count(ray => is_first_to_meet(self, who, ray))
  } by {
    prove every ray in rays {
      (ray.feeds(blades) == some(who)) == is_first_to_meet(self, who, ray)
    } by {
      feeds_the_first(self, blades, ray, who)
    }
  }

  light.harvest(rays, blades, @plants.size)
}

// The light falls, every plant lives through a tick, and the gap closes a little.
pub fn Round.tick(edit self) {
  require not @is_over()

  claim never panics
  claim @sky.now == old @sky.now + 1 and @plants.size == old @plants.size
  claim @rays_fallen == old @rays_fallen + (old @sky).rays().size

  // Each plant is fed by just the rays that meet one of its leaves first.
  claim every i in 0..@plants.size {
    @plants[i].caught
      == (old @plants)[i].caught
        + (old @sky).rays().count(ray => is_first_to_meet(old self, i, ray))
  }

  // Every plant pays, sags, grows and takes root by the same rules.
  claim every i in 0..@plants.size {
    plant.follows_tick_rules(
      (old @plants)[i],
      @plants[i],
      @plants[i].caught - (old @plants)[i].caught,
      @sky.now,
    )
  }

  caught = @sunlight()
  @rays_fallen += @sky.rays().size
  @sky.now += 1

  for i in 0..@plants.size { @plants[i].live(caught[i], @sky.now) }
}

// A plant's share of all the sun so far, to the nearest percent.
pub fn Round.share(self, who: Size) -> Int {
  require who < @plants.size

  claim 0 <= result <= 100
  claim 2 * (result * @rays_fallen - 100 * @plants[who].caught).abs() <= @rays_fallen

  percent(@plants[who].caught, @rays_fallen)
}

pub fn percent(part: Int, whole: Size) -> Int {
  if whole == 0 { 0 } else { (200 * part + whole) / (2 * whole) }
}

// 1 for the plant that has caught the most. Plants that tie have the same place.
pub fn Round.place(self, who: Size) -> Int {
  require who < @plants.size

  claim (result == 1) == every other in @plants { other.caught <= @plants[who].caught }
  claim result == @plants.size + 1 - @plants.count(other => other.caught <= @plants[who].caught)

  1 + @plants.count(other => other.caught > @plants[who].caught)
}

// No plant is ever placed behind one that caught less, or apart from one that caught the same.
pub proof fn more_light_is_a_better_place(race: Round, one: Size, other: Size) {
  require one < race.plants.size, other < race.plants.size

  claim (race.place(one) < race.place(other))
    == (race.plants[one].caught > race.plants[other].caught)
}

// The plants in first place.
pub fn Round.winners(self) -> List<Size> {
  claim every who in result { who < @plants.size }
  claim every who in 0..@plants.size {
    result.has(who) == every other in @plants { other.caught <= @plants[who].caught }
  }

  claim every i in 1..result.size { result[i - 1] < result[i] }

  List.filled_by(@plants.size, who => Size(who)).filter(who => @place(who) == 1)
}
