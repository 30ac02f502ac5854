// The tests in plant/ use these helpers too.
import random
import ./helpers { grove, key_sets, root, tell }

fn Plant.wait(edit self, ticks: Int, rays: Size = 0) {
  for _ in 0..ticks { @live(rays, 1) }
}

// The same plant, as if it had caught plenty of light and had just this much sugar left.
fn Plant.with_sugar(self, sugar: Int) -> Plant { Plant { ..self, sugar, caught: 1_000_000 } }

fn Plant.lengths(self) -> List<Int> { @shoots.map(each => each.stem.nodes.size - 1) }

fn told(commands: [Command]) -> Plant {
  var plant = Plant.new(root)
  tell(edit plant, commands)
  plant
}

test "whatever is pressed, each shoot stays on its fork, can grip, and is safe to leave" (
  seed: u32,
) {
  var plant = Plant.new(root), rng = random.new(seed), forks: List<Point> = [root]
  commands = each(key_sets)
  for _ in 0..600 {
    command = commands[rng.below(commands.size)]
    (steered, parent) = (plant.steered, copy plant.steered_shoot().stem)
    is_obeyed = plant.obey(command, grove) is none
    if is_obeyed and command is :branch {
      aloft = parent.grips.last_where(node => parent.nodes[node].y > 0) else 0
      forks.push(parent.nodes[aloft])
    }

    if is_obeyed and command is :prune { _ = forks.remove(steered) }
    for i in 1..forks.size {
      expect plant.shoots[..i].any(older => older.stem.nodes.has(forks[i]))
    }

    lengths = plant.lengths()
    plant.wait(1, rays: rng.below(if seed % 2 == 0 { 10 } else { 120 }))
    expect plant.shoots.map(shoot => shoot.stem.nodes[0]) == forks
    expect plant.sugar >= 60 * plant.shoots.count(shoot => shoot.stem.loose_length() > 0)
    for i, shoot in plant.shoots {
      if i != plant.steered and plant.lengths()[i] > lengths[i] {
        expect shoot.stem.weight() <= 24 and shoot.stem.nodes.last_items(2).any(node => node.y > 0)
      }
    }
  }
}
