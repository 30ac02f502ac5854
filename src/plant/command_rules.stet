// The rules that commands.stet is proved to follow. They're stated apart from that code.
part of plant

// **The rules of a command.** `has_bark` says whether there's bark in reach of the steered tip.
pub spec fn follows_command_rules(
  before: Plant,
  after: Plant,
  command: Command,
  has_bark: Bool,
  refusal: Refusal?,
) -> Bool {
  // A command earns nothing, and one that's refused changes nothing.
  after.caught == before.caught and (refusal is none or after == before) and match command {
    :branch => follows_branch_rule(before, after, refusal)
    :prune => follows_prune_rule(before, after, refusal)
    :next_shoot => refusal is none
      and follows_pick_rule(before, after, (before.steered + 1) % before.shoots.size)
    :pick(wanted) => refusal is none and follows_pick_rule(before, after, wanted)
    :turn_left | :turn_right | :faster | :slower | :grip | :leaf =>
      follows_tip_rules(before, after, command, has_bark, refusal)
  }
}

// The wanted shoot is steered if it exists, and nothing else changes.
spec fn follows_pick_rule(before: Plant, after: Plant, wanted: Int) -> Bool {
  after.steered == (if wanted < before.shoots.size { wanted } else { before.steered })
    and after.shoots == before.shoots
    and after.sugar == before.sugar
}

// **The rule of branching.** It's refused just when there are five shoots, or it wouldn't leave a
// grip's price for each.
spec fn follows_branch_rule(before: Plant, after: Plant, refusal: Refusal?) -> Bool {
  count = before.shoots.size
  price = match count {
    1 => 300
    2 => 600
    3 => 1200
    else => 2400
  }

  needed = price + grip_price * (count + 1)
  parent = before.shoots[before.steered].stem

  if count == 5 { return refusal is some(:too_many_shoots) }
  if before.sugar < needed {
    return refusal is some(:too_poor_to_branch(told)) and told == needed
  }

  refusal is none
    and after.sugar == before.sugar - price
    and after.shoots.size == count + 1
    and after.steered == count
    and (every i in 0..count { after.shoots[i] == before.shoots[i] })
    and is_new_at(after.shoots[count], parent.nodes[parent.last_bark_grip])
}

spec fn is_new_at(sprout: Shoot, base: Point) -> Bool {
  sprout.stem.nodes.size == 1
    and sprout.stem.nodes[0] == base
    and sprout.stem.leaves.size == 0
    and sprout.heading == 0
    and sprout.pace is :creep
    and sprout.ticks_waited == 0
}

// **The rule of pruning.** It's refused just for the first shoot, or if it would strand another.
// Otherwise the steered shoot goes, and the rest close up.
spec fn follows_prune_rule(before: Plant, after: Plant, refusal: Refusal?) -> Bool {
  (count, cut) = (before.shoots.size, before.steered)

  if cut == 0 { return refusal is some(:first_shoot) }
  if any i in cut + 1..count { not is_held_without(before.shoots, i, cut) } {
    return refusal is some(:would_strand(told))
      and cut < told < count
      and not is_held_without(before.shoots, told, cut)
  }

  refusal is none
    and after.sugar == before.sugar
    and after.shoots.size == count - 1
    and after.steered == 0
    and every i in 0..count - 1 {
      after.shoots[i] == before.shoots[if i < cut { i } else { i + 1 }]
    }
}

// The base of the shoot `number` is held by an older shoot, other than `cut`.
spec fn is_held_without(shoots: [Shoot], number: Int, cut: Int) -> Bool {
  0 <= number < shoots.size and any parent in 0..number {
    parent != cut and is_held_at(shoots[parent], shoots[number].stem.nodes[0])
  }
}

// The rules of the commands that act on the steered shoot, and on no other.
spec fn follows_tip_rules(
  before: Plant,
  after: Plant,
  command: Command,
  has_bark: Bool,
  refusal: Refusal?,
) -> Bool {
  (was, is_now) = (before.shoots[before.steered], after.shoots[after.steered])
  tip = was.stem.nodes.size - 1
  is_loose = was.stem.last_grip < tip
  is_crowded = was.bare_length() < leaf_spacing
  turn = Int(command is :turn_right) - Int(command is :turn_left)
  hurry = Int(command is :faster) - Int(command is :slower)

  after.steered == before.steered
    and after.shoots.size == before.shoots.size
    and (every i in 0..before.shoots.size {
      i == before.steered or after.shoots[i] == before.shoots[i]
    })
    // A command moves nothing.
    and is_now.stem.nodes == was.stem.nodes
    and is_now.stem.leaves == was.stem.leaves
    and is_now.ticks_waited == was.ticks_waited
    // A grip takes the weight off exactly when there's bark in reach, and nothing else does.
    and (if command is :grip and is_loose and has_bark {
      is_now.stem.last_grip == tip
        and is_now.stem.last_bark_grip == tip
        and after.sugar == before.sugar - grip_price
    } else {
      is_now.stem == was.stem and after.sugar == before.sugar
    })
    // Each of the others changes one thing, by one notch.
    and is_now.heading == (was.heading + turn).floor_mod(space.heading_count)
    and Int(is_now.pace) == (Int(was.pace) + hurry).clamp(0, Int(shoot.Pace.sprint))
    and is_now.is_budding == (was.is_budding != (command is :leaf and not is_crowded))
    // It's refused only for a true reason.
    and match refusal {
      some(:no_bark) => command is :grip and is_loose and not has_bark
      some(:already_gripping) => command is :grip and not is_loose
      some(:leaf_too_close) => command is :leaf and is_crowded and was.stem.leaves.size > 0
      some(:leaf_too_near_base) => command is :leaf and is_crowded and was.stem.leaves.size == 0
      some(:too_many_shoots | :too_poor_to_branch(_) | :first_shoot | :would_strand(_)) => false
      none => (command is not :grip or (is_loose and has_bark))
        and (command is not :leaf or not is_crowded)
    }
}
