// What a plant can be told to do, and why it may refuse.
part of plant

// All that a player or a rival can do.
pub type Command =
  | turn_left
  | turn_right
  | faster
  | slower
  | grip
  | leaf
  | branch
  | prune
  | next_shoot
  | pick(ShootIndex)

// Why a command did nothing.
pub type Refusal =
  | no_bark
  | already_gripping
  | leaf_too_close
  | leaf_too_near_base
  | too_many_shoots
  | too_poor_to_branch(needed: Int)
  | first_shoot
  | would_strand(ShootIndex)

pub fn Plant.obey(edit self, command: Command, forest: Forest) -> Refusal? {
  claim follows_command_rules(
    old self,
    self,
    command,
    forest.is_in_reach((old self).steered_shoot().stem.tip()),
    result,
  )

  match command {
    :turn_left => @shoots[@steered].turn(-1)
    :turn_right => @shoots[@steered].turn(1)
    :faster => @shoots[@steered].speed_up()
    :slower => @shoots[@steered].slow_down()
    :grip => return @grip(forest)
    :leaf => return @toggle_bud()
    :branch => return @branch()
    :prune => return @prune()
    :next_shoot => @steered = (@steered + 1) % @shoots.size
    :pick(wanted) => if wanted < @shoots.size { @steered = wanted }
  }

  none
}

fn Plant.grip(edit self, forest: Forest) -> Refusal? {
  edit steered = @shoots[@steered]
  if steered.stem.loose_length() == 0 { return :already_gripping }
  if not forest.is_in_reach(steered.stem.tip()) { return :no_bark }
  steered.grip()
  @sugar -= grip_price
  none
}

fn Plant.toggle_bud(edit self) -> Refusal? {
  edit steered = @shoots[@steered]
  if not steered.has_room_for_leaf() {
    return if steered.stem.leaves.is_empty() { :leaf_too_near_base } else { :leaf_too_close }
  }

  steered.toggle_bud()
  none
}

// The price of the next shoot, or none if it has all that it can.
pub fn Plant.branch_price(self) -> Int? { branch_prices.get(@shoots.size - 1) }

// Why it can't branch now, if it can't.
pub fn Plant.branch_refusal(self) -> Refusal? {
  price = @branch_price() else return :too_many_shoots
  needed = price + grip_price * (@shoots.size + 1)
  if @sugar < needed { :too_poor_to_branch(needed) } else { none }
}

fn Plant.branch(edit self) -> Refusal? {
  if @branch_refusal() is some(reason) { return reason }
  sprout = Shoot.new(@steered_shoot().stem.fork())
  @sugar -= branch_prices[@shoots.size - 1]
  @shoots.push(sprout)
  @steered = @shoots.size - 1
  none
}

fn Plant.prune(edit self) -> Refusal? {
  cut = @steered
  if cut == 0 { return :first_shoot }
  for i in cut + 1..@shoots.size {
    if not @is_joined_without(i, cut) { return :would_strand(i) }
  }

  @steered = 0
  _ = @shoots.remove(cut)
  none
}

// A shoot that began at the base of `cut` shares its fork, so it's on an older shoot as well.
fn Plant.is_joined_without(self, number: ShootIndex, cut: ShootIndex) -> Bool {
  base = @shoots[number].stem.nodes[0]
  for parent in 0..number {
    if parent != cut and @shoots[parent].stem.holds(base) { return true }
  }

  false
}
