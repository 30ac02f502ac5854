// The words and gauges around the picture of the race.
import extra/term_ui as ui
import extra/tui { Run, Style }
import ./app { App }
import ./cast { Racer, player }
import ./plant { Plant, Refusal }
import ./round { Round }
import ./shoot { leaf_price, waiting_weight }
import ./sky
import ./stem { leaf_weight, weight_limit }
import ./vines { look_of }

// The screen counts sugar in tens, to keep its numbers short and steady.
const sugar_unit = 10

const muted = Style { dim: true }
const strong = Style { bold: true }
const caution = Style { color: :yellow, bold: true }
const danger = Style { color: :red, bold: true }

// On a screen that's narrower than these, a row leaves out words and bars to keep its numbers.
const full_standings_columns = 66
const full_gauges_columns = 80

pub fn standings(race: Round) {
  ui.with_size(height: :fixed(1), (columns, _) => {
    standings_row(race, has_room: columns >= full_standings_columns)
  })
}

fn standings_row(race: Round, has_room: Bool) {
  var runs = List<Run>()
  for who, racer in Racer.all {
    look = look_of(who)
    is_leading = race.place(who) == 1 and race.plants[who].caught > 0
    style = Style { color: look.color.color(), bold: is_leading, reverse: is_leading }
    name = if has_room { "{look.tip} {racer.title}" } else { "{look.tip}" }
    runs.push(Run { text: " {name} {"{race.share(who)}".pad_start(2)}% ", style })
  }

  seconds = (sky.round_ticks - race.sky.now).ceil_div(sky.ticks_per_second)
  ui.row(() => {
    ui.styled_text(runs, wraps: false, width: :fill)
    ui.label("Gap shuts in {seconds}s ", style: if seconds <= 10 { danger } else { strong })
  })
}

pub fn gauges(race: Round) {
  ui.with_size(height: :fixed(1), (columns, _) => {
    has_room = columns >= full_gauges_columns
    vine = race.plants[player]
    runs = sugar_gauge(race, has_room) + pace_gauge(vine, has_room) + weight_gauge(race, has_room)
    ui.styled_text(runs + branch_gauge(vine, has_room), wraps: false)
  })
}

fn sugar_gauge(race: Round, has_room: Bool) -> List<Run> {
  income = race.sunlight()[player] * sky.ticks_per_second
  [
    Run { text: " Sugar ", style: muted },
    Run { text: "{race.plants[player].sugar / sugar_unit}".pad_end(5), style: strong },
    Run { text: "+{rate(income, has_room)}", style: if income == 0 { danger } else { Style {} } },
  ]
}

fn pace_gauge(vine: Plant, has_room: Bool) -> List<Run> {
  pace = vine.steered_shoot().pace
  marks = if has_room { "▸".repeat(Int(pace)).pad_end(4) } else { "" }
  [
    Run { text: if has_room { "Pace " } else { "" }, style: muted },
    Run { text: "{marks}{pace.name.pad_end(7)}", style: strong },
    Run { text: "-{rate(upkeep(vine), has_room)}" },
  ]
}

fn rate(sugar_each_second: Int, has_room: Bool) -> Text {
  amount = sugar_each_second / sugar_unit
  if has_room { "{amount}/s".pad_end(6) } else { "{amount}".pad_end(4) }
}

fn weight_gauge(race: Round, has_room: Bool) -> List<Run> {
  shoot = race.plants[player].steered_shoot()
  weight = shoot.stem.weight()
  style = if shoot.stem.is_overloaded() {
    danger
  } else if vines.is_straining(shoot) {
    caution
  } else {
    Style { color: :green }
  }

  meter = if has_room { "{bar(weight, weight_limit, 7)} " } else { "" }
  has_bark = race.forest.is_in_reach(shoot.stem.tip())
  [
    Run { text: if has_room { "Weight " } else { "Wt " }, style: muted },
    Run { text: meter + "{weight}/{weight_limit}".pad_end(6), style },
    Run { text: if has_bark { "BARK " } else { "     " }, style: strong },
  ]
}

// The price stands out when B would work.
fn branch_gauge(vine: Plant, has_room: Bool) -> List<Run> {
  price = vine.branch_price().map(sugar => "{vines.fork_mark} {sugar / sugar_unit}") else "full"
  [
    Run { text: if has_room { "Branch " } else { "" }, style: muted },
    Run { text: price, style: if vine.branch_refusal() is none { strong } else { muted } },
  ]
}

// The sugar that it takes to keep up the pace of every moving tip for a second, whether or not the
// plant has that much.
fn upkeep(vine: Plant) -> Int {
  var total = 0
  for i, shoot in vine.shoots {
    is_waiting = shoot.is_waiting(is_steered: i == vine.steered)
    if shoot.pace is :rest or is_waiting or vine.is_saving(i) { continue }
    total += shoot.pace.segment_price * sky.ticks_per_second / shoot.pace.ticks_per_segment
  }

  total
}

fn bar(amount: Int, full: Int, cells: Size) -> Text {
  filled = min(amount, full) * cells / full
  "█".repeat(filled) + "·".repeat(cells - filled)
}

fn explain(refusal: Refusal) -> Text {
  match refusal {
    :no_bark => "There's no bark in reach. Steer onto a trunk or a bough."
    :already_gripping => "You're already holding on here."
    :leaf_too_close => "That's too close to your last leaf. Grow a little first."
    :leaf_too_near_base => "That's too close to this shoot's base. Grow a little first."
    :too_many_shoots => "You already have five shoots."
    :too_poor_to_branch(needed) =>
      "You need {needed / sugar_unit} sugar to branch and still afford a grip for each shoot."
    :first_shoot => "This is shoot 1, which can't be cut."
    :would_strand(other) => "Shoot {other + 1} grows from this one. Cut shoot {other + 1} first."
  }
}

// What the player most needs to know now, if anything.
fn warning(game: App) -> Run? {
  if game.refusal() is some(refusal) { return Run { text: explain(refusal), style: caution } }
  plant_warning(game.race.plants[player])
}

fn plant_warning(vine: Plant) -> Run? {
  others = sagging_others(vine)
  if vine.steered_shoot().stem.is_overloaded() {
    first = if vine.is_saving(vine.steered) { "F calls off the leaf. " } else { "" }
    advice = if others is some(news) {
      "Get to bark. {news} too."
    } else {
      "Get to bark, and grip it with Space."
    }

    return Run { text: "Too heavy! {first}{advice}", style: danger }
  }

  // A shoot can hang overloaded for good, so this mustn't crowd out what the steered one needs.
  advice = sugar_advice(vine)
  if others is some(news) {
    return Run { text: "{news}! {advice else "Tab changes shoots."}", style: danger }
  }

  Run { text: try advice, style: caution }
}

// Says which shoots are sagging while they're left alone, as in "Shoots 1, 3 sag".
fn sagging_others(vine: Plant) -> Text? {
  name_others(vine, "sags", "sag", i => vine.shoots[i].stem.is_overloaded())
}

// Names the shoots that are left alone and meet the test. What follows depends on how many do.
fn name_others(vine: Plant, one: Str, several: Str, is_named: fn(Size) -> Bool) -> Text? {
  var numbers = List<Text>()
  for i in 0..vine.shoots.size {
    if i != vine.steered and is_named(i) { numbers.push("{i + 1}") }
  }

  match numbers {
    [] => none
    [only] => "Shoot {only} {one}"
    else => "Shoots {numbers.join(", ")} {several}"
  }
}

fn sugar_advice(vine: Plant) -> Text? {
  shoot = vine.steered_shoot()
  if vine.is_saving(vine.steered) { return "Saving up for a leaf. F calls it off." }

  saving =
    name_others(vine, "is saving for a leaf.", "are saving for leaves.", i => vine.is_saving(i))
  if saving is not none { return saving }

  // This leaves a margin, or it would flicker as each segment is paid for.
  if shoot.pace is not :rest and not vine.can_afford(2 * shoot.pace.segment_price) {
    advice = if shoot.pace is :creep {
      "Your leaves need more light."
    } else {
      "A slower pace goes farther on less."
    }

    return "Short of sugar. {advice}"
  }

  none
}

// The side of the next leaf is here too, since the mark beside the tip can be covered.
pub fn keys(race: Round) {
  bud = vines.bud_mark(race.plants[player].steered_shoot().stem.next_side())
  runs = hint("←→", "turn")
    + hint("↑↓", "pace")
    + hint("Space", "grip")
    + hint("F", "leaf{bud}")
    + hint("B", "branch")
    + hint("X", "cut")
    + hint("Tab/1-5", "pick")
    + hint("P", "pause")
    + hint("QQ", "quit")

  ui.styled_text(runs, wraps: false)
}

// There's only room for one space between hints, so it's the bright key that sets each apart.
fn hint(key: Str, meaning: Str) -> List<Run> {
  [Run { text: " {key} " }, Run { text: meaning, style: muted }]
}

// A warning is written below the floor, so that it hides neither the race nor the keys. If it's too
// long for the screen, it loses its end and not its start.
pub fn draw_warning(edit frame: tui.Frame, game: App) {
  notice = warning(game) else return
  text = " {notice.text} "
  frame.put(max(frame.columns - text.char_count(), 0) / 2, frame.rows - 1, text, notice.style)
}

// The size of the welcome's panel, with its border.
const welcome_columns = 70
const welcome_rows = 17

// The welcome is in the middle of the screen. If it would cover the @ there, and fits above it, it
// hangs from the standings. Call this just before the picture. The size and row are the picture's.
pub fn welcome(game: App, columns: Size, rows: Size, tip_row: Int) {
  // The middle of the screen is half a row below the picture's.
  if not welcome_rows <= tip_row < (rows + welcome_rows + 1) / 2 {
    return ui.overlay(:center, () => welcome_panel(game))
  }

  // An overlay can only be placed under something, so this is an empty row for it to hang from.
  ui.row(height: :fixed(0), padding: (max(columns - welcome_columns, 0) / 2, 0), () => {
    ui.spacer()
    ui.overlay(:below, () => welcome_panel(game))
  })
}

fn welcome_panel(game: App) {
  ui.panel("Race for the Gap", padding: (2, 0), () => {
    ui.label("A giant has fallen. Catch the most sun before the gap shuts.")
    ui.label("You are the green @ on the floor.", style: Style {
      color: look_of(player).color.color(),
      bold: true,
    })

    instruction("← →", "Steer. The light is strongest just under the gap.")
    instruction("↑ ↓", "Set the pace. Speed burns sugar.")
    instruction(
      "F",
      "Unfold a leaf, for {leaf_price / sugar_unit} sugar. It earns until it's shaded.",
    )
    instruction("", "The ‹ or › beside your tip shows which side it'll be on.")
    instruction(
      "Space",
      "Grip bark, for {plant.grip_price / sugar_unit} sugar. Stem weighs 1 and a leaf {leaf_weight},",
    )
    instruction("", "and more than {weight_limit} beyond your last grip will sag.")
    instruction(
      "B",
      "Branch at the {vines.fork_mark}, your last grip on bark, for {plant.branch_prices[0] / sugar_unit} sugar.",
    )
    instruction("", "The price doubles with each shoot you have, up to {plant.most_shoots}.")
    instruction("Tab", "Steer the next shoot, or pick one with 1 to {plant.most_shoots}. The")
    instruction("", "others grow on until they weigh {waiting_weight} or lie on the floor.")
    instruction("X", "Cut off the steered shoot, for free, unless it's shoot 1.")
    ui.label("")
    ui.label("Space starts forest {game.number}. N finds another.", style: strong, align: :center)
  })
}

fn instruction(key: Str, meaning: Str) {
  ui.styled_text(
    [Run { text: key.pad_end(7), style: caution }, Run { text: meaning }],
    wraps: false,
  )
}

// This hangs from what was drawn just before it, over the roof.
pub fn pause_notice() {
  ui.overlay(:below, () => ui.panel("Paused", padding: (1, 0), () => {
    ui.label("P carry on   R start again   N new forest   Q quit")
  }))
}

expect bar(0, 28, 4) == "····" and bar(27, 28, 4) == "███·" and bar(99, 28, 4) == "████"
