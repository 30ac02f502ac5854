// Which warning the player is given, and its words.
import extra/tui { Run }
import ./app { App }
import ./cast { player }
import ./lettering { caution, danger, shown_sugar }
import ./plant { Plant, Refusal }

pub fn for_player(game: App) -> Run? { most_urgent(game.race.plants[player], game.refusal()) }

// **Which warning wins:** the first that applies, from the top of this function down.
fn most_urgent(vine: Plant, refusal: Refusal? = none) -> Run? {
  if refusal is some(reason) { return Run { text: explain(reason), style: caution } }
  if too_heavy(vine) is some(text) { return Run { text, style: danger } }

  // Another shoot can hang overloaded for good, so that news shares its line with the advice.
  advice = steered_saving(vine) else others_saving(vine) else short_of_sugar(vine)
  if others_sagging(vine) is some(news) {
    return Run { text: "{news}! {advice else "Tab changes shoots."}", style: danger }
  }

  Run { text: try advice, style: caution }
}

fn explain(refusal: Refusal) -> Text {
  match refusal {
    :no_bark => "There's no bark in reach. Steer onto a trunk or a bough."
    :already_gripping => "You're already holding on here."
    :leaf_too_close => "That's too close to your last leaf. Grow a little first."
    :leaf_too_near_base => "That's too close to this shoot's base. Grow a little first."
    :too_many_shoots => "You already have five shoots."
    :too_poor_to_branch(needed) =>
      "You need {shown_sugar(needed)} sugar to branch and still afford a grip for each shoot."
    :first_shoot => "This is shoot 1, which can't be cut."
    :would_strand(other) => "Shoot {other + 1} grows from this one. Cut shoot {other + 1} first."
  }
}

fn too_heavy(vine: Plant) -> Text? {
  if not vine.steered_shoot().stem.is_overloaded() { return none }
  first = if vine.is_saving(vine.steered) { "F calls off the leaf. " } else { "" }
  if others_sagging(vine) is some(news) { return "Too heavy! {first}Get to bark. {news} too." }
  "Too heavy! {first}Get to bark, and grip it with Space."
}

fn steered_saving(vine: Plant) -> Text? {
  if vine.is_saving(vine.steered) { "Saving up for a leaf. F calls it off." } else { none }
}

fn others_saving(vine: Plant) -> Text? {
  name_others(vine, "is saving for a leaf.", "are saving for leaves.", i => vine.is_saving(i))
}

fn short_of_sugar(vine: Plant) -> Text? {
  pace = vine.steered_shoot().pace

  // This leaves a margin, or it would flicker as each segment is paid for.
  if pace is :rest or vine.can_afford(2 * pace.segment_price) { return none }
  if pace is :creep { return "Short of sugar. Your leaves need more light." }
  "Short of sugar. A slower pace goes farther on less."
}

// As in "Shoots 1, 3 sag".
fn others_sagging(vine: Plant) -> Text? {
  name_others(vine, "sags", "sag", i => vine.shoots[i].stem.is_overloaded())
}

// Names the shoots that are left alone and meet the test. What follows depends on how many do.
fn name_others(vine: Plant, one: Str, several: Str, is_named: fn(Size) -> Bool) -> Text? {
  var numbers = List<Text>()
  for i in 0..vine.shoots.size {
    if i != vine.steered and is_named(i) { numbers.push("{i + 1}") }
  }

  match numbers {
    [] => none
    [only] => "Shoot {only} {one}"
    else => "Shoots {numbers.join(", ")} {several}"
  }
}
