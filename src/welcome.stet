// The box that says how to play, before a round starts.
import extra/term_ui as ui
import extra/tui { Run, Style }
import ./app { ForestNumber }
import ./cast { player }
import ./lettering { caution, shown_sugar, strong }
import ./plant { branch_prices, grip_price, most_shoots }
import ./shoot { leaf_price, waiting_weight }
import ./stem { leaf_weight, weight_limit }
import ./vines { fork_mark, look_of }

// In cells, on each side.
const border = 1
const side_padding = 2

// The width of the column that names the keys.
const key_columns = 7

type Line = sentence(Text, Style) | centered(Text, Style) | instruction(key: Text, meaning: Text)

fn Line.columns(self) -> Size {
  match self {
    :sentence(text, _) | :centered(text, _) => text.char_count()
    :instruction(_, meaning) => key_columns + meaning.char_count()
  }
}

fn Line.show(self) {
  match self {
    :sentence(text, style) => ui.label(text, style)
    :centered(text, style) => ui.label(text, style, align: :center)
    :instruction(key, meaning) => ui.styled_text(
      [Run { text: key.pad_end(key_columns), style: caution }, Run { text: meaning }],
      wraps: false,
    )
  }
}

pub type Welcome { lines: List<Line> }

pub fn Welcome.new(number: ForestNumber) -> Welcome {
  (leaf, grip, branch) =
    (shown_sugar(leaf_price), shown_sugar(grip_price), shown_sugar(branch_prices[0]))
  green = Style { color: look_of(player).color.color(), bold: true }
  Welcome {
    lines: [
      :sentence("A giant has fallen. Catch the most sun before the gap shuts.", Style {}),
      :sentence("You are the green @ on the floor.", green),
      :instruction("← →", "Steer. The light is strongest just under the gap."),
      :instruction("↑ ↓", "Set the pace. Speed burns sugar."),
      :instruction("F", "Unfold a leaf, for {leaf} sugar. It earns until it's shaded."),
      :instruction("", "The ‹ or › beside your tip shows which side it'll be on."),
      :instruction("Space", "Grip bark, for {grip} sugar. Stem weighs 1 and a leaf {leaf_weight},"),
      :instruction("", "and more than {weight_limit} beyond your last grip will sag."),
      :instruction("B", "Branch at the {fork_mark}, your last grip on bark, for {branch} sugar."),
      :instruction("", "The price doubles with each shoot you have, up to {most_shoots}."),
      :instruction("Tab", "Steer the next shoot, or pick one with 1 to {most_shoots}. The"),
      :instruction("", "others grow on until they weigh {waiting_weight} or lie on the floor."),
      :instruction("X", "Cut off the steered shoot, for free, unless it's shoot 1."),
      :sentence("", Style {}),
      :centered("Space starts forest {number}. N finds another.", strong),
    ],
  }
}

// The size of the whole box, on a screen that has room for it.
pub fn Welcome.columns(self) -> Size {
  widest = @lines.map(line => line.columns()).max() else panic("the welcome has lines")
  widest + 2 * (side_padding + border)
}

pub fn Welcome.rows(self) -> Size { @lines.size + 2 * border }

pub fn Welcome.show(self) {
  ui.panel("Race for the Gap", padding: (side_padding, 0), () => {
    for line in @lines { line.show() }
  })
}
