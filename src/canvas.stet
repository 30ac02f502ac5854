// A picture that's finer than the terminal's cells. It has three layers: the air, with one color
// for a cell; solid things, in quarters of a cell; and lines, in Braille dots, 2 by 4 to a cell.
// Each layer has its own kind of character, so the picture can be read without color too.
import extra/tui { Color, Frame, Style }

// The size of a cell, in dots.
pub const cell_width = 2
pub const cell_height = 4

// Returns the column and row of the cell that holds this dot.
pub fn cell_of(dot: (Int, Int)) -> (Int, Int) {
  (dot.0.floor_div(cell_width), dot.1.floor_div(cell_height))
}

pub data Rgb { red: u8, green: u8, blue: u8 }

pub fn rgb(hex: u32) -> Rgb {
  Rgb { red: u8.wrap(hex >> 16), green: u8.wrap(hex >> 8), blue: u8.wrap(hex) }
}

// Goes from this color at 0 to the other at 1.
pub fn Rgb.mix(self, other: Rgb, amount: F64) -> Rgb {
  part = amount.clamp(0.0, 1.0)
  Rgb {
    red: between(@red, other.red, part),
    green: between(@green, other.green, part),
    blue: between(@blue, other.blue, part),
  }
}

fn between(from: u8, to: u8, part: F64) -> u8 {
  u8((F64(from) + (F64(to) - F64(from)) * part).round().to_int_clamped(0, 255))
}

pub fn Rgb.color(self) -> Color { :rgb(@red, @green, @blue) }

data Cell {
  air: Rgb,
  quarters: [Rgb?; 4] = [none; 4],
  dots: u8 = 0,
  ink: Rgb = rgb(0),
  mark: Char? = none,
}

// Whatever is drawn outside the canvas is left out.
pub type Canvas { pub readonly columns: Size, pub readonly rows: Size, cells: List<Cell> }

pub fn Canvas.new(columns: Size, rows: Size, air: fn(Int, Int) -> Rgb) -> Canvas {
  cells = List.filled_by(columns * rows, i => Cell { air: air(i % columns, i / columns) })
  Canvas { columns, rows, cells }
}

// Returns the position in `cells` of the cell that holds this dot.
fn Canvas.cell_at(self, x: Int, y: Int) -> Size? {
  if not (0 <= x < cell_width * @columns and 0 <= y < cell_height * @rows) { return none }
  y / cell_height * @columns + x / cell_width
}

// Fills the quarter of a cell that holds this dot.
pub fn Canvas.fill(edit self, x: Int, y: Int, color: Rgb) {
  at = @cell_at(x, y) else return
  @cells[at].quarters[y % cell_height / 2 * 2 + x % cell_width] = color
  @cells[at].mark = none
}

// Braille's bit for each dot of a cell, row by row.
const dot_bits: [u8; 8] = [0x01, 0x08, 0x02, 0x10, 0x04, 0x20, 0x40, 0x80]

// All the dots in a cell take the color of the last one.
pub fn Canvas.dot(edit self, x: Int, y: Int, color: Rgb) {
  edit cell = @cells[@cell_at(x, y) else return]
  cell.dots |= dot_bits[y % cell_height * cell_width + x % cell_width]
  cell.ink = color
  cell.mark = none
}

pub fn Canvas.line(edit self, from: (Int, Int), to: (Int, Int), color: Rgb) {
  (across, down) = (to.0 - from.0, to.1 - from.1)
  count = max(max(across.abs(), down.abs()), 1)
  for i in 0..=count {
    @dot(
      from.0 + (2 * across * i + count).floor_div(2 * count),
      from.1 + (2 * down * i + count).floor_div(2 * count),
      color,
    )
  }
}

// Covers the cell in this column and row with a character.
pub fn Canvas.mark(edit self, place: (Int, Int), glyph: Char, color: Rgb) {
  edit cell = @cells[@cell_at(cell_width * place.0, cell_height * place.1) else return]
  cell.mark = glyph
  cell.ink = color
}

// A cell that's all solid is shaded, and not a full block, to be quieter than the lines on it.
const quarter_glyphs = [
  ' ', '▘', '▝', '▀', '▖', '▌', '▞', '▛', '▗', '▚', '▐', '▜', '▄', '▙', '▟', '░',
]

fn Cell.look(self) -> (Char, Rgb, Rgb) {
  var solid = @air, shape = 0, count = 0
  for i, quarter in @quarters {
    color = quarter else continue
    count += 1
    shape += 1 << i
    solid = solid.mix(color, 1.0 / F64(count))
  }

  behind = if count >= 2 { solid } else { @air }
  if @mark is some(glyph) { return (glyph, @ink, behind) }
  if @dots != 0 {
    return (Char.of(0x2800 + u32(@dots)) else panic("Braille has 256 patterns"), @ink, behind)
  }

  if count == 4 {
    return (quarter_glyphs[shape], solid.mix(rgb(0), 0.2), solid)
  }

  (quarter_glyphs[shape], solid, @air)
}

pub fn Canvas.show(self, edit frame: Frame, has_backgrounds: Bool = true) {
  for i, cell in @cells {
    (glyph, front, back) = cell.look()
    style = Style {
      color: front.color(),
      background: if has_backgrounds { back.color() } else { :usual },
      bold: cell.mark is not none,
    }

    frame.put(i % @columns, i / @columns, "{glyph}", style)
  }
}
