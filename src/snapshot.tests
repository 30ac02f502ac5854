// Draws a picture of the forest for a test, and reads it back cell by cell.
import extra/tui { Frame, Style }
import ./camera { Camera }
import ./canvas { Canvas, rgb }
import ./light { Blade }
import ./space { Point }

// Columns and rows. This is large enough that things seldom share a cell.
pub const large = (320, 84)

pub data Glimpse { glyph: Char, style: Style }

pub type Snapshot { pub readonly lens: Camera, pub readonly rows: List<List<Glimpse>> }

// The picture is all of the frame but this many rows at its top and bottom.
pub fn Snapshot.new(frame: Frame, above: Size = 0, below: Size = 0) -> Snapshot {
  rows = frame.runs()[above..frame.rows - below].map(row => row.flat_map(run => {
    run.text.char_list().map(glyph => Glimpse { glyph, style: run.style })
  }))

  Snapshot { lens: Camera.new(frame.columns, rows.size), rows }
}

pub fn Snapshot.of_frame(size: (Size, Size), draw: fn(edit Frame)) -> Snapshot {
  var frame = Frame.new(size)
  draw(edit frame)
  Snapshot.new(frame)
}

// The canvas starts out black.
pub fn Snapshot.of_canvas(size: (Size, Size), draw: fn(edit Canvas, Camera)) -> Snapshot {
  var picture = Canvas.new(size.0, size.1, (_, _) => rgb(0))
  draw(edit picture, Camera.new(size.0, size.1))
  Snapshot.of_frame(size, (edit frame) => picture.show(edit frame))
}

pub fn Snapshot.in_cell(self, cell: (Int, Int)) -> Glimpse {
  @rows[cell.1].get(cell.0) else Glimpse { glyph: ' ', style: Style {} }
}

// What's shown at this place in the forest.
pub fn Snapshot.at(self, point: Point) -> Glimpse { @in_cell(@lens.cell_of(point)) }

// What's shown in the middle of a leaf.
pub fn Snapshot.on_leaf(self, blade: Blade) -> Glimpse {
  @in_cell(@lens.cell((blade.left + blade.right) / 2, blade.y))
}

// The column and row of each cell that has one of these characters.
pub fn Snapshot.find(self, glyphs: Str) -> List<(Int, Int)> {
  var found = List<(Int, Int)>()
  wanted = glyphs.char_list()
  for row, line in @rows {
    for column, glimpse in line {
      if wanted.has(glimpse.glyph) { found.push((column, row)) }
    }
  }

  found
}
