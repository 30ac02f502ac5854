// Fits the whole forest into a picture of any size. A picture's coordinates are in dots.
import ./canvas { cell_height, cell_width }
import ./space { Point, roof, step, width }

// The picture has some soil below the floor, and some foliage above the roof.
const soil = 4 * step
const height = soil + roof + 8 * step

// The forest is stretched by up to this much to fill the picture.
const most_stretch = 1.3

// `across` and `up` are dots for each unit of length. `left` and `floor` are where x and y are 0.
pub data Camera { across: F64, up: F64, left: F64, floor: F64 }

pub fn Camera.new(columns: Size, rows: Size) -> Camera {
  (wide, tall) = (F64(cell_width * max(columns, 1)), F64(cell_height * max(rows, 1)))

  // The right side of the forest has to land on the last dot, and not just past it.
  (fit_across, fit_up) = ((wide - 0.01) / F64(width), tall / F64(height))
  (across, up) = (min(fit_across, fit_up * most_stretch), min(fit_up, fit_across * most_stretch))
  Camera {
    across,
    up,
    left: (wide - across * F64(width)) / 2.0,
    floor: (tall + up * F64(height)) / 2.0 - up * F64(soil) - 0.01,
  }
}

pub fn Camera.dot(self, x: Int, y: Int) -> (Int, Int) {
  (whole(@left + F64(x) * @across), whole(@floor - F64(y) * @up))
}

pub fn Camera.dot_of(self, point: Point) -> (Int, Int) { @dot(point.x, point.y) }

// The column and row in which a place is seen.
pub fn Camera.cell(self, x: Int, y: Int) -> (Int, Int) { canvas.cell_of(@dot(x, y)) }

pub fn Camera.cell_of(self, point: Point) -> (Int, Int) { @cell(point.x, point.y) }

// Returns the place that's seen here in the picture, which may be outside the forest.
pub fn Camera.place(self, x: F64, y: F64) -> (Int, Int) {
  (whole((x - @left) / @across), whole((@floor - y) / @up))
}

fn whole(number: F64) -> Int {
  number.floor().to_int() else panic("a picture's size is finite")
}

test "every place in the forest is in the picture" (point: Point, columns: u8, rows: u8) {
  (column, row) = Camera.new(Int(columns) + 1, Int(rows) + 1).cell_of(point)
  expect 0 <= column <= columns and 0 <= row <= rows
}

expect Camera.new(80, 21).dot(0, 0) == (0, 79) and Camera.new(80, 21).dot(width, roof) == (159, 7)
