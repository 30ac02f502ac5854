const black = rgb(0)
const white = rgb(0xffffff)

fn blank() -> Canvas { Canvas.new(3, 1, (_, _) => black) }

fn Canvas.text(self) -> Text {
  var frame = Frame.new((@columns, @rows))
  @show(edit frame)
  frame.text().trim_end()
}

expect black.mix(rgb(0x204060), 0.5) == rgb(0x102030) and black.mix(white, 7.0) == white

test cell_of {
  (1, 3)   => (0, 0)
  (2, 4)   => (1, 1)
  (-1, -1) => (-1, -1)
}

test "a line is drawn in Braille, and is cut off at the edges" {
  var picture = blank()
  picture.line((-2, -2), (9, 9), white)
  expect picture.text() == "⠑⢄"
}

test "solid things are drawn in quarters" {
  var picture = blank()
  for (x, y) in [(1, 0), (1, 2), (2, 3), (3, 3), (4, 0), (5, 0), (4, 2), (5, 2)] {
    picture.fill(x, y, white)
  }

  expect picture.text() == "▐▄░"
}

test "dots and marks stand in front of what's solid, and keep its color behind them" {
  var picture = blank()
  for (x, y) in [(0, 0), (1, 0)] { picture.fill(x, y, rgb(0x808080)) }
  picture.dot(0, 0, white)
  picture.mark((1, 0), '@', white)
  expect picture.text() == "⠁@"
  expect picture.cells[0].look() == ('⠁', white, rgb(0x808080))
}
