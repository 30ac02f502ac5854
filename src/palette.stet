// The scenery's colors, to suit what the terminal can show.
import colors { ColorSupport }
import ./canvas { Rgb, rgb }

pub data Palette {
  shade: Rgb,
  sunlight: Rgb,
  sky: Rgb,
  bark: Rgb,
  dead_wood: Rgb,
  foliage: Rgb,
  soil: Rgb,
  // Whether the colors of solid things vary. With few colors, they turn to noise.
  has_texture: Bool = true,
  // Without backgrounds, sunlight is shown as motes of dust.
  has_backgrounds: Bool = true,
}

pub fn Palette.texture(self) -> F64 {
  if @has_texture { 1.0 } else { 0.0 }
}

const rich = Palette {
  shade: rgb(0x0a1412),
  sunlight: rgb(0x948c50),
  sky: rgb(0xfff3c0),
  bark: rgb(0x4a3020),
  dead_wood: rgb(0x584638),
  foliage: rgb(0x1c4a2a),
  soil: rgb(0x33261a),
}

// These are all among a terminal's 256 colors, which have fine steps only in gray.
const flat = Palette {
  shade: rgb(0x080808),
  sunlight: rgb(0x6c6c6c),
  sky: rgb(0xeeeeee),
  bark: rgb(0x875f00),
  dead_wood: rgb(0x875f00),
  foliage: rgb(0x005f00),
  soil: rgb(0x262626),
  has_texture: false,
}

const gray = rgb(0x808080)

const bare = Palette {
  ..flat,
  sunlight: rgb(0xc0c000),
  bark: gray,
  dead_wood: gray,
  soil: gray,
  has_backgrounds: false,
}

pub table daylight(support: ColorSupport) -> Palette {
  :true_color                    => rich
  :ansi256                       => flat
  :ansi16 or :no_color or :plain => bare
}

const parchment = Palette {
  shade: rgb(0xf4ecd4),
  sunlight: rgb(0xf4ecd4),
  sky: rgb(0xf4ecd4),
  bark: rgb(0xd8c6a4),
  dead_wood: rgb(0xd0c8b4),
  foliage: rgb(0xb4c49c),
  soil: rgb(0xbca884),
}

const white = rgb(0xeeeeee)
const pencil = rgb(0xd0d0d0)

const sketch = Palette {
  shade: white,
  sunlight: white,
  sky: white,
  bark: pencil,
  dead_wood: pencil,
  foliage: rgb(0xafd7af),
  soil: pencil,
  has_texture: false,
}

// For the portrait.
pub table paper(support: ColorSupport) -> Palette {
  :true_color                    => parchment
  :ansi256                       => sketch
  :ansi16 or :no_color or :plain => bare
}
