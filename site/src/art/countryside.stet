// Everything around the garden: the sky, the downs, the cottage and the brook.
import browser
import random { Rng }
import ../rules/calendar { Season }
import ./labels { paint_row_signs }
import ./layout { Point, at, picture_height, picture_width }
import ./pen { Pen, block, dot, line, oval, placed, scatter, shape }

const waterline = 640.0

table Colors | sky: Literal | horizon: Literal | downs: Literal | grass: Literal | shadow: Literal {
  lush       | "#8cc8ee"    | "#f3f6df"        | "#6fa98a"      | "#82b360"      | "#52894d"
  golden     | "#e9b98e"    | "#fdefd0"        | "#b39462"      | "#b3a552"      | "#857d3f"
  frosty     | "#9fb0cf"    | "#f3e9ec"        | "#b1c0db"      | "#f3f6fa"      | "#c2d0e2"
  fresh      | "#a6dbe8"    | "#fdf3e4"        | "#8cc59a"      | "#a0cf6e"      | "#6ba655"
}

table colors_of(season: Season) -> Colors {
  :summer => :lush
  :autumn => :golden
  :winter => :frosty
  :spring => :fresh
}

pub fn grass_color(season: Season) -> Literal { colors_of(season).grass }

// A tree's shaded side, and its lit one.
table foliage(season: Season) -> (Literal, Literal) {
  :summer => ("#3f7a4c", "#5c9a57")
  :autumn => ("#bb5a2e", "#e39240")
  :winter => ("#ccd7e6", "#ffffff")
  :spring => ("#eec0cd", "#fff0f2")
}

pub fn paint_countryside(pen: Pen, season: Season) {
  colors = colors_of(season)
  var rng = random.new(3)
  shade_downward(pen, 0.0, colors.sky, 300.0, colors.horizon)
  pen.fill_rect(0, 0, picture_width, picture_height)
  for radius in [78.0, 56.0, 40.0] { dot(pen, at(905.0, 200.0), radius, "#fffbe633") }
  dot(pen, at(905.0, 200.0), 28.0, "#fffbe6")

  paint_ridge(pen, 232.0, 1.0, "{colors.downs}66")
  paint_ridge(pen, 305.0, 3.4, "{colors.downs}99")
  paint_hill(pen, colors, edit rng)
  placed(pen, at(520.0, 122.0), () => paint_cottage(pen, season))
  for (x, y, size) in [
    (410.0, 126.0, 0.8), (632.0, 130.0, 0.62), (196.0, 246.0, 0.9), (118.0, 372.0, 1.15),
    (812.0, 262.0, 1.1), (935.0, 452.0, 1.0),
  ] {
    placed(pen, at(x, y), size: size, () => paint_tree(pen, season, edit rng))
  }

  paint_brook(pen, colors, edit rng)
  paint_row_signs(pen)
}

fn shade_downward(pen: Pen, top: F64, top_color: Str, bottom: F64, bottom_color: Str) {
  gradient = pen.create_linear_gradient(0, top, 0, bottom)
  gradient.add_color_stop(0, top_color)
  gradient.add_color_stop(1, bottom_color)
  pen.fill_style = gradient
}

fn paint_ridge(pen: Pen, top: F64, phase: F64, color: Str, swell: F64 = 26.0) {
  crest = List.filled_by(101, step => {
    x = F64(step) * 10.0
    at(x, top + swell * ((x / 130.0 + phase).sin() + 0.3 * (x / 53.0 + phase).sin()))
  })

  shape(pen, crest + [at(picture_width, picture_height), at(0.0, picture_height)], color)
}

fn paint_hill(pen: Pen, colors: Colors, edit rng: Rng) {
  pen.save()
  shade_downward(pen, 120.0, colors.grass, 700.0, colors.shadow)
  pen.begin_path()
  pen.move_to(-90, waterline + 20.0)
  pen.bezier_curve_to(120, 300, 170, 108, 500, 108)
  pen.bezier_curve_to(830, 108, 880, 300, 1090, waterline + 20.0)
  pen.fill()
  pen.clip()
  for index in 0..520 {
    spot = at(rng.float() * picture_width, 110.0 + rng.float() * 530.0)
    line(pen, [spot + at(-3.0, -5.0), spot, spot + at(3.0, -7.0)], 1.3, colors.shadow)
    if index % 4 == 0 { dot(pen, spot + at(3.0, -8.0), 2.0, "#fffbe6") }
  }

  pen.restore()
}

fn paint_cottage(pen: Pen, season: Season) {
  block(pen, at(20.0, -80.0), 11.0, 30.0, "#a8644c")
  block(pen, at(-42.0, -38.0), 84.0, 38.0, "#fbf1dd")
  roof = [at(-50.0, -36.0), at(-32.0, -66.0), at(32.0, -66.0), at(50.0, -36.0)]
  thatch = if season == :winter { "#ffffff" } else { "#b98d54" }
  shape(pen, roof, thatch)
  line(pen, roof, 6.0, thatch, is_closed: true)
  block(pen, at(-7.0, -25.0), 14.0, 25.0, "#4a68b3")
  for x in [-31.0, 17.0] {
    block(pen, at(x, -25.0), 14.0, 13.0, if season == :winter { "#ffc861" } else { "#8fb4c9" })
  }
}

fn paint_tree(pen: Pen, season: Season, edit rng: Rng) {
  (shaded, lit) = foliage(season)
  oval(pen, at(4.0, 1.0), 26.0, 6.0, "#0000001c")
  line(pen, [Point {}, at(0.0, -44.0)], 7.0, "#6c4f3a")
  for (color, middle, reach) in [(shaded, at(0.0, -56.0), 22.0), (lit, at(-5.0, -63.0), 15.0)] {
    dot(pen, middle, reach, color)
    for step in 0..11 {
      angle = F64(step) * 0.57
      dot(
        pen,
        middle + at(angle.cos(), angle.sin() * 0.85) * reach,
        11.0 + scatter(edit rng, 3.0),
        color,
      )
    }
  }
}

fn paint_brook(pen: Pen, colors: Colors, edit rng: Rng) {
  paint_ridge(pen, waterline - 8.0, 0.0, "#68adc2", swell: 4.0)
  paint_ridge(pen, waterline + 46.0, 2.0, "#ffffff1c", swell: 5.0)
  paint_ridge(pen, 738.0, 4.0, colors.shadow, swell: 6.0)
  for clump in [30.0, 95.0, 900.0, 965.0] {
    for stem in 0..9 {
      root = at(clump + scatter(edit rng, 22.0), 748.0)
      tip = root + at(scatter(edit rng, 10.0), -44.0 + scatter(edit rng, 16.0))
      line(pen, [root, tip], 2.2, colors.shadow)
      if stem % 3 == 0 { oval(pen, tip, 2.8, 8.0, "#6c4f3a") }
    }
  }
}
