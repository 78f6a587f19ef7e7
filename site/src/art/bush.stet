// A hydrangea through the year: buds in spring, mopheads in summer, and dry heads under the snow.
import browser
import math { pi }
import random { Rng }
import ../rules/calendar { Season }
import ../rules/shade { Shade }
import ./layout { Point, at }
import ./pen { Pen, dot, line, oval, placed, scatter }

// Florets that are this far apart pack a head evenly, as a sunflower's seeds do.
const golden_angle = 2.39996

// From the back of the bush to the front.
const heads: List<Point> = [
  at(-10.0, -29.0), at(12.0, -28.0), at(-26.0, -13.0), at(26.0, -12.0), at(0.0, -15.0),
  at(-13.0, 0.0), at(13.0, 1.0),
]

// Hue, saturation and lightness.
table petal_tone(shade: Shade) -> (F64, F64, F64) {
  :blue  => (224.0, 78.0, 58.0)
  :sky   => (201.0, 84.0, 76.0)
  :lilac => (270.0, 56.0, 73.0)
  :blush => (350.0, 92.0, 87.0)
  :pink  => (332.0, 82.0, 62.0)
}

pub fn petal_color(shade: Shade, lighter: F64 = 0.0, warmer: F64 = 0.0) -> Text {
  (hue, saturation, lightness) = petal_tone(shade)
  "hsl({hue + warmer} {saturation}% {lightness + lighter}%)"
}

table leaf_colors(season: Season) -> (Literal, Literal) {
  :autumn => ("#7d4a2e", "#a8823a")
  :spring => ("#4a8c42", "#79b953")
  else    => ("#265a3a", "#3f8248")
}

pub fn paint_bush(pen: Pen, flower: Shade?, season: Season, seed: Int) {
  var rng = random.new(seed)
  oval(pen, at(3.0, 13.0), 34.0, 11.0, "#00000026")
  if season == :winter {
    for head in heads {
      line(
        pen,
        [at(head.x * 0.15, 16.0), at(head.x * 0.7, head.y * 0.4 + 6.0), head],
        2.6,
        "#55402f",
      )
    }
  } else {
    paint_leaves(pen, season, edit rng)
  }

  shade = flower else return
  for head in heads {
    spot = head + at(scatter(edit rng, 2.5), scatter(edit rng, 2.5))
    placed(pen, spot, size: head_size(season) + scatter(edit rng, 0.07), () => {
      paint_head(pen, shade, edit rng)
      if season == :autumn { dot(pen, Point {}, 14.0, "#c9a36a30") }
      if season == :winter {
        dot(pen, Point {}, 13.0, "#d8bd9470")
        for x in [-6.0, 0.0, 6.0] { dot(pen, at(x, x.abs() / 2.0 - 12.0), 4.2, "#ffffff") }
      }
    })
  }
}

table head_size(season: Season) -> F64 {
  :spring => 0.54
  :summer => 1.0
  :autumn => 0.9
  :winter => 0.7
}

fn paint_leaves(pen: Pen, season: Season, edit rng: Rng) {
  (dark, light) = leaf_colors(season)
  middle = at(0.0, -9.0)
  oval(pen, middle, 30.0, 22.0, dark)
  for (color, reach, count) in [(dark, 1.0, 15), (light, 0.85, 11), (light, 0.2, 6)] {
    for index in 0..count {
      angle = 2.0 * pi * F64(index) / F64(count) + scatter(edit rng, 0.2)
      stalk = middle + at(24.0 * angle.cos(), 13.0 * angle.sin()) * reach
      placed(pen, stalk, turn: angle, () => paint_leaf(pen, color))
    }
  }
}

fn paint_leaf(pen: Pen, color: Str) {
  pen.fill_style = color
  pen.begin_path()
  pen.move_to(0, 0)
  pen.quadratic_curve_to(7, -11, 20, 0)
  pen.quadratic_curve_to(7, 11, 0, 0)
  pen.fill()
  line(pen, [at(2.0, 0.0), at(16.0, 0.0)], 0.7, "#ffffff38")
}

// A ball of florets, lit from the top left.
pub fn paint_head(pen: Pen, shade: Shade, edit rng: Rng) {
  dot(pen, at(1.0, 2.0), 13.5, "#00000030")
  dot(pen, Point {}, 12.5, petal_color(shade, lighter: -15.0))
  for index in reverse 0..22 {
    angle = F64(index) * golden_angle
    spot = at(angle.cos(), angle.sin()) * (2.35 * F64(index).sqrt())
    light = scatter(edit rng, 3.5) - 0.3 * spot.x - 0.55 * spot.y
    color = petal_color(shade, lighter: light, warmer: scatter(edit rng, 6.0))
    placed(pen, spot, turn: rng.float() * pi, () => paint_floret(pen, color))
  }
}

pub fn paint_floret(pen: Pen, color: Str) {
  for petal in [at(2.0, 0.0), at(-2.0, 0.0), at(0.0, 2.0), at(0.0, -2.0)] {
    dot(pen, petal, 1.85, color)
  }

  dot(pen, Point {}, 0.7, "#fffbe6a0")
}
