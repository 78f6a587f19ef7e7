// A bare tile. The soils differ in texture as well as in color.
import browser
import random { Rng }
import ../rules/calendar { Season }
import ../rules/hill { Side }
import ../rules/plot { Soil }
import ./countryside { grass_color }
import ./layout { Point, at, direction, front_edge, half_width, outline, riser }
import ./pen { Pen, dot, line, oval, scatter, shape }

// The top, and then the riser's lit and shaded faces.
table colors_of(soil: Soil) -> (Literal, Literal, Literal) {
  :sand => ("#ecd9a4", "#d2b87e", "#b79c66")
  :loam => ("#97764f", "#795a3c", "#61472f")
  :clay => ("#d2805a", "#b46443", "#964f35")
}

pub fn paint_ground(pen: Pen, soil: Soil, season: Season, seed: Int) {
  var rng = random.new(seed)
  (top, lit, shaded) = colors_of(soil)
  paint_riser(pen, :left, lit, edit rng)
  paint_riser(pen, :right, shaded, edit rng)

  turf = grass_color(season)
  shape(pen, outline, turf)
  for step in -12..=12 {
    x = F64(step) * 4.0
    oval(pen, at(x, front_edge(x)), 2.8, 3.0 + scatter(edit rng, 1.8), turf)
  }

  bed = outline.map(corner => corner * 0.8)
  shape(pen, bed, top)
  line(pen, bed, 9.0, top, is_closed: true)
  paint_texture(pen, soil, lit, edit rng)
}

fn paint_riser(pen: Pen, side: Side, color: Str, edit rng: Rng) {
  inner = at(0.0, front_edge(0.0))
  outer = at(direction(side) * (half_width + 0.5), front_edge(half_width))
  drop = at(0.0, riser + 1.0)
  shape(pen, [inner, outer, outer + drop, inner + drop], color)
  for _ in 0..7 {
    pebble = inner + (outer - inner) * (0.5 + scatter(edit rng, 0.42))
    oval(pen, pebble + drop * (0.58 + scatter(edit rng, 0.3)), 2.6, 1.4, "#00000018")
  }
}

fn paint_texture(pen: Pen, soil: Soil, color: Str, edit rng: Rng) {
  for index in 0..36 {
    spot = at(scatter(edit rng, 36.0), scatter(edit rng, 20.0))
    match soil {
      :sand => dot(pen, spot, 0.9, color)
      :loam => if index % 2 == 0 { oval(pen, spot, 2.6, 1.5, color) }
      :clay => if index % 5 == 0 {
        line(
          pen,
          [spot - at(7.0, 2.0), spot, spot + at(3.0, 4.0), spot, spot + at(6.0, -3.0)],
          1.1,
          color,
        )
      }
    }
  }
}
