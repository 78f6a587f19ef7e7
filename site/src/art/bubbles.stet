// The flowers that Look ahead foresees. Each is in a thought bubble, so that it isn't taken for one
// that's there.
import browser
import math { tau }
import random
import ../rules/garden { Garden }
import ../rules/shade { Shade }
import ./bush { paint_head }
import ./labels { ink }
import ./layout { Point, at, center_of }
import ./lettering { bubble_center, bubble_radius }
import ./pen { Pen, dot, placed }
import ./stamps { Stamps, one_tile }

const dashes = 12

pub fn paint_bubbles(pen: Pen, edit stamps: Stamps, foreseen: Garden) {
  for tile, plot in foreseen.plots {
    shade = plot.flower else continue
    placed(pen, center_of(tile), () => {
      stamps.press(pen, "bubble {shade.name}", one_tile, sheet => paint_bubble(sheet, shade))
    })
  }
}

fn paint_bubble(pen: Pen, shade: Shade) {
  for (spot, radius) in [(at(5.0, -2.0), 4.5), (at(-2.0, 4.0), 3.0)] {
    dot(pen, spot, radius, ink)
    dot(pen, spot, radius - 1.0, "#ffffff")
  }

  placed(pen, bubble_center, () => {
    dot(pen, Point {}, bubble_radius, "#ffffff")
    pen.stroke_style = ink
    pen.line_width = 2.0
    for dash in 0..dashes {
      start = tau * F64(dash) / F64(dashes)
      pen.begin_path()
      pen.arc(0, 0, bubble_radius - 1.0, start, start + 0.6 * tau / F64(dashes))
      pen.stroke()
    }

    var rng = random.new(0)
    placed(pen, Point {}, size: 1.2, () => paint_head(pen, shade, edit rng))
  })
}
