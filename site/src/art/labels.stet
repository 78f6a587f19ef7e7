// Writing on the picture.
import browser
import ../rules/game { Game }
import ../rules/hill { Tile, place_of, tile_count, tile_name }
import ../rules/prospect { Prospect }
import ../rules/shade { Shade }
import ../rules/ticks { is_on_course }
import ./bush { petal_color }
import ./layout { Point, at, center_of }
import ./lettering { Setting, tag_height }
import ./pen { Pen, block, dot, line, placed }

pub const ink = "#241f38"

// Each tile that the visitor cares about has a plant label, which is ticked while it's on course.
// The labels come off a finished picture.
pub fn paint_wishes(pen: Pen, game: Game, prospect: Prospect?, label: Setting) {
  if game.verdict == :pleased { return }
  visit = game.visit() else return
  for wish in visit.wishes {
    is_ticked = prospect?.grants(wish) else is_on_course(game, wish)
    placed(pen, center_of(wish.tile) + at(0.0, label.drop), size: label.size, () => {
      paint_shade_tag(pen, wish.shade.name, wish.shade)
      if is_ticked { paint_tick(pen, at(26.0, -6.0)) }
    })
  }
}

// A stake at the start of each row has the letter that its tiles are named by.
pub fn paint_row_signs(pen: Pen) {
  for tile in 0..tile_count {
    if place_of(tile) != 0 { continue }
    placed(pen, center_of(tile) - at(68.0, 8.0), () => {
      line(pen, [Point {}, at(0.0, 22.0)], 3.0, "#6c4f3a")
      paint_tag(pen, tile_name(tile).first_bytes(1), "#e3c896", "#55402f", rim: "#8b6a45")
    })
  }
}

pub fn paint_names(pen: Pen, tiles: [Tile], name: Setting) {
  for tile in tiles {
    placed(pen, center_of(tile) + name.offset(), size: name.size, () => {
      paint_tag(pen, tile_name(tile), "#ffe45c", ink, rim: "#55402f")
    })
  }
}

pub fn paint_shade_tag(pen: Pen, text: Str, shade: Shade) {
  if shade is :blue | :pink {
    paint_tag(pen, text, petal_color(shade, lighter: -12.0), "#ffffff")
  } else {
    paint_tag(pen, text, petal_color(shade), ink)
  }
}

pub fn paint_tag(pen: Pen, text: Str, paper: Str, text_color: Str, rim: Str = "#ffffff") {
  pen.font = "bold 13px system-ui, sans-serif"
  width = max(pen.measure_text(text).width + 12.0, 20.0)
  for (inset, color) in [(0.0, rim), (1.5, paper)] {
    half = at(width / 2.0 + 1.5 - inset, tag_height / 2.0 - inset)
    block(pen, half * -1.0, 2.0 * half.x, 2.0 * half.y, color, rounding: half.y)
  }

  pen.fill_style = text_color
  pen.text_align = :center
  pen.fill_text(text, 0, 4.5)
}

fn paint_tick(pen: Pen, center: Point) {
  dot(pen, center, 9.0, "#ffffff")
  dot(pen, center, 7.5, "#22884a")
  line(
    pen,
    [center + at(-3.5, 0.0), center + at(-1.0, 3.0), center + at(3.5, -2.5)],
    2.0,
    "#ffffff",
  )
}
