// Where things are in the picture, which is measured in its own units and scaled to the canvas.
import ../rules/hill { Side, Tile, place_of, row_of, row_width, tile_count }

pub const picture_width = 1000.0
pub const picture_height = 750.0

// A tile is a six-sided step, seen from the front and above. Its riser is the bank of earth
// between it and the row below.
pub const half_width = 50.0
pub const half_depth = 38.0
pub const riser = 26.0

const shoulder = half_depth / 2.0
const row_spacing = half_depth + shoulder + riser
const top_row_y = 182.0

pub data Point { x: F64 = 0.0, y: F64 = 0.0 }
pub Point is vector

pub fn at(x: F64, y: F64) -> Point { Point { x, y } }

pub fn center_of(tile: Tile) -> Point {
  row = row_of(tile)
  half_steps = 2 * place_of(tile) + 1 - row_width(row)
  at(picture_width / 2.0 + F64(half_steps) * half_width, top_row_y + F64(row) * row_spacing)
}

// The corners of a tile's top, around its center.
pub const outline: List<Point> = [
  at(0.0, -half_depth), at(half_width, -shoulder), at(half_width, shoulder),
  at(0.0, half_depth), at(-half_width, shoulder), at(-half_width, -shoulder),
]

pub fn direction(side: Side) -> F64 {
  if side == :left { -1.0 } else { 1.0 }
}

// How far below a tile's center its front edge is, at `x` to one side.
pub fn front_edge(x: F64) -> F64 { half_depth - x.abs() * (half_depth - shoulder) / half_width }

// The tile whose top or riser is at this point.
pub fn tile_under(point: Point) -> Tile? {
  for tile in 0..tile_count {
    offset = point - center_of(tile)
    edge = front_edge(offset.x)
    if offset.x.abs() <= half_width and -edge <= offset.y <= edge + riser { return tile }
  }

  none
}

expect tile_under(at(500.0, 40.0)) is none and tile_under(at(500.0, 720.0)) is none

test "a tile is found from its center to its corners" (tile: Tile) {
  for corner in outline { expect tile_under(center_of(tile) + corner * 0.95) == tile }
}
