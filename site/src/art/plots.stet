// The tiles, and what stands on them, copied from their stamps.
import browser
import ../rules/calendar { Season }
import ../rules/garden { Garden }
import ../rules/hill { Tile }
import ../rules/plot { Plot }
import ./countryside { paint_countryside }
import ./ground { paint_ground }
import ./layout { Point, at, center_of, tile_under }
import ./motion { Motion }
import ./pen { Pen, faded, placed }
import ./pieces { covers, paint_piece, paint_terrace }
import ./stamps { Stamps, one_tile, whole_picture }

// Neighbors look different, though only this many of each thing are ever painted.
const variations = 3

// A piece that's being carried hangs this far above its tile.
const lift_height = 22.0

fn piece_center(tile: Tile, lifted: Tile?) -> Point {
  center_of(tile) - at(0.0, if tile == lifted { lift_height } else { 0.0 })
}

// The tile that a point belongs to. A piece is in front of the ground, and of the rows above it.
pub fn tile_seen_at(point: Point, garden: Garden, lifted: Tile?) -> Tile? {
  for tile, plot in reverse garden.plots {
    piece = plot.piece else continue
    if covers(piece, point - piece_center(tile, lifted)) { return tile }
  }

  tile_under(point)
}

pub fn paint_land(pen: Pen, edit stamps: Stamps, garden: Garden) {
  season = garden.season()
  stamps.press(pen, season.name, whole_picture, sheet => paint_countryside(sheet, season))
  for tile, plot in garden.plots {
    seed = tile % variations
    placed(pen, center_of(tile), () => {
      name = "{plot.soil.name} {season.name} {seed}"
      stamps.press(pen, name, one_tile, sheet => paint_ground(sheet, plot.soil, season, seed))
    })
  }
}

pub fn paint_terraces(pen: Pen, edit stamps: Stamps, garden: Garden) {
  for tile, plot in garden.plots { press_terrace(pen, edit stamps, tile, plot) }
}

pub fn paint_pieces(
  pen: Pen,
  edit stamps: Stamps,
  garden: Garden,
  motion: Motion,
  lifted: Tile? = none,
) {
  for tile, plot in garden.plots {
    center = piece_center(tile, lifted)
    sway = if plot.piece == :bush {
      0.03 * (1.4 * motion.seconds - center.x / 120.0).sin()
    } else {
      0.0
    }

    placed(pen, center, size: motion.size_of(tile), turn: sway, () => {
      press_piece(pen, edit stamps, plot, garden.season(), tile % variations)
    })
  }
}

// A faint picture of something that isn't there yet.
pub fn paint_ghost(pen: Pen, edit stamps: Stamps, tile: Tile, plot: Plot, season: Season) {
  faded(pen, 0.55, () => {
    press_terrace(pen, edit stamps, tile, plot)
    placed(
      pen,
      center_of(tile),
      () => press_piece(pen, edit stamps, plot, season, tile % variations),
    )
  })
}

fn press_terrace(pen: Pen, edit stamps: Stamps, tile: Tile, plot: Plot) {
  side = plot.terrace else return
  placed(pen, center_of(tile), () => {
    stamps.press(pen, "terrace {side.name}", one_tile, sheet => paint_terrace(sheet, side))
  })
}

fn press_piece(pen: Pen, edit stamps: Stamps, plot: Plot, season: Season, seed: Int) {
  piece = plot.piece else return
  name = "{piece.name} {plot.flower?.name else ""} {season.name} {seed}"
  stamps.press(pen, name, one_tile, sheet => paint_piece(sheet, plot, season, seed))
}
