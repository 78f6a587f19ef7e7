// Puts the whole picture together, from the back to the front.
import browser
import ../rules/garden { Garden }
import ./countryside { paint_countryside }
import ./ground { paint_ground }
import ./layout { at, center_of, outline }
import ../rules/hill { Tile }
import ../rules/calendar { Season }
import ../rules/plot { Plot }
import ./pieces { paint_piece, paint_terrace }
import ../rules/game { Forecast, Game }
import ./water { paint_forecast, paint_trickles }
import ./labels { paint_wishes }
import ./jar { juice_for, paint_jar }
import ./pen { Pen, line, placed }
import ./stamps { Stamps, one_tile, whole_picture }

// Neighbors look different, though only this many of each thing are ever painted.
const variations = 3

pub data Scene {
  game: Game,
  forecast: Forecast?,
  shows_forecast: Bool,
  cursor: Tile?,
  tested: Tile?,
}

pub fn paint_scene(pen: Pen, edit stamps: Stamps, scene: Scene) {
  paint_land(pen, edit stamps, scene.game.garden)
  if scene.cursor is some(tile) {
    placed(
      pen,
      center_of(tile),
      size: 0.94,
      () => line(pen, outline, 4.0, "#fff3a8", is_closed: true),
    )
  }

  if scene.forecast is some(forecast) { paint_trickles(pen, forecast.shares) }
  paint_plots(pen, edit stamps, scene.game.garden)
  if scene.tested is some(tile) {
    juice = juice_for(scene.game.garden.plots[tile].reading())
    placed(pen, center_of(tile) + at(-32.0, 2.0), size: 0.52, () => paint_jar(pen, juice))
  }

  if scene.shows_forecast and scene.forecast is some(forecast) {
    paint_forecast(pen, forecast, lettering(pen))
  }

  paint_wishes(pen, scene.game, lettering(pen))
}

// Writing is enlarged on a small screen, so that it can still be read.
fn lettering(pen: Pen) -> F64 {
  if pen.canvas.client_width < 600 { 1.6 } else { 1.05 }
}

fn paint_land(pen: Pen, edit stamps: Stamps, garden: Garden) {
  season = garden.season()
  stamps.press(pen, season.name, whole_picture, sheet => paint_countryside(sheet, season))
  for tile, plot in garden.plots {
    seed = tile % variations
    placed(pen, center_of(tile), () => {
      name = "{plot.soil.name} {season.name} {seed}"
      stamps.press(pen, name, one_tile, sheet => paint_ground(sheet, plot.soil, season, seed))
    })
  }
}

fn paint_plots(pen: Pen, edit stamps: Stamps, garden: Garden) {
  for tile, plot in garden.plots {
    placed(pen, center_of(tile), () => {
      press_terrace(pen, edit stamps, plot)
      press_piece(pen, edit stamps, plot, garden.season(), tile % variations)
    })
  }
}

fn press_terrace(pen: Pen, edit stamps: Stamps, plot: Plot) {
  side = plot.terrace else return
  stamps.press(pen, "terrace {side.name}", one_tile, sheet => paint_terrace(sheet, side))
}

fn press_piece(pen: Pen, edit stamps: Stamps, plot: Plot, season: Season, seed: Int) {
  piece = plot.piece else return
  name = "{piece.name} {plot.flower?.name else ""} {season.name} {seed}"
  stamps.press(pen, name, one_tile, sheet => paint_piece(sheet, plot, season, seed))
}
