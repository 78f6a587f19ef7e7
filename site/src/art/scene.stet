// Puts the whole picture together, from the back to the front.
import browser
import ../rules/game { Game }
import ../rules/garden { Forecast }
import ../rules/hill { Tile }
import ../rules/plot { Plot }
import ../rules/prospect { Prospect }
import ./air { paint_breeze, paint_clouds_and_ripples, paint_rain }
import ./bubbles { paint_bubbles }
import ./jar { juice_for, paint_jar }
import ./labels { paint_names, paint_wishes }
import ./layout { at, center_of, outline }
import ./lettering { lettering_for }
import ./motion { Motion, Shower }
import ./pen { Pen, faded, line, placed }
import ./people { Look, paint_boat, paint_confetti }
import ./plots { paint_ghost, paint_land, paint_pieces, paint_terraces }
import ./stamps { Stamps }
import ./water { paint_flood, paint_forecast, paint_trickles }

pub data Scene {
  game: Game,
  visitor: Look?,
  forecast: Forecast?,
  shows_forecast: Bool,
  prospect: Prospect?,
  cursor: Tile?,
  tested: Tile?,
  lifted: Tile?,
  ghosts: List<(Tile, Plot)>,
  named: List<Tile>,
}

pub fn paint_scene(pen: Pen, edit stamps: Stamps, scene: Scene, motion: Motion) {
  if motion.shower is some(shower) {
    paint_shower(pen, edit stamps, scene, motion, shower)
  } else {
    paint_fine_day(pen, edit stamps, scene, motion)
  }

  paint_notes(pen, edit stamps, scene)
  if scene.game.is_visiting_day() and scene.visitor is some(look) {
    paint_visit(pen, scene.game, look, motion)
  }
}

fn paint_fine_day(pen: Pen, edit stamps: Stamps, scene: Scene, motion: Motion) {
  garden = scene.game.garden
  paint_land(pen, edit stamps, garden)
  paint_underfoot(pen, edit stamps, scene, motion)
  paint_pieces(pen, edit stamps, garden, motion, lifted: scene.lifted)
  paint_breeze(pen, garden.season(), motion.seconds)
}

// The old season fades into the new one, while the rain carries the shares down.
fn paint_shower(pen: Pen, edit stamps: Stamps, scene: Scene, motion: Motion, shower: Shower) {
  garden = scene.game.garden
  blend = shower.blend()
  paint_land(pen, edit stamps, shower.before)
  faded(pen, blend, () => paint_land(pen, edit stamps, garden))
  paint_underfoot(pen, edit stamps, scene, motion)
  faded(pen, 2.0 - 2.0 * blend, () => paint_pieces(pen, edit stamps, shower.before, motion))
  faded(
    pen,
    2.0 * blend,
    () => paint_pieces(pen, edit stamps, garden, motion, lifted: scene.lifted),
  )
  faded(pen, blend, () => paint_breeze(pen, garden.season(), motion.seconds))
  paint_rain(pen, shower.progress, motion.seconds)
  paint_flood(pen, shower.shares, shower.progress)
}

fn paint_underfoot(pen: Pen, edit stamps: Stamps, scene: Scene, motion: Motion) {
  paint_clouds_and_ripples(pen, motion.seconds)
  if scene.cursor is some(tile) {
    placed(pen, center_of(tile), () => line(pen, outline, 4.0, "#ffe45c", is_closed: true))
  }

  paint_terraces(pen, edit stamps, scene.game.garden)
  if scene.forecast is some(forecast) {
    faded(
      pen,
      motion.shower?.blend() else 1.0,
      () => paint_trickles(pen, forecast.shares, motion.seconds),
    )
  }
}

fn paint_notes(pen: Pen, edit stamps: Stamps, scene: Scene) {
  garden = scene.game.garden
  for (tile, plot) in scene.ghosts { paint_ghost(pen, edit stamps, tile, plot, garden.season()) }
  if scene.tested is some(tile) {
    juice = juice_for(garden.plots[tile].reading())
    placed(pen, center_of(tile) + at(-32.0, 2.0), size: 0.52, () => paint_jar(pen, juice))
  }

  shown = if scene.shows_forecast { scene.forecast } else { none }
  lettering = lettering_for(pen.canvas.client_width, shown is not none)
  if shown is some(forecast) { paint_forecast(pen, forecast, lettering, scene.named) }
  if scene.prospect is some(prospect) { paint_bubbles(pen, edit stamps, prospect.garden) }
  paint_wishes(pen, scene.game, scene.prospect, lettering.label)
  paint_names(pen, scene.named, lettering.name)
}

// The boat glides in while the last shower passes.
fn paint_visit(pen: Pen, game: Game, look: Look, motion: Motion) {
  to_go = 1.0 - (motion.shower?.progress else 1.0)
  mooring = at(200.0 - 300.0 * to_go * to_go, 697.0)
  placed(
    pen,
    mooring,
    turn: 0.03 * (1.5 * motion.seconds).sin(),
    () => paint_boat(pen, look, game.verdict),
  )
  if game.verdict == :pleased {
    faded(pen, motion.shower?.blend() else 1.0, () => paint_confetti(pen, motion.seconds))
  }
}
