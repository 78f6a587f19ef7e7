// The seepage that the next rain will carry, in the color of the flowers that it makes.
import browser
import math { pi }
import ../rules/garden { Forecast }
import ../rules/hill { Tile }
import ../rules/seepage { Share }
import ../rules/shade { shade_for }
import ../words
import ./labels { ink, paint_shade_tag, paint_tag }
import ./layout { Point, at, center_of }
import ./lettering { Lettering, reading_beside_name, swallowed_drop }
import ./pen { Pen, dot, line, placed }

// The point that's some of the way along a share's course, from 0 to 1.
fn along(share: Share, part: F64) -> Point {
  start = center_of(share.from)
  end = match share.to {
    :tile(tile) => center_of(tile)
    :brook => start + at(0.0, 110.0)
    :drain => start
  }

  start + (end - start) * part
}

fn color_of(drops: Int) -> Literal {
  if drops < 0 { "#6aa5ff" } else { "#ff8fc0" }
}

fn width_of(share: Share) -> F64 { min(F64(share.drops.abs()).sqrt() * 1.4, 10.0) }

pub fn paint_trickles(pen: Pen, shares: [Share], seconds: F64) {
  for share in shares {
    if share.to == :drain { continue }
    line(pen, [along(share, 0.3), along(share, 0.72)], width_of(share), "{color_of(share.drops)}d0")
    bead = along(share, 0.3 + 0.42 * (0.55 * seconds + 0.37 * F64(share.from)).floor_mod(1.0))
    dot(pen, bead, 0.8 + width_of(share) * 0.25, "#ffffffc0")
  }
}

// In a shower, each share rolls down as one fat drop, and soaks in.
pub fn paint_flood(pen: Pen, shares: [Share], progress: F64) {
  part = min(progress / 0.8, 1.0)
  for share in shares {
    radius = (3.0 + 1.4 * width_of(share)) * max((pi * part).sin(), 0.0).sqrt()
    center = along(share, part * part * (3.0 - 2.0 * part))
    dot(pen, center, radius * 1.2, "#ffffff")
    dot(pen, center, radius, color_of(share.drops))
    dot(pen, center - at(0.3, 0.35) * radius, radius * 0.28, "#ffffffc0")
  }
}

data Figure { spot: Point, text: Text, drops: Int }

// How many drops cross each riser, or go down each drain.
fn share_figures(forecast: Forecast) -> List<Figure> {
  forecast.shares.map(share => {
    (drops, middle) = (share.drops, along(share, 0.5))
    if share.to == :drain {
      Figure { spot: middle + at(0.0, swallowed_drop), text: "{drops.abs()} gone", drops }
    } else {
      Figure { spot: middle, text: "{drops.abs()}", drops }
    }
  })
}

// What each tile will read. A zero is only worth showing on a bush.
fn reading_figures(forecast: Forecast) -> List<(Tile, Figure)> {
  var figures = List<(Tile, Figure)>()
  for tile, plot in forecast.garden.plots {
    drops = plot.reading()
    if drops == 0 and plot.piece != :bush { continue }
    figures.push((tile, Figure { spot: center_of(tile), text: words.signed(drops), drops }))
  }

  figures
}

pub fn paint_forecast(pen: Pen, forecast: Forecast, lettering: Lettering, named: [Tile]) {
  for Figure { spot, text, drops } in share_figures(forecast) {
    placed(pen, spot, size: lettering.share_size, () => {
      paint_tag(pen, text, ink, "#ffffff", rim: color_of(drops))
    })
  }

  for (tile, Figure { spot, text, drops }) in reading_figures(forecast) {
    setting = if named.has(tile) { reading_beside_name } else { lettering.reading }
    placed(pen, spot + setting.offset(), size: setting.size, () => {
      paint_shade_tag(pen, text, shade_for(drops))
    })
  }
}
