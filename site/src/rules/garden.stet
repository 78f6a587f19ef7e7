// The whole hillside, and what one rain does to it.
import ./calendar { Season, season_after }
import ./hill { Tile, height_of, tile_count }
import ./plot { Plot }
import ./seepage { Share, received, shares_from }
import ./shade { shade_for }

pub data Garden { plots: List<Plot>, rains: Int = 0 } where plots.size == tile_count

pub fn Garden.season(self) -> Season { season_after(@rains) }

// Every share that the next rain will carry.
pub fn Garden.seepage(self) -> List<Share> {
  claim result == seepage_of_first(self, tile_count)
  claim result.sum(share => share.drops) == @plots.sum(outflow)
  claim every share in result {
    if share.to is :tile(to) { height_of(to) < height_of(share.from) }
  }

  var shares = List<Share>()
  for tile, plot in @plots { shares.append(shares_from(tile, plot)) }

  shares
}

// What leaves a tile in one rain, for proofs, where a sum can't overflow.
pub spec fn outflow(plot: Plot) -> Int { plot.soil_reading() + plot.piece_strength() }

pub spec fn seepage_of_first(garden: Garden, count: Int) -> [Share] {
  require 0 <= count <= tile_count
  claim result.size <= 2 * count

  if count == 0 { return [] }
  seepage_of_first(garden, count - 1) + shares_from(count - 1, garden.plots[count - 1])
}

// The garden one season on. All the tiles seep at once, so a drop goes down one row in a season.
pub fn Garden.after_rain(self) -> Garden {
  claim result.rains == @rains + 1

  // A soil loses what seeped out of it, and gains exactly the shares that were sent to it.
  claim every tile, plot in @plots {
    result.plots[tile].held == plot.held - plot.soil_reading() + received(@seepage(), tile)
  }

  // As spring comes, each bush takes its color from its own soil. Nothing else changes a color.
  claim every tile, plot in result.plots {
    if result.season() == :spring and plot.piece == :bush {
      plot.flower == shade_for(plot.soil_reading())
    } else {
      plot.flower == @plots[tile].flower
    }
  }

  // Rain moves nothing that was placed.
  claim every tile, plot in result.plots {
    plot == Plot { ..@plots[tile], held: plot.held, flower: plot.flower }
  }

  shares = @seepage()
  is_budding = season_after(@rains + 1) == :spring
  plots =
    List.filled_by(tile_count, tile => soaked(@plots[tile], received(shares, tile), is_budding))
  Garden { plots, rains: @rains + 1 }
}

fn soaked(take plot: Plot, drops: Int, is_budding: Bool) -> Plot {
  plot.held += drops - plot.soil_reading()
  if is_budding and plot.piece == :bush { plot.flower = shade_for(plot.soil_reading()) }
  plot
}

// What the next rain will carry, and the garden that it will leave.
pub data Forecast { shares: List<Share>, garden: Garden }

pub fn Garden.forecast(self) -> Forecast {
  claim result.shares == @seepage() and result.garden == @after_rain()

  Forecast { shares: @seepage(), garden: @after_rain() }
}

// The pieces and terraces that this garden has and another hasn't, each on an otherwise bare plot.
pub fn Garden.additions_to(self, other: Garden) -> List<(Tile, Plot)> {
  var additions = List<(Tile, Plot)>()
  for tile, plot in @plots {
    var added = Plot {}
    if plot.piece != other.plots[tile].piece { added.piece = plot.piece }
    if plot.terrace != other.plots[tile].terrace { added.terrace = plot.terrace }
    if not added.is_bare() { additions.push((tile, added)) }
  }

  additions
}
