// Laws of the hillside as a whole. Nothing in this file runs.
import ./game { Game }
import ./garden { Garden, outflow, seepage_of_first }
import ./hill { Tile, height_of, tile_count }
import ./request { Wish }
import ./seepage { Share, received, shares_from }
import ./terms { day_of }
import ./ticks { are_buds_final, is_on_course }

// No drop appears or vanishes. After a rain, the soil holds what it held before, plus what the peat
// and the chalk gave, less what went down a drain or into the brook.
pub proof fn every_drop_is_accounted_for(garden: Garden) {
  claim garden.after_rain().plots.sum(plot => plot.held)
    == garden.plots.sum(plot => plot.held + plot.piece_strength()) - lost(garden.seepage())

  first_tiles_balance(garden, tile_count)

  // Whatever no tile received is what was lost.
  shares_arrive_or_are_lost(garden.seepage())
}

// Whatever is done beside a tile or below it, the rain leaves that tile the same.
pub proof fn only_higher_ground_matters(one: Garden, other: Garden, tile: Tile) {
  require one.rains == other.rains and one.plots[tile] == other.plots[tile]
  require agree_above(one, other, tile)
  claim one.after_rain().plots[tile] == other.after_rain().plots[tile]

  same_drops_arrive(one, other, tile, tile_count)
}

// Through a rain, sand keeps nothing of what it held, and clay keeps at least seven eighths.
pub proof fn sand_forgets_and_clay_remembers(garden: Garden, tile: Tile) {
  spec before = garden.plots[tile]
  spec kept = garden.after_rain().plots[tile].held - received(garden.seepage(), tile)
  claim if before.soil == :sand { kept == 0 }
  claim if before.soil == :clay and before.held >= 0 {
    7 * before.held <= 8 * kept <= 8 * before.held
  }

  claim if before.soil == :clay and before.held <= 0 {
    8 * before.held <= 8 * kept <= 7 * before.held
  }
}

// A gardener who adds up the forecast's shares finds nothing missing. Those from a tile come to its
// reading, wherever they go, and those that reach it are just what its soil will gain.
pub proof fn the_forecast_adds_up(game: Game, tile: Tile) {
  spec forecast = game.garden.forecast()
  spec plot = game.garden.plots[tile]
  claim leaving(forecast.shares, tile) == plot.reading()
  claim forecast.garden.plots[tile].held
    == plot.held - plot.soil_reading() + arriving(forecast.shares, tile)

  each_tile_sends_once(game.garden, tile, tile_count)
}

// The ticks of the last spring don't mislead. If nothing more is placed, the flowers that the
// visitor finds as they asked are just those that were ticked.
pub proof fn the_last_ticks_come_true(game: Game, wish: Wish) {
  require game.verdict is none and are_buds_final(game)
  claim is_on_course(game, wish)
    == (game.garden.forecast().garden.plots[wish.tile].flower == wish.shade)
}

// Nor do those of the last winter, which is the last chance to change them.
pub proof fn the_last_winters_ticks_come_true(game: Game, wish: Wish) {
  require game.verdict is none
  require game.visit() is some(awaited) and game.garden.rains + 2 == day_of(awaited)

  spec on_the_day = game.garden.after_rain().after_rain()
  claim is_on_course(game, wish) == (on_the_day.plots[wish.tile].flower == wish.shade)
}

spec fn leaving(shares: [Share], tile: Tile) -> Int {
  shares.sum(share => if share.from == tile { share.drops } else { 0 })
}

spec fn lost(shares: [Share]) -> Int {
  shares.sum(share => if share.to is :tile(_) { 0 } else { share.drops })
}

spec fn agree_above(one: Garden, other: Garden, tile: Tile) -> Bool {
  every higher in 0..tile_count {
    if height_of(higher) > height_of(tile) { one.plots[higher] == other.plots[higher] }
  }
}

// The first law is proved by taking in one more tile at a time.

spec fn received_by_first(shares: [Share], count: Int) -> Int {
  shares.sum(share => if share.to is :tile(to) and to < count { share.drops } else { 0 })
}

proof fn first_tiles_balance(garden: Garden, count: Int) {
  require 0 <= count <= tile_count
  claim garden.after_rain().plots[..count].sum(plot => plot.held)
    == garden.plots[..count].sum(plot => plot.held + plot.piece_strength())
      - garden.plots[..count].sum(outflow)
      + received_by_first(garden.seepage(), count)

  if count > 0 {
    first_tiles_balance(garden, count - 1)
    one_more_tile(garden.seepage(), count - 1)
  }
}

proof fn one_more_tile(shares: [Share], tile: Tile) {
  claim received_by_first(shares, tile + 1)
    == received_by_first(shares, tile) + received(shares, tile)

  if shares.size > 0 { one_more_tile(shares[..shares.size - 1], tile) }
}

proof fn shares_arrive_or_are_lost(shares: [Share]) {
  claim received_by_first(shares, tile_count) + lost(shares) == shares.sum(share => share.drops)

  if shares.size > 0 { shares_arrive_or_are_lost(shares[..shares.size - 1]) }
}

// The second law is proved by taking in one more sender at a time.
proof fn same_drops_arrive(one: Garden, other: Garden, tile: Tile, count: Int) {
  require 0 <= count <= tile_count and agree_above(one, other, tile)
  claim arriving(seepage_of_first(one, count), tile)
    == arriving(seepage_of_first(other, count), tile)

  if count == 0 { return }
  last = count - 1
  same_drops_arrive(one, other, tile, last)

  // The last sender either is higher, and so is the same in both gardens, or sends nothing here.
  one_more_sender(one, tile, last)
  one_more_sender(other, tile, last)  // That goes for each garden.
}

proof fn one_more_sender(garden: Garden, tile: Tile, sender: Tile) {
  spec sent = shares_from(sender, garden.plots[sender])
  claim arriving(seepage_of_first(garden, sender + 1), tile)
    == arriving(seepage_of_first(garden, sender), tile) + arriving(sent, tile)
  claim if height_of(sender) <= height_of(tile) { arriving(sent, tile) == 0 }
}

// This is `received` for proofs, where a sum can't overflow.
spec fn arriving(shares: [Share], tile: Tile) -> Int {
  shares.sum(share => if share.to == :tile(tile) { share.drops } else { 0 })
}

// The forecast's law is proved one sender at a time, too.
proof fn each_tile_sends_once(garden: Garden, tile: Tile, count: Int) {
  require 0 <= count <= tile_count

  spec sent = shares_from(tile, garden.plots[tile])
  claim leaving(seepage_of_first(garden, count), tile)
    == if tile < count { leaving(sent, tile) } else { 0 }

  if count > 0 { each_tile_sends_once(garden, tile, count - 1) }
}
