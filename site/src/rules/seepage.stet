// How what leaves one tile is shared out.
import ./hill { Tile, below, height_of }
import ./plot { Plot }

pub type Outlet = tile(Tile) | drain | brook
pub data Share { from: Tile, to: Outlet, drops: Int }

// The drops that these shares bring to a tile.
pub fn received(shares: [Share], tile: Tile) -> Int {
  shares.sum(share => if share.to == :tile(tile) { share.drops } else { 0 })
}

// Where one rain takes a tile's seepage. It's halved between the two tiles below, with an odd drop
// going left, unless a terrace turns it all to one side or a drain takes it away.
pub fn shares_from(from: Tile, plot: Plot) -> List<Share> {
  // The shares add up to what left.
  claim result.sum(share => share.drops) == plot.reading()

  // Nothing goes uphill, or even along the row.
  claim every share in result {
    share.from == from and if share.to is :tile(to) { height_of(to) < height_of(from) }
  }

  // Sharing never turns acid into lime, or lime into acid.
  claim every share in result {
    if plot.reading() < 0 { share.drops < 0 } else { share.drops > 0 }
  }

  // Nothing gets past a drain, or through a terrace's wall.
  claim if plot.piece == :drain {
    every share in result { share.to == :drain }
  }

  claim if plot.terrace is some(side) {
    every share in result {
      if share.to is :tile(to) { below(from, side) == to }
    }
  }

  // Seepage only leaves the hill down a drain, or off the bottom row.
  claim every share in result {
    (share.to == :drain) == (plot.piece == :drain)
      and (share.to == :brook) == (plot.piece != :drain and height_of(from) == 1)
  }

  // Open ground halves it, and an odd drop goes left.
  claim if plot.piece != :drain
      and plot.terrace is none
      and (below(from, :left), below(from, :right)) is (some(on_left), some(on_right)) {
    received(result, on_left) == received(result, on_right) + plot.reading() % 2
      and received(result, on_left) + received(result, on_right) == plot.reading()
  }

  drops = plot.reading()
  if drops == 0 { return [] }
  if plot.piece == :drain { return [Share { from, to: :drain, drops }] }
  (some(left), some(right)) =
    (below(from, :left), below(from, :right)) else return [Share { from, to: :brook, drops }]

  rightward = match plot.terrace {
    some(:left) => 0
    some(:right) => drops
    none => drops / 2
  }

  [
    Share { from, to: :tile(left), drops: drops - rightward },
    Share { from, to: :tile(right), drops: rightward },
  ].filter(share => share.drops != 0)
}
