// What's moving. The game changes at once, and this only watches it, so no click ever has to wait
// for an animation.
import ../rules/game { Game }
import ../rules/garden { Garden }
import ../rules/hill { Tile }
import ../rules/seepage { Share }

const shower_seconds = 1.7
const bounce_seconds = 0.35

// A shower's progress runs from 0 to 1.
pub data Shower { before: Garden, shares: List<Share>, progress: F64 = 0.0 }

// The new season comes through in the second half of the shower.
pub fn Shower.blend(self) -> F64 { (2.0 * @progress - 1.0).clamp(0.0, 1.0) }

pub type Motion {
  pub readonly seconds: F64 = 0.0,
  pub readonly shower: Shower? = none,
  last_placed: (Tile, F64)? = none,
}

pub fn Motion.new() -> Motion { Motion {} }

pub fn Motion.advance(edit self, seconds: F64) {
  @seconds += seconds
  if edit @shower is some(shower) { shower.progress += seconds / shower_seconds }
  if @shower is some(shower) and shower.progress >= 1.0 { @shower = none }
}

// `arrived` is the new garden as its season began, before any uses of tools.
pub fn Motion.notice(edit self, before: Game, arrived: Garden, after: Game) {
  // Each rain brings a shower, which carries the shares that were forecast for it.
  claim if after.request == before.request and arrived == before.garden.forecast().garden {
    @shower is some(shower)
      and shower.before == before.garden
      and shower.shares == before.garden.forecast().shares
  }

  // No shower shows a rain that didn't fall, or starts from a garden that wasn't shown.
  claim if @shower is some(shower) {
    shower.before == before.garden
      and shower.before.after_rain() == arrived
      and shower.shares == before.garden.forecast().shares
  }

  @shower = none
  if before.request != after.request { return }

  // A hidden tab has no frames, so it may have missed other changes as well as a rain.
  if arrived == before.garden.after_rain() {
    @shower = Shower { before: before.garden, shares: before.garden.seepage() }
  }

  for tile, plot in after.garden.plots {
    if plot.piece is not none and plot.piece != before.garden.plots[tile].piece {
      @last_placed = (tile, @seconds)
    }
  }
}

// A piece that has just been placed springs up, and overshoots a little.
pub fn Motion.size_of(self, tile: Tile) -> F64 {
  (placed, when) = @last_placed else return 1.0
  if placed != tile { return 1.0 }
  left = max(1.0 - (@seconds - when) / bounce_seconds, 0.0)
  1.0 + left * left * (1.4 - 2.0 * left)
}
