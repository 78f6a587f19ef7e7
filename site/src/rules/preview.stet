// The ghost of a use that the gardener is about to make.
import ./game { Game }
import ./gardening { Refusal }
import ./hill { Tile }
import ./plot { Plot }
import ./use { Use }

// What a use would add to the hill, if it's allowed. Turning a terrace adds nothing.
pub fn preview(game: Game, use: Use) -> List<(Tile, Plot)> {
  if use.job is :terrace(_) and game.garden.plots[use.tile].terrace is not none { return [] }
  next = game.garden_after(use) catch Refusal(_) { return [] }
  next.additions_to(game.garden)
}
