// Play as a plain list of clicks and rains, which is how answers and older saves have it.
import json { Json }
import ./game { Game }
import ./hill { Tile }
import ./tool { Tool }
import ./use { use_for }

pub type Step = click(Tool, Tile) | rain
pub Step is Json { click as "use" }

pub fn play(edit game: Game, step: Step) {
  // A verdict is final, and a step that's refused changes nothing.
  claim if old game.verdict is not none { fails }
  claim if fails { identical(game, old game) }

  match step {
    :click(tool, tile) => game.carry_out(use_for(tool, tile, game.garden))
    :rain => game.rain()
  }
}
