// What the gardener holds and points at: a tool, the tester, or a piece that's being carried.
import ./rules/hill { Tile }
import ./rules/plot { Plot }
import ./rules/preview { preview }
import ./rules/tool { Tool }
import ./rules/use { Movable, Use, use_for }
import ./state

pub type Hand = tool(Tool) | tester

pub live choices = state.game.request.tools().map(tool => Hand.tool(tool)) + [Hand.tester]

// Another tab can open a garden whose shed doesn't have what was picked up.
var picked: Hand? = none
pub live held = @choices.first_where(it => it == @picked) else @choices[0]

// The tile that the pointer is on, and the one that the jar of cabbage juice stands on.
pub var cursor: Tile? = none
pub var tested: Tile? = none

// A piece that's being carried stays in the garden until it's set down, at the cursor.
pub data Lifted { tool: Movable, from: Tile }

pub var lifted: Lifted? = none

// The use that setting the piece down would make, or with none lifted, that a click would.
live intended: Use? = match (@lifted, @held, @cursor) {
  (some(piece), _, some(to)) if to != piece.from => Use {
    job: :move(piece.tool, to),
    tile: piece.from,
  }
  (none, :tool(tool), some(tile)) => use_for(tool, tile, state.game.garden)
  else => none
}

pub live ghosts: List<(Tile, Plot)> = if @intended is some(use) {
  preview(state.game, use)
} else {
  []
}

pub fn pick_up(choice: Hand) { @picked = choice }
pub fn point_at(tile: Tile?) { @cursor = tile }
pub fn test_soil(tile: Tile) { @tested = tile }

pub fn put_tools_away() {
  @picked = none
  @tested = none
}

pub fn click(tile: Tile) {
  match @held {
    :tool(tool) => state.add_use(use_for(tool, tile, state.game.garden))
    :tester => test_soil(tile)
  }
}

pub fn lift(from: Tile) {
  tool = state.game.piece_to_move(from) catch refusal { return state.refuse(refusal) }
  @lifted = Lifted { tool, from }
}

pub fn put_back() { @lifted = none }

// This does nothing if the piece has been put back, or couldn't be lifted.
pub fn set_down() {
  if @lifted is none { return }
  intended_move = @intended
  put_back()
  if intended_move is some(move) { state.add_use(move) }
}

// A piece mustn't be carried into another season or garden, or outlast a change to this one.
task put_back_on_change {
  restart on state.game

  put_back()
}
