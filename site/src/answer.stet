// The visitor's answer, for a gardener who asks: its words, its ghosts and the tiles that it names.
import ./rules/game { Game }
import ./rules/garden { Garden }
import ./rules/hill { Tile, tile_count, tile_name }
import ./rules/plot { Plot }
import ./rules/request { Request }
import ./state
import ./words { date, piece_name }
import ./rules/step { Step, play }

// The garden whose answer was asked for. Another tab can open one whose answer wasn't.
var asked_for: Text? = none
pub live is_shown = @asked_for == state.title

live by_season: List<Garden> = if state.visitor is some(visitor) {
  layouts(visitor.request, visitor.answer)
} else {
  []
}

pub live lines = instructions(state.game.request.garden, @by_season)

// What the answer would add this season.
pub live ghosts: List<(Tile, Plot)> = {
  garden = state.game.garden
  if @is_shown and state.game.verdict is none and @by_season.get(garden.rains) is some(layout) {
    layout.additions_to(garden)
  } else {
    []
  }
}

pub live named: List<Tile> = if @is_shown and state.game.verdict != :pleased {
  named_tiles(state.game.request.garden, @by_season)
} else {
  []
}

pub fn toggle() {
  @asked_for = if @is_shown { none } else { some(state.title) }
}

pub fn hide() { @asked_for = none }

// The garden as an answer has it just before each rain, so the first is for the first summer.
pub fn layouts(request: Request, steps: [Step]) -> List<Garden> {
  var game = Game(request), gardens = List<Garden>()
  for step in steps {
    if step == :rain { gardens.push(game.garden) }
    play(edit game, step) catch _ { panic("an answer broke a rule") }
  }

  gardens
}

// A line for each season in which an answer changes something.
pub fn instructions(start: Garden, gardens: [Garden]) -> List<Text> {
  var written = List<Text>()
  for rains, layout in gardens {
    before = if rains == 0 { start } else { gardens[rains - 1] }
    var tiles_by_job = Map<Text, List<Text>>()
    for index, plot in layout.plots {
      for job in jobs(before.plots[index], plot) {
        tiles_by_job.get_or_insert(job, []).push(tile_name(index))
      }
    }

    // Clearing comes first, since it frees the pieces that are needed elsewhere.
    phrases = tiles_by_job
      .map((job, names) => "{job} {names.join(", ")}")
      .sorted_by(phrase => not phrase.starts_with("clear"))
    if not phrases.is_empty() { written.push("{date(rains)}: {phrases.join("; ")}.") }
  }

  written
}

// The tiles that those lines name.
pub fn named_tiles(start: Garden, gardens: [Garden]) -> List<Tile> {
  var tiles = List<Tile>()
  for tile in 0..tile_count {
    if gardens.any(layout => not jobs(start.plots[tile], layout.plots[tile]).is_empty()) {
      tiles.push(tile)
    }
  }

  tiles
}

fn jobs(before: Plot, after: Plot) -> List<Text> {
  var found = List<Text>()
  is_cleared = (before.piece is not none and before.piece != after.piece)
    or (before.terrace is not none and after.terrace is none)
  if is_cleared { found.push("clear") }
  if after.piece is some(piece) and (is_cleared or before.piece is none) {
    found.push("{piece_name(piece)} at")
  }

  if after.terrace is some(side) and (is_cleared or before.terrace != side) {
    found.push("terrace to the {side.name} at")
  }

  found
}
