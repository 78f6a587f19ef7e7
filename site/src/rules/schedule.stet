// The uses of tools in each season, and the changes that the gardener makes to them.
import json { Json }
import ./game { Game }
import ./request { Request }
import ./season_laws { changed_uses, rains_in, uses_after }
import ./step { Step }
import ./use { Use, use_for }

// A season is known by how many rains came before it. A `rain` here is one into a new season.
pub type Change = add(season: Size, use: Use) | strike(season: Size, index: Size) | rain
pub Change is Json

pub type Schedule { pub readonly seasons: List<List<Use>> }
  claim @seasons.size >= 1

pub fn Schedule.new(changes: [Change]) -> Schedule {
  claim result.last_season() == rains_in(changes)
  claim every season: Int { result.uses(season) == uses_after(changes, season) }

  var schedule = Schedule { seasons: [[]] }
  for change in changes { schedule.apply(change) }

  schedule
}

pub fn Schedule.last_season(self) -> Size { @seasons.size - 1 }

// A season that hasn't been reached has none.
pub fn Schedule.uses(self, season: Int) -> List<Use> { @seasons.get(season) else [] }

// A change to a season or a use that isn't there, as a forged save might have, is passed over.
fn Schedule.apply(edit self, change: Change) {
  claim @last_season() == old @last_season() + if change == :rain { 1 } else { 0 }
  claim every season: Int {
    @uses(season) == changed_uses(old @uses(season), season, old @last_season(), change)
  }

  match change {
    :add(season, use) => if edit @seasons.get(season) is some(uses) { uses.push(use) }
    :strike(season, index) => if edit @seasons.get(season) is some(uses) and index < uses.size {
      _ = uses.remove(index)
    }
    :rain => @seasons.push([])
  }
}

// Older saves have the clicks themselves, each of which was made in what was then the last season.
pub fn changes_from(request: Request, steps: [Step]) -> List<Change> {
  // Undo takes them back one by one.
  claim result.size == steps.size
  claim every index, step in steps { (result[index] == :rain) == (step == :rain) }

  // What a click means depends only on what has been placed, which no rain changes.
  var dry = Game(request), season: Size = 0, changes = List<Change>()
  for step in steps {
    if step is :click(tool, tile) {
      use = use_for(tool, tile, dry.garden)
      changes.push(:add(season, use))
      _ = dry.carry_out(use) catch _ { continue }
    } else {
      changes.push(:rain)
      season += 1
    }
  }

  changes
}
