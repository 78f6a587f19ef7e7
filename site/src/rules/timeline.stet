// What a schedule makes of a garden, season by season. Only changes are ever saved, so a saved
// garden can't hold anything that the rules wouldn't allow.
import ./game { Game, Refusal }
import ./garden { Garden }
import ./request { Request }
import ./schedule { Schedule }
import ./use { Use }

// One season: its garden as it arrived, and its game after its uses. Each use has the reason that
// it waits, or none if it worked.
pub data Stage { arrived: Garden, game: Game, waits: List<Refusal?> }

pub fn Stage.season(self) -> Int { @game.garden.rains }

fn worked(take game: Game, uses: [Use]) -> Stage {
  arrived = copy game.garden
  var waits = List<Refusal?>()
  for use in uses {
    _ = game.carry_out(use) catch refusal {
      waits.push(refusal)
      continue
    }

    waits.push(none)
  }

  Stage { arrived, game, waits }
}

pub fn first_stage(request: Request, schedule: Schedule) -> Stage {
  worked(Game(request), schedule.uses(0))
}

// No season follows a verdict.
pub fn Stage.next(self, schedule: Schedule) -> Stage? {
  var game = copy @game
  game.play(:rain) catch Refusal(_) { return none }
  uses = schedule.uses(game.garden.rains)
  worked(game, uses)
}

// `last_open` is the last season that can be shown, and `has_waits` is for each that's kept.
pub data Timeline { shown: Stage, last_open: Int, has_waits: List<Bool> }

// Shows the season that's wanted, or else the last that can be shown.
pub fn Timeline.new(request: Request, schedule: Schedule, wanted: Size) -> Timeline {
  var stage = first_stage(request, schedule), shown: Stage? = none, has_waits = List<Bool>()
  loop {
    has_waits.push(stage.waits.any(wait => wait is not none))
    if stage.season() == wanted { shown = stage }
    if stage.season() == schedule.last_season() { break }
    stage = stage.next(schedule) else break
  }

  // No use works after a verdict.
  last_open = stage.season()
  for uses in schedule.seasons[last_open + 1..] { has_waits.push(not uses.is_empty()) }
  Timeline { shown: shown else stage, last_open, has_waits }
}
