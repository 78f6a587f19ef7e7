// What a schedule makes of a garden, season by season. Only changes are ever saved, so a saved
// garden can't hold anything that the rules wouldn't allow.
import ./game { Game }
import ./garden { Garden }
import ./gardening { Refusal }
import ./request { Request }
import ./schedule { Schedule }
import ./season_laws { less_waits, rained_on, stage_at }
import ./terms { day_of, is_as_asked }
import ./use { Use }

// One season: its garden as it arrived, and its game after its uses. Each use has the reason that
// it waits, or none if it worked.
pub data Stage { arrived: Garden, game: Game, waits: List<Refusal?> }

pub fn Stage.season(self) -> Int { @game.garden.rains }

fn worked(take game: Game, uses: [Use]) -> Stage {
  claim less_waits(old game, uses, result.waits) == result.game
  claim result.arrived == (old game).garden and result.season() == (old game).garden.rains
  claim result.game.request == (old game).request and result.game.verdict == (old game).verdict
  claim result.game.visits_granted == (old game).visits_granted
  claim result.waits.size == uses.size

  arrived = copy game.garden
  var waits = List<Refusal?>()
  for done, use in uses {
    invariant waits.size == done and less_waits(old game, uses[..done], waits) == game

    _ = game.carry_out(use) catch refusal {
      waits.push(refusal)
      continue
    }

    waits.push(none)
  }

  Stage { arrived, game, waits }
}

pub fn first_stage(request: Request, schedule: Schedule) -> Stage {
  claim less_waits(Game(request), schedule.uses(0), result.waits) == result.game
  claim result.arrived == request.garden and result.season() == 0
  claim result.game.request == request

  worked(Game(request), schedule.uses(0))
}

// No season follows a verdict.
pub fn Stage.next(self, schedule: Schedule) -> Stage? {
  claim (result is none) == (@game.verdict is not none)

  // It arrives as it was forecast.
  claim if result is some(next) {
    next.arrived == @game.garden.after_rain()
      and next.season() == @season() + 1
      and next.game.request == @game.request
  }

  // That's the garden that a visitor judges.
  claim if result is some(next) {
    is_granted = @game.request.visits.get(@game.visits_granted) is some(due)
      and next.season() == day_of(due)
      and is_as_asked(next.arrived, due)
    next.game.visits_granted == @game.visits_granted + Int(is_granted)
  }

  // Its own uses come after that.
  claim if result is some(next) {
    less_waits(rained_on(@game), schedule.uses(next.season()), next.waits) == next.game
  }

  var game = copy @game
  game.rain() catch Refusal(_) { return none }
  uses = schedule.uses(game.garden.rains)
  worked(game, uses)
}

// `last_open` is the last season that can be shown, and `has_waits` is for each that's kept.
pub data Timeline { shown: Stage, last_open: Int, has_waits: List<Bool> }

// Shows the season that's wanted, or else the last that can be shown.
pub fn Timeline.new(request: Request, schedule: Schedule, wanted: Size) -> Timeline {
  spec first = first_stage(request, schedule)
  claim stage_at(min(wanted, result.last_open), first, schedule) == result.shown
  claim result.shown.game.request == request

  // Only a verdict keeps a season from being shown.
  claim 0 <= result.last_open <= schedule.last_season()
  claim stage_at(result.last_open, first, schedule) is some(last)
    and (result.last_open == schedule.last_season() or last.game.verdict is not none)

  var stage = first_stage(request, schedule), shown: Stage? = none, has_waits = List<Bool>()
  loop {
    invariant 0 <= stage.season() <= schedule.last_season()
    invariant stage_at(stage.season(), first, schedule) == stage
    invariant shown
      == if wanted < stage.season() { stage_at(wanted, first, schedule) } else { none }
    invariant wanted >= stage.season() or shown is not none

    has_waits.push(stage.waits.any(wait => wait is not none))
    if stage.season() == wanted { shown = stage }
    if stage.season() == schedule.last_season() { break }
    stage = stage.next(schedule) else break
  }

  // No use works after a verdict.
  last_open = stage.season()
  for uses in schedule.seasons[last_open + 1..] { has_waits.push(not uses.is_empty()) }
  Timeline { shown: shown else stage, last_open, has_waits }
}
