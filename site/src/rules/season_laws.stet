// Laws of planning across the seasons, and the terms that they're written in. Nothing here runs.
import ./game { Game }
import ./gardening { Refusal }
import ./prospect { Prospect, look_ahead }
import ./request { Request, Visit }
import ./schedule { Change, Schedule }
import ./terms { day_of }
import ./timeline { Stage, first_stage }
import ./use { Use }

// One season's uses after a change. A use goes after the others, and none goes unless it's the one
// that's struck out.
pub spec fn changed_uses(uses: [Use], season: Int, last_season: Int, change: Change) -> [Use] {
  match change {
    :add(changed, use) if changed == season and season <= last_season => uses + [use]
    :strike(changed, index) if changed == season and index < uses.size =>
      uses[..index] + uses[index + 1..]
    else => uses
  }
}

pub spec fn rains_in(changes: [Change]) -> Int { changes.count(change => change == :rain) }

pub spec fn uses_after(changes: [Change], season: Int) -> [Use] {
  last = changes.last() else return []
  earlier = changes[..changes.size - 1]
  changed_uses(uses_after(earlier, season), season, rains_in(earlier), last)
}

pub fn rained_on(game: Game) -> Game {
  var after = copy game
  _ = after.rain() catch Refusal(_) {}
  after
}

pub fn carried_out(game: Game, use: Use) -> Game? {
  var after = copy game
  after.carry_out(use) catch Refusal(_) { return none }
  after
}

// The game that these uses make, less those that wait. It's none if a use waits that could have
// been carried out, or one doesn't that couldn't.
pub spec fn less_waits(game: Game, uses: [Use], waits: [Refusal?]) -> Game? {
  if uses.size != waits.size { return none }
  if uses.size == 0 { return game }
  last = uses.size - 1
  before = try less_waits(game, uses[..last], waits[..last])
  after = carried_out(before, uses[last])
  if waits[last] is none { after } else if after is none { before } else { none }
}

// A season as it's reached from an earlier one, unless a verdict comes first.
pub spec fn stage_at(season: Int, start: Stage, schedule: Schedule) -> Stage? {
  claim if result is some(stage) {
    stage.game.garden.rains == season and stage.game.request == start.game.request
  }

  decreases max(season - start.game.garden.rains, 0)

  if season < start.game.garden.rains { return none }
  if season == start.game.garden.rains { return start }
  (try stage_at(season - 1, start, schedule)).next(schedule)
}

pub spec fn is_right_count(count: Size?, visit: Visit, shown: Stage, schedule: Schedule) -> Bool {
  if day_of(visit) <= shown.season() { return count is none }
  visited = stage_at(day_of(visit), shown, schedule) else return true
  count == visit.wishes.count(wish => visited.arrived.plots[wish.tile].flower == wish.shade)
}

// A change never alters an earlier season, and a rain into a new season alters none.
pub proof fn earlier_seasons_stay(
  request: Request,
  changes: [Change],
  change: Change,
  before: Schedule,
  after: Schedule,
  season: Size,
) {
  require every any_season: Int { before.uses(any_season) == uses_after(changes, any_season) }
  require every any_season: Int {
    after.uses(any_season) == uses_after(changes + [change], any_season)
  }

  require match change {
    :add(changed, _) | :strike(changed, _) => season < changed
    :rain => true
  }

  claim stage_at(season, first_stage(request, before), before)
    == stage_at(season, first_stage(request, after), after)

  later_uses_dont_matter(season, first_stage(request, before), before, after)
}

// Look ahead comes true. Its garden is the very one that arrives on its day, when all the seasons
// are replayed from the start.
pub proof fn looking_ahead_comes_true(start: Stage, schedule: Schedule, shown: Stage) {
  require stage_at(shown.season(), start, schedule) == shown
  claim if look_ahead(shown, schedule) is some(prospect)
      and stage_at(prospect.garden.rains, start, schedule) is some(visited) {
    visited.arrived == prospect.garden
  }

  if look_ahead(shown, schedule) is some(prospect) {
    any_start_will_do(prospect.garden.rains, start, shown, schedule)
  }
}

proof fn later_uses_dont_matter(season: Int, start: Stage, one: Schedule, other: Schedule) {
  require every earlier: Int { earlier > season or one.uses(earlier) == other.uses(earlier) }
  claim stage_at(season, start, one) == stage_at(season, start, other)
  decreases max(season - start.game.garden.rains, 0)

  if season > start.season() { later_uses_dont_matter(season - 1, start, one, other) }
}

proof fn any_start_will_do(season: Int, start: Stage, shown: Stage, schedule: Schedule) {
  require stage_at(shown.season(), start, schedule) == shown and shown.season() <= season
  claim stage_at(season, start, schedule) == stage_at(season, shown, schedule)
  decreases season - shown.game.garden.rains

  if season > shown.season() { any_start_will_do(season - 1, start, shown, schedule) }
}
