// Looking ahead: what will bloom, given the uses that are kept and nothing more.
import ./calendar { rains_a_year }
import ./garden { Garden }
import ./request { Visit, Wish }
import ./schedule { Schedule }
import ./season_laws { is_right_count, stage_at }
import ./terms { day_of }
import ./timeline { Stage }

// `garden` is as the awaited visit will find it, or with nobody to come, as next summer will.
// `counts` has how many flowers each visit will find as asked. That's none for a visit that's over,
// or that comes after one that would fail.
pub data Prospect { garden: Garden, counts: List<Size?> }

pub fn Prospect.grants(self, wish: Wish) -> Bool { @garden.plots[wish.tile].flower == wish.shade }

// There's nothing to look ahead to on a verdict's day.
pub fn look_ahead(stage: Stage, schedule: Schedule) -> Prospect? {
  claim (result is none) == (stage.game.verdict is not none)
  claim if result is some(prospect) {
    day = prospect.garden.rains
    day > stage.season()
      and if stage.game.visit() is some(awaited) {
        day == day_of(awaited)
      } else {
        day % 4 == 0 and (stage.season() < 0 or day <= stage.season() + 4)
      }
      and if stage_at(day, stage, schedule) is some(visited) { visited.arrived == prospect.garden }
  }

  // Each visit that will take place is told what it will find.
  claim if result is some(prospect) {
    prospect.counts.size == stage.game.request.visits.size
      and every index, visit in stage.game.request.visits {
        is_right_count(prospect.counts[index], visit, stage, schedule)
      }
  }

  day = stage.game.visit()?.rains() else (stage.season() / rains_a_year + 1) * rains_a_year
  garden = try garden_on(day, stage, schedule)
  var counts = List<Size?>()
  for visit in stage.game.request.visits { counts.push(count_for(visit, stage, schedule)) }
  Prospect { garden, counts }
}

fn count_for(visit: Visit, stage: Stage, schedule: Schedule) -> Size? {
  claim is_right_count(result, visit, stage, schedule)

  garden = try garden_on(visit.rains(), stage, schedule)
  visit.wishes.count(wish => garden.plots[wish.tile].flower == wish.shade)
}

// The garden as a later season arrives, before its own uses, unless a verdict comes first.
fn garden_on(day: Int, take stage: Stage, schedule: Schedule) -> Garden? {
  claim if old stage.game.verdict is not none { result is none }
  claim if result is some(garden) { garden.rains == day and day > old stage.season() }
  claim if day > old stage.season() and stage_at(day, old stage, schedule) is some(visited) {
    result == visited.arrived
  }

  claim if result is none and day > old stage.season() and old stage.game.verdict is none {
    old stage.game.visit() is some(awaited) and day_of(awaited) < day
  }

  if day <= stage.season() { return none }
  while stage.season() < day - 1 {
    invariant stage.season() < day and stage_at(stage.season(), old stage, schedule) == stage
    invariant stage.game.request == old stage.game.request

    // No verdict comes before the awaited visit.
    invariant if old stage.game.verdict is none
        and not (old stage.game.request.visits.get(old stage.game.visits_granted) is some(awaited)
          and day_of(awaited) <= stage.season()) {
      stage.game.verdict is none and stage.game.visits_granted == old stage.game.visits_granted
    }

    invariant if old stage.game.verdict is not none { stage == old stage }

    stage = try stage.next(schedule)
  }

  if stage.game.verdict is none { stage.game.garden.after_rain() } else { none }
}
