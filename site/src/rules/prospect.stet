// Looking ahead: what will bloom, given the uses that are kept and nothing more.
import ./calendar { rains_a_year }
import ./garden { Garden }
import ./request { Visit, Wish }
import ./schedule { Schedule }
import ./timeline { Stage }

// `garden` is as the awaited visit will find it, or with nobody to come, as next summer will.
// `counts` has how many flowers each visit will find as asked. That's none for a visit that's over,
// or that comes after one that would fail.
pub data Prospect { garden: Garden, counts: List<Size?> }

pub fn Prospect.grants(self, wish: Wish) -> Bool { @garden.plots[wish.tile].flower == wish.shade }

// There's nothing to look ahead to on a verdict's day.
pub fn look_ahead(stage: Stage, schedule: Schedule) -> Prospect? {
  day = stage.game.visit()?.rains() else (stage.season() / rains_a_year + 1) * rains_a_year
  garden = try garden_on(day, stage, schedule)
  var counts = List<Size?>()
  for visit in stage.game.request.visits { counts.push(count_for(visit, stage, schedule)) }
  Prospect { garden, counts }
}

fn count_for(visit: Visit, stage: Stage, schedule: Schedule) -> Size? {
  garden = try garden_on(visit.rains(), stage, schedule)
  visit.wishes.count(wish => garden.plots[wish.tile].flower == wish.shade)
}

// The garden as a later season arrives, before its own uses, unless a verdict comes first.
fn garden_on(day: Int, take stage: Stage, schedule: Schedule) -> Garden? {
  if day <= stage.season() { return none }
  while stage.season() < day - 1 { stage = try stage.next(schedule) }
  if stage.game.verdict is none { stage.game.garden.after_rain() } else { none }
}
