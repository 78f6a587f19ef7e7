// How the awaited visit is coming along: its labels' ticks, its count and any complaint.
import ./game { Game }
import ./request { Wish }
import ./shade { shade_for }
import ./terms { day_of }

// Whether the buds that the visitor will see have already set.
pub fn are_buds_final(game: Game) -> Bool {
  claim if game.verdict is not none { result }
  claim if game.verdict is none {
    result
      == (game.request.visits.get(game.visits_granted) is some(next)
        and game.garden.rains + 1 == day_of(next))
  }

  game.visit() is some(visit) and game.garden.rains >= visit.rains() - 1
}

// Whether the next rain sets the buds that the visitor will see.
pub fn is_last_winter(game: Game) -> Bool {
  claim result
    == (game.request.visits.get(game.visits_granted) is some(next)
      and game.garden.rains + 2 == day_of(next))

  game.visit() is some(visit) and game.garden.rains == visit.rains() - 2
}

// Whether a wish has the right buds, or in the last winter is about to. Before that, it only needs
// a bush in the right soil.
pub fn is_on_course(game: Game, wish: Wish) -> Bool {
  spec found = game.garden.plots[wish.tile]
  spec rained_on = game.garden.after_rain().plots[wish.tile]
  claim if are_buds_final(game) {
    result == (found.flower == wish.shade)
  } else if is_last_winter(game) {
    result == (found.piece == :bush and shade_for(rained_on.soil_reading()) == wish.shade)
  } else {
    result == (found.piece == :bush and shade_for(found.soil_reading()) == wish.shade)
  }

  plot = game.garden.plots[wish.tile]
  if are_buds_final(game) { return plot.flower == wish.shade }
  if is_last_winter(game) {
    return game.garden.after_rain().plots[wish.tile].flower == wish.shade
  }

  plot.piece == :bush and shade_for(plot.reading()) == wish.shade
}

// The wishes that aren't on course, which the count leaves out and a visitor complains of.
pub fn misses(game: Game) -> List<Wish> {
  // On the day, only the flowers count, whatever has become of the soil.
  claim if game.verdict is not none and game.visit() is some(judged) {
    result == judged.wishes.filter(wish => game.garden.plots[wish.tile].flower != wish.shade)
  }

  // Until then, the count agrees with the ticks.
  claim if game.visit() is some(awaited) {
    result == awaited.wishes.filter(wish => not is_on_course(game, wish))
  }

  // Nobody is disappointed without a reason to give.
  claim if game.verdict is some(verdict) { result.is_empty() == (verdict == :pleased) }

  visit = game.visit() else return []
  visit.wishes.filter(wish => not is_on_course(game, wish))
}

// The one miss that a disappointed visitor names.
pub fn complaint(game: Game) -> Wish? {
  claim (result is not none) == (game.verdict == :disappointed)

  if game.verdict is none { none } else { misses(game).first() }
}
