// The terms in which the game's claims are written. Nothing here runs, and it's kept apart from the
// code that it judges so that one slip can't change both.
import ./calendar { rains_a_year }
import ./game { Game }
import ./garden { Garden }
import ./hill { Tile }
import ./plot { Plot }
import ./request { Request, Visit }
import ./tool { Tool }
import ./use { Job, Movable, Use }

pub spec fn day_of(visit: Visit) -> Int { visit.years * rains_a_year }

pub spec fn is_as_asked(garden: Garden, visit: Visit) -> Bool {
  every wish in visit.wishes { garden.plots[wish.tile].flower == wish.shade }
}

// How many of a thing the shed held when the work began.
pub spec fn stock(request: Request, tool: Tool) -> Int {
  (_, count) = request.shed.first_where(((stocked, _)) => stocked == tool) else return 0
  count
}

// How many it holds now, which would be negative if it had been overdrawn.
pub spec fn spare(request: Request, garden: Garden, tool: Tool) -> Int {
  stock(request, tool) + on_hill(request.garden, tool) - on_hill(garden, tool)
}

pub spec fn on_hill(garden: Garden, tool: Tool) -> Int {
  garden.plots.count(plot => tool.is_on(plot))
}

pub spec fn has_room(plot: Plot, tool: Tool) -> Bool {
  match tool {
    :bush | :peat | :chalk | :drain => plot.piece is none
    :terrace => plot.terrace is none and plot.piece != :boulder
    else => false
  }
}

// Whether a tile has this kind of piece, and the gardener may take it up today.
pub spec fn can_lift(game: Game, tile: Tile, tool: Movable) -> Bool {
  game.verdict is none
    and tool.is_on(game.garden.plots[tile])
    and (game.request.visits.is_empty() or game.request.garden.plots[tile].piece is none)
}

pub spec fn is_named(use: Use, tile: Tile) -> Bool {
  tile == use.tile or (use.job is :move(_, to) and tile == to)
}

// Whether a use works on what stands on a tile, and not on its terrace or its soil.
pub spec fn digs_at(use: Use, tile: Tile) -> Bool {
  tile == use.tile and use.job is :place(_) | :take_back(_) | :move(_, _) | :clear
}

// Whether a job did to its own tile's plot what it says, and no more. `fixed` is what has to stay
// there.
pub spec fn is_as_meant(job: Job, before: Plot, after: Plot, fixed: Plot) -> Bool {
  match job {
    :place(tool) => after == Plot { ..before, piece: tool.piece(), flower: none }
    :take_back(tool) | :move(tool, _) => before.piece == tool.piece()
      and after == Plot { ..before, piece: none, flower: none }
    :terrace(side) => after == Plot { ..before, terrace: side }
    :level => after == Plot { ..before, terrace: none }
    :clear => after
      == Plot { ..before, piece: fixed.piece, terrace: fixed.terrace, flower: after.flower }
    :dig_in(soil) => after == Plot { ..before, soil, held: 0 }
  }
}

// Whether a tile still has what it began with. A boulder can't even be terraced.
pub spec fn is_kept(first: Plot, now: Plot) -> Bool {
  (first.piece is none or now.piece == first.piece)
    and (first.terrace is none or now.terrace == first.terrace)
    and (first.piece != :boulder or now.terrace == first.terrace)
    and now.soil == first.soil
}
