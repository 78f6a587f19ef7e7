// One attempt at a request: its garden, which only uses and rains change, and the visitor's
// verdict.
import ./garden { Garden }
import ./gardening { Refusal, after_use, left_in_shed }
import ./hill { Tile }
import ./plot { Piece }
import ./request { Request, Visit }
import ./terms {
  can_lift, day_of, digs_at, has_room, is_as_asked, is_as_meant, is_kept, is_named, on_hill, spare,
  stock,
}
import ./tool { Tool }
import ./use { Movable, Use, tool_for }

pub type Verdict = pleased | disappointed

pub type Game {
  pub readonly request: Request,
  pub readonly garden: Garden,
  pub readonly visits_granted: Size = 0,
  pub readonly verdict: Verdict? = none,
}
  // A visitor is pleased just when every one of their visits has been granted.
  claim @visits_granted <= @request.visits.size
  claim (@verdict == :pleased) == (0 < @visits_granted and @visits_granted == @request.visits.size)

  // No visit's day passes without a judgment, and nobody is disappointed on any other day.
  claim if @request.visits.get(@visits_granted) is some(next) {
    if @verdict is none {
      @garden.rains < day_of(next)
    } else {
      @garden.rains == day_of(next) and not is_as_asked(@garden, next)
    }
  } else {
    @verdict != :disappointed
  }

  // A pleased visitor is standing in the garden that they last asked for.
  claim if @verdict == :pleased {
    @request.visits.last() is some(final)
      and @garden.rains == day_of(final)
      and is_as_asked(@garden, final)
  }

  // Only a bush has flowers.
  claim every plot in @garden.plots { plot.flower is none or plot.piece == :bush }

  // A visitor's hill never has more of a thing than it began with, plus what their shed held.
  claim if not @request.visits.is_empty() {
    every tool: Tool { spare(@request, @garden, tool) >= 0 }
  }

  // What was on a visitor's hill stays there.
  claim if not @request.visits.is_empty() {
    every tile, first in @request.garden.plots { is_kept(first, @garden.plots[tile]) }
  }

pub fn Game.new(request: Request) -> Game {
  claim result.request == request and result.garden == request.garden
  claim result.visits_granted == 0 and result.verdict is none

  Game { request, garden: request.garden }
}

// Does what a use meant, whatever has become of its tile since it was made.
pub fn Game.carry_out(edit self, use: Use) {
  spec before = old @garden.plots[use.tile]
  claim if succeeds {
    is_as_meant(use.job, before, @garden.plots[use.tile], @request.fixed(use.tile))
      and @garden.plots[use.tile] != before
  }

  // What the shed can spare goes on any tile that has room for it.
  claim if old @verdict is none and use.job is :place(_) | :terrace(_) {
    tool = use.job.tool()
    if has_room(before, tool)
        and stock(@request, tool) > 0
        and spare(@request, old @garden, tool) > 0 {
      succeeds and tool.is_on(@garden.plots[use.tile])
    }
  }

  // On a visitor's hill, the trowel always takes back all that the gardener put on a tile.
  claim if use.job == :clear and old @verdict is none and not @request.visits.is_empty() {
    @garden.plots[use.tile].piece == @request.garden.plots[use.tile].piece
      and @garden.plots[use.tile].terrace == @request.garden.plots[use.tile].terrace
  }

  // A move works just when the gardener's own piece is there, and the other tile has room for it,
  // whatever is in the shed. The piece arrives with no flowers, and nothing else there changes.
  claim if use.job is :move(tool, to) {
    succeeds == (can_lift(old self, use.tile, tool) and has_room(old @garden.plots[to], tool))
  }

  claim if succeeds and use.job is :move(tool, to) {
    is_as_meant(:place(tool), old @garden.plots[to], @garden.plots[to], @request.fixed(to))
  }

  // No move makes or loses anything, on the hill or in the shed.
  claim if use.job is :move(_, _) {
    every piece: Piece {
      @garden.plots.count(plot => plot.piece == piece)
        == (old @garden).plots.count(plot => plot.piece == piece)
    }
  }

  claim if use.job is :move(_, _) {
    every tool: Tool {
      on_hill(@garden, tool) == on_hill(old @garden, tool)
        and spare(@request, @garden, tool) == spare(@request, old @garden, tool)
    }
  }

  // A bush keeps its place unless it's dug up.
  claim every tile, plot in old @garden.plots {
    if plot.piece == :bush and not digs_at(use, tile) { @garden.plots[tile].piece == :bush }
  }

  // No use colors a bush, and one wipes a color just when it changes what stands on that tile.
  claim every tile, plot in old @garden.plots {
    @garden.plots[tile].flower
      == if @garden.plots[tile].piece == plot.piece { plot.flower } else { none }
  }

  // It leaves a soil's drops, unless it brings new soil.
  claim every tile, plot in old @garden.plots {
    @garden.plots[tile].held == if @garden.plots[tile].soil == plot.soil { plot.held } else { 0 }
  }

  // It takes no time, and touches no tile that it doesn't name.
  claim @request == old @request and @garden.rains == old @garden.rains
  claim @visits_granted == old @visits_granted and @verdict == old @verdict
  claim every tile, plot in old @garden.plots { is_named(use, tile) or @garden.plots[tile] == plot }

  // A verdict is final, and a use that's refused changes nothing.
  claim if old @verdict is not none { fails }
  claim if fails { identical(self, old self) }

  @garden = @garden_after(use)
}

// Tries a use, without making it. This is the one place where any use is allowed or refused.
pub fn Game.garden_after(self, use: Use) -> Garden {
  if @verdict is not none { fail Refusal.game_over }
  after_use(@request, @garden, use)
}

pub fn Game.rain(edit self) {
  claim succeeds == (old @verdict is none)
  claim if fails { identical(self, old self) }

  // The forecast comes true, if nothing more is placed.
  claim if succeeds { @garden == (old @garden).forecast().garden }

  // A bush keeps its color until it next buds.
  claim every tile, plot in old @garden.plots {
    if plot.piece == :bush and @garden.season() != :spring {
      @garden.plots[tile].piece == :bush and @garden.plots[tile].flower == plot.flower
    }
  }

  // A visit is granted just by the rain that brings its day, with every flower as asked.
  claim @request == old @request
  claim if @request.visits.get(old @visits_granted) is some(due)
      and @garden.rains == day_of(due)
      and is_as_asked(@garden, due) {
    @visits_granted == old @visits_granted + 1
  } else {
    @visits_granted == old @visits_granted
  }

  // A visitor only judges on the day, and is never let down by a garden that's as they asked.
  claim if succeeds and @verdict is not none {
    (old self).visit() is some(due)
      and due.rains() == @garden.rains
      and (@verdict == :pleased)
        == (every wish in due.wishes { @garden.plots[wish.tile].flower == wish.shade })
  }

  if @verdict is not none { fail Refusal.game_over }
  awaited = @visit()
  @garden = @garden.after_rain()

  visit = awaited else return
  if visit.rains() != @garden.rains { return }
  if visit.is_granted_by(@garden) {
    @visits_granted += 1
    if @visits_granted == @request.visits.size { @verdict = Verdict.pleased }
  } else {
    @verdict = Verdict.disappointed
  }
}

// The kind of piece that the gardener would lift from a tile, if that's allowed.
pub fn Game.piece_to_move(self, tile: Tile) -> Movable {
  claim if succeeds { can_lift(self, tile, result) }
  claim if fails {
    every tool: Movable { not can_lift(self, tile, tool) }
  }

  if @verdict is not none { fail Refusal.game_over }
  if @request.fixed(tile).piece is not none { fail Refusal.fixed }
  tool_for(@garden.plots[tile]) else fail Refusal.no_piece
}

// How many more may be placed, or none if there's no limit.
pub fn Game.left(self, tool: Tool) -> Int? {
  claim (result is none) == every (stocked, _) in @request.shed { stocked != tool }
  claim if result is some(count) { count == spare(@request, @garden, tool) }

  left_in_shed(@request, @garden, tool)
}

// The visit that's being prepared for, or the one that ended the game.
pub fn Game.visit(self) -> Visit? {
  claim result
    == if @verdict == :pleased {
      @request.visits.last()
    } else {
      @request.visits.get(@visits_granted)
    }

  @request.visits.get(min(@visits_granted, @request.visits.size - 1))
}

pub fn Game.is_visiting_day(self) -> Bool {
  @request.visits.any(visit => visit.rains() == @garden.rains)
}
