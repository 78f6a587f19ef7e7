// How older pages read a save, which tests hold today's page to. They had no uses, so each click
// went straight to its plot. Keep this apart from today's rules, or one slip would change both.
import ./game { Verdict }
import ./garden { Garden }
import ./hill { Side, Tile }
import ./plot { Plot }
import ./request { Request }
import ./step { Step }
import ./tool { Tool }

pub data Replayed { garden: Garden, visits_granted: Int = 0, verdict: Verdict? = none }

pub fn replay(request: Request, steps: [Step]) -> Replayed {
  var game = Replayed { garden: request.garden }
  for step in steps {
    if game.verdict is not none { break }
    match step {
      :click(tool, tile) => if clicked(request, game.garden, tool, tile) is some(plot) {
        game.garden.plots[tile] = plot
      }
      :rain => game.rain(request)
    }
  }

  game
}

fn Replayed.rain(edit self, request: Request) {
  @garden = @garden.after_rain()
  visit = request.visits.first_where(it => it.years * 4 == @garden.rains) else return
  if visit.wishes.any(wish => @garden.plots[wish.tile].flower != wish.shade) {
    @verdict = Verdict.disappointed
  } else {
    @visits_granted += 1
    if @visits_granted == request.visits.size { @verdict = Verdict.pleased }
  }
}

// The plot that a click leaves, unless it's refused.
fn clicked(request: Request, garden: Garden, tool: Tool, tile: Tile) -> Plot? {
  (before, fixed) = (garden.plots[tile], request.fixed(tile))
  after = worked_with(tool, before, fixed)
  if request.visits.is_empty() { return after }

  if fixed.piece == :boulder { return none }
  if fixed.piece is not none and after.piece != fixed.piece { return none }
  if fixed.terrace is not none and after.terrace != fixed.terrace { return none }
  if tool == :trowel { return after }

  (_, stocked) = try request.shed.first_where(((it, _)) => it == tool)
  placed =
    garden.plots.count(it => tool.is_on(it)) - request.garden.plots.count(it => tool.is_on(it))
  if tool.is_on(before) or placed < stocked { after } else { none }
}

fn worked_with(tool: Tool, plot: Plot, fixed: Plot) -> Plot {
  match tool {
    :bush | :peat | :chalk | :drain =>
      plot.with_piece(if tool.is_on(plot) { none } else { tool.piece() })
    :terrace => Plot { ..plot, terrace: turned(plot.terrace) }
    :trowel => Plot { ..plot.with_piece(fixed.piece), terrace: fixed.terrace }
    :sand => plot.with_soil(:sand)
    :loam => plot.with_soil(:loam)
    :clay => plot.with_soil(:clay)
  }
}

table turned(terrace: Side?) -> Side? {
  none         => Side.left
  some(:left)  => Side.right
  some(:right) => none
}
