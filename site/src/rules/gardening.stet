// What the gardener may do to a request's hill, by what has to stay there and what the shed holds.
import ./garden { Garden }
import ./plot { Plot }
import ./request { Request }
import ./tool { Tool }
import ./use { Use }

pub type Refusal =
  | game_over
  | not_in_shed
  | none_left
  | fixed
  | nothing_to_do
  // The trowel found only what was there before the gardener.
  | nothing_of_yours
  | no_piece
  | occupied

// The garden that a use would leave. Fails with a Refusal if the use isn't allowed.
pub fn after_use(request: Request, garden: Garden, use: Use) -> Garden {
  (before, fixed) = (garden.plots[use.tile], request.fixed(use.tile))
  after = use.job.done_to(before, fixed)
  if after == before {
    if use.job == :clear and not fixed.is_bare() { fail Refusal.nothing_of_yours }
    fail Refusal.nothing_to_do
  }

  var next = copy garden
  next.plots[use.tile] = after
  if use.job is :move(tool, to) {
    check_fixed(fixed, after)
    if garden.plots[to].piece is not none { fail Refusal.occupied }
    next.plots[to] = garden.plots[to].with_piece(tool.piece())
  } else {
    tool = use.job.tool()
    if not request.tools().has(tool) { fail Refusal.not_in_shed }
    check_fixed(fixed, after)
    if not tool.is_on(before) and left_in_shed(request, garden, tool) == 0 {
      fail Refusal.none_left
    }
  }

  next
}

// A boulder can't even be terraced.
fn check_fixed(fixed: Plot, after: Plot) {
  if fixed.piece == :boulder { fail Refusal.fixed }
  if fixed.piece is not none and after.piece != fixed.piece { fail Refusal.fixed }
  if fixed.terrace is not none and after.terrace != fixed.terrace { fail Refusal.fixed }
}

// How many more may be placed, or none if there's no limit.
pub fn left_in_shed(request: Request, garden: Garden, tool: Tool) -> Int? {
  (_, allowed) = try request.shed.first_where(((stocked, _)) => stocked == tool)
  at_first = request.garden.plots.count(plot => tool.is_on(plot))
  allowed + at_first - garden.plots.count(plot => tool.is_on(plot))
}
