import ./game { Verdict }
import ./garden { Garden }
import ./hill { Tile, tile_named }
import ./plot { Plot }
import ./prospect { look_ahead }
import ./replay { Replayed, replay }
import ./schedule { Change, changes_from }
import ./sketch { steps_from }
import ./step { Step }
import ./tool { Tool }
import ./use { Job, tool_for, use_for }
import ./visitors { own_hill, visitors }

// A slow model of the rules, which shares nothing with the game but what a rain does to a garden.

fn model_plot(job: Job, plot: Plot, fixed: Plot) -> Plot {
  var after = copy plot
  match job {
    :place(tool) => after.piece = tool.piece()
    :take_back(tool) => if plot.piece == tool.piece() { after.piece = none }
    :terrace(side) => after.terrace = side
    :level => after.terrace = none
    :clear => after = Plot { ..plot, piece: fixed.piece, terrace: fixed.terrace }
    :dig_in(soil) => after.soil = soil
    :move(_, _) => panic("a move has two tiles")
  }

  if after.piece != plot.piece { after.flower = none }
  if after.soil != plot.soil { after.held = 0 }
  after
}

fn model_garden(request: Request, garden: Garden, use: Use) -> Garden {
  var after = copy garden
  if use.job is :move(tool, to) {
    if garden.plots[use.tile].piece == tool.piece() and garden.plots[to].piece is none {
      after.plots[use.tile].piece = none
      after.plots[use.tile].flower = none
      after.plots[to].piece = tool.piece()
    }
  } else {
    after.plots[use.tile] = model_plot(use.job, garden.plots[use.tile], request.fixed(use.tile))
  }

  after
}

fn model_allows(request: Request, garden: Garden) -> Bool {
  if request.visits.is_empty() { return true }
  for tile, first in request.garden.plots {
    now = garden.plots[tile]
    if now.soil != first.soil or (first.piece is not none and now.piece != first.piece) {
      return false
    }

    if (first.terrace is not none or first.piece == :boulder) and now.terrace != first.terrace {
      return false
    }
  }

  Tool.all.all(tool => {
    stocked = request.shed.sum(((it, count)) => if it == tool { Int(count) } else { 0 })
    garden.plots.count(plot => tool.is_on(plot))
      <= request.garden.plots.count(plot => tool.is_on(plot)) + stocked
  })
}

data ModelSeason { arrived: Garden, garden: Garden, verdict: Verdict?, waits: List<Bool> }

// Every season that can be shown.
fn model_seasons(request: Request, seasons: [List<Use>]) -> List<ModelSeason> {
  var garden = copy request.garden, verdict: Verdict? = none, found = List<ModelSeason>()
  for season, uses in seasons {
    if season > 0 { garden = garden.after_rain() }
    for index, visit in request.visits {
      if visit.years * 4 != season { continue }
      if visit.wishes.any(wish => garden.plots[wish.tile].flower != wish.shade) {
        verdict = Verdict.disappointed
      } else if index == request.visits.size - 1 {
        verdict = Verdict.pleased
      }
    }

    arrived = copy garden
    var waits = List<Bool>()
    for use in uses {
      after = model_garden(request, garden, use)
      does_wait = verdict is not none or after == garden or not model_allows(request, after)
      waits.push(does_wait)
      if not does_wait { garden = after }
    }

    found.push(ModelSeason { arrived, garden, verdict, waits })
    if verdict is not none { break }
  }

  found
}

// Generated changes keep to a few tiles and seasons, so that they get in each other's way.
type Few = Int where 0 <= it <= 8
type GardenNumber = Int where 0 <= it <= 12

type Rework =
  | click(season: Few, tool: Few, tile: Few)
  | strike(season: Few, index: Few)
  | rain
  | drag(season: Few, from: Few, to: Few)

fn busy_tile(number: Few) -> Tile {
  tile_named(["A2", "B2", "B3", "B4", "C3", "C4", "D2", "D4", "E4"][number])
}

// Most drags begin on a piece of the gardener's, so that they often work.
fn dragged(game: Game, from: Few, to: Tile) -> Use {
  var starts = [busy_tile(from)].list()
  for tile, plot in game.garden.plots {
    if plot.piece != game.request.fixed(tile).piece { starts.extend([tile, tile]) }
  }

  tile = starts[(from + 1) % starts.size]
  Use { job: :move(tool_for(game.garden.plots[tile]) else Tool.peat, to), tile }
}

// A visitor's answer, or a few rains on the gardener's own hill, and then some second thoughts.
fn reworked(number: GardenNumber, reworks: [Rework]) -> (Request, List<Change>) {
  request = visitors.get(number)?.request else own_hill
  var changes = changes_from(request, visitors.get(number)?.answer else steps_from("rain 6"))
  for rework in reworks {
    changes.push(match rework {
      :click(season, tool, tile) => {
        game = Timeline(request, Schedule(changes), season).shown.game
        :add(
          season,
          use_for(request.tools()[tool % request.tools().size], busy_tile(tile), game.garden),
        )
      }
      :drag(season, from, to) => {
        game = Timeline(request, Schedule(changes), season).shown.game
        :add(season, dragged(game, from, busy_tile(to)))
      }
      :strike(season, index) => :strike(season, index / 3)
      :rain => :rain
    })
  }

  (request, changes)
}

test "each season is as the model has it" (number: GardenNumber, reworks: List<Rework>) {
  set_time_limit(2m)
  (request, changes) = reworked(number, reworks)
  schedule = Schedule(changes)
  expected = model_seasons(request, schedule.seasons)
  for season, uses in schedule.seasons {
    Timeline { shown, last_open, has_waits } = Timeline(request, schedule, season)
    waits = shown.waits.map(wait => wait is not none)
    expect last_open == expected.size - 1 and has_waits.size == schedule.seasons.size
    model = expected[min(season, last_open)]
    expect (shown.game.garden, shown.game.verdict, waits)
      == (model.garden, model.verdict, model.waits)
    expect shown.arrived == model.arrived
    expect has_waits[season] == if season <= last_open { waits.has(true) } else { uses.size > 0 }
  }
}

test "each visit finds what was looked ahead to" (number: GardenNumber, reworks: List<Rework>) {
  set_time_limit(2m)
  (request, changes) = reworked(number, reworks)
  schedule = Schedule(changes)
  rained_on = model_seasons(request, schedule.seasons + List.filled(8, List<Use>()))
  for season in 0..min(schedule.seasons.size, rained_on.size) {
    prospect = look_ahead(Timeline(request, schedule, season).shown, schedule)
    expect (prospect is none) == (rained_on[season].verdict is not none)
    found = prospect else continue
    day = request.visits.map(it => it.years * 4).first_where(it => it > season)
      else (season + 4 - season % 4)
    expect found.garden == rained_on[day].arrived
    for index, visit in request.visits {
      met = if visit.years * 4 > season { rained_on.get(visit.years * 4) } else { none }
      expect found.counts[index] == met.map(
        it => visit.wishes.count(wish => it.arrived.plots[wish.tile].flower == wish.shade)
      )
    }
  }
}

test "an older save keeps its gardens, step by step" (number: GardenNumber, drawn: List<Rework>) {
  set_time_limit(2m)
  request = visitors.get(number)?.request else own_hill
  steps = drawn.map(rework => match rework {
    :click(_, tool, tile) | :drag(_, tool, tile) => Step.click(Tool.all[tool], busy_tile(tile))
    :strike(tool, tile) => Step.click(request.tools()[tool % request.tools().size], busy_tile(tile))
    :rain => Step.rain
  })

  changes = changes_from(request, steps)
  for kept in 0..=steps.size {
    schedule = Schedule(changes[..kept])
    game = Timeline(request, schedule, schedule.last_season()).shown.game
    expect game.request == request
    expect replay(request, steps[..kept]) == Replayed {
      garden: game.garden,
      visits_granted: game.visits_granted,
      verdict: game.verdict,
    }
  }
}

test "a use is added last and struck out alone, and a change to nothing is passed over" {
  [one, two, three] = [0, 1, 2].map(tile => Use { job: :level, tile }) else panic("there are three")
  schedule = Schedule([
    :add(0, one), :rain, :add(1, one), :add(0, two), :add(0, three), :strike(0, 1), :add(2, two),
    :strike(1, 1), :strike(2, 0),
  ])
  expect schedule.seasons == [[one, three], [one]]
}
