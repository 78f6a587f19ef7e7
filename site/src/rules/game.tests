import ./helpers { played }
import ./hill { tile_named }
import ./plot { Plot }
import ./preview { preview }
import ./replay { replay }
import ./request { Wish }
import ./sketch { grown, steps_from, visit_after }
import ./step { Step, play }
import ./ticks { is_on_course }
import ./use { use_for }

const hillside = grown("""
            .   .   .   .C>
          .   .   .   .   .B
        .   .   .   .   .   .
      .O  .   .   .   .   .   .
    .   .   .B  .   .   .   .   .
  .   .   .   .   .   .   .   .   .
  """)

const two_summers = Request {
  garden: hillside,
  shed: [(:bush, 1), (:peat, 1), (:chalk, 1), (:terrace, 1)],
  visits: [visit_after(1, "blue E3 E4"), visit_after(2, "pink E3")],
}

fn after(plan: Str) -> Game { played(two_summers, steps_from(plan)) }

fn Game.at(self, name: Str) -> Plot { @garden.plots[tile_named(name)] }

fn refusal(plan: Str) -> Refusal? {
  var game = Game(two_summers)
  for step in steps_from(plan) {
    play(edit game, step) catch refused { return refused }
  }

  none
}

test "a piece is placed, swapped and taken back" {
  expect after("peat D3").at("D3").piece == :peat and after("peat D3").left(:peat) == 0
  expect after("peat D3, chalk D3").at("D3").piece == :chalk
  expect after("peat D3, chalk D3").left(:peat) == 1
  expect after("peat D3 D3").at("D3").is_bare()
  expect after("peat D3, terrace D3, trowel D3").at("D3").is_bare()
}

test "the last terrace can still be turned, and then leveled" {
  expect after("terrace D3").at("D3").terrace == :left
  expect after("terrace D3 D3").at("D3").terrace == :right
  expect after("terrace D3 D3 D3").at("D3").is_bare()
}

test "what was on the hill stays there" {
  expect refusal("chalk A4") == :fixed and refusal("terrace A4") == :fixed
  expect refusal("peat B5") == :fixed and refusal("trowel B5") == :nothing_of_yours
  expect refusal("terrace D1") == :fixed
  expect after("terrace B5, trowel B5").at("B5") == hillside.plots[tile_named("B5")]
}

fn ghost_of(game: Game, tool: Tool, tile: Tile) -> List<(Tile, Plot)> {
  preview(game, use_for(tool, tile, game.garden))
}

test "a preview has just what the click would add" {
  game = after("peat D3")
  (peat_bed, bush) = (tile_named("D3"), tile_named("E3"))
  expect ghost_of(game, :chalk, peat_bed) == [(peat_bed, Plot { piece: :chalk })]
  expect ghost_of(game, :terrace, bush) == [(bush, Plot { terrace: :left })]
  expect ghost_of(game, :chalk, bush).is_empty() and ghost_of(game, :peat, peat_bed).is_empty()
  expect ghost_of(after("terrace E3"), :terrace, bush).is_empty()
}

test "a step is refused for its own reason" {
  expect refusal("peat D3 D4") == :none_left
  expect refusal("drain D3") == :not_in_shed and refusal("clay D3") == :not_in_shed
  expect refusal("trowel D3") == :nothing_to_do
  expect refusal("rain 5") == :game_over and refusal("rain 4, peat D3") == :game_over
}

test "a visitor is pleased only when every wish of every visit is granted" {
  expect after("peat D3, rain 3").verdict is none
  expect after("peat D3, rain 4").verdict == :disappointed
  expect after("peat D3, bush E4, rain 4").verdict is none
  expect after("peat D3, bush E4, rain 8").verdict == :disappointed
  expect after("peat D3, bush E4, rain 4, chalk D3, rain 4").verdict == :pleased
}

test "each of three visits is judged on its day, and only the last can please" {
  visits = [visit_after(1, "blue E3"), visit_after(3, "pink E3"), visit_after(4, "blue E3")]
  request = Request { ..two_summers, visits }
  cases: List<(Text, Int, Verdict?)> = [
    ("peat D3, rain 4", 1, none),
    ("peat D3, rain 4, chalk D3, rain 7", 1, none),
    ("peat D3, rain 12", 1, some(:disappointed)),
    ("peat D3, rain 4, chalk D3, rain 8", 2, none),
    ("peat D3, rain 4, chalk D3, rain 12", 2, some(:disappointed)),
    ("peat D3, rain 4, chalk D3, rain 8, peat D3, rain 4", 3, some(:pleased)),
  ]
  for (plan, granted, verdict) in cases {
    game = played(request, steps_from(plan))
    expect game.visits_granted == granted and game.verdict == verdict
  }
}

test "a bush that's planted or replanted after budding has no flowers that summer" {
  expect after("peat D3, rain 2, bush E4, rain 2").at("E4").flower == :blue
  expect after("peat D3, rain 3, bush E4, rain 1").at("E4").flower is none
  expect after("peat D3, bush E4, rain 3, bush E4 E4, rain 1").at("E4").flower is none
}

test "a bush keeps its color through terracing and new soil, and loses it when it's dug up" {
  free = Request { garden: hillside }
  kept = each("terrace B5", "terrace B5 B5", "terrace B5 B5 B5", "clay B5, loam B5, sand B5")
  expect played(free, steps_from(kept)).at("B5").flower == :pink
  for dug in ["bush B5 B5", "trowel B5, bush B5", "peat B5, bush B5"] {
    expect played(free, steps_from(dug)).at("B5").flower is none
  }
}

test "a wish is on course by its soil, and then by its buds" {
  wish = Wish { tile: tile_named("E4"), shade: :blue }
  expect not is_on_course(after("peat D3, rain 1"), wish)
  expect is_on_course(after("peat D3, rain 1, bush E4"), wish)
  expect is_on_course(after("peat D3, rain 2, bush E4"), wish)
  expect not is_on_course(after("peat D3, rain 3, bush E4"), wish)
}

test "in a free garden anything goes, and new soil is neutral" {
  game = played(Request { garden: hillside }, steps_from("trowel A4, clay B5, peat A1 A2 A3"))
  expect game.at("A4").is_bare() and game.at("A3").piece == :peat
  expect game.at("B5") == Plot { soil: :clay, piece: :bush, flower: :pink }
}

test "no tool overdraws the shed or shifts what was there" (clicks: List<(Tool, Tile)>) {
  game = played(two_summers, clicks.map(((tool, tile)) => Step.click(tool, tile)))
  for (tool, allowed) in two_summers.shed {
    expect game.left(tool) is some(left) and 0 <= left <= allowed
  }

  for tile, plot in hillside.plots {
    expect plot.piece is none or game.garden.plots[tile].piece == plot.piece
    expect plot.terrace is none or game.garden.plots[tile].terrace == plot.terrace
  }
}

// The last click of `meant` is carried out in the garden that `plan` makes.
fn carried_out(meant: Str, plan: Str) -> (Game, Refusal?) {
  steps = steps_from(meant)
  some(:click(tool, tile)) = steps.last() else panic("that doesn't end in a click")
  use = use_for(tool, tile, played(two_summers, steps[..steps.size - 1]).garden)
  var game = after(plan)
  game.carry_out(use) catch refused { return (game, some(refused)) }
  (game, none)
}

test "a use keeps its meaning, whatever has become of its tile" {
  for (meant, plan, outcome) in [
    ("peat D3", "chalk D3", "peat D3"),
    ("peat D3 D3", "peat D3, terrace D3", "terrace D3"),
    ("terrace D3", "terrace D3 D3", "terrace D3"),
    ("terrace D3 D3", "rain 0", "terrace D3 D3"),
    ("terrace D3 D3 D3", "terrace D3", "rain 0"),
    ("peat D3, trowel D3", "chalk D3, terrace D3", "rain 0"),
  ] {
    expect carried_out(meant, plan) == (after(outcome), none)
  }
}

test "a use that would be refused, or change nothing, says why and leaves the garden alone" {
  for (meant, plan, reason) in [
    ("peat D3", "peat D3", Refusal.nothing_to_do),
    ("peat D3 D3", "rain 0", :nothing_to_do),
    ("peat D3 D3", "chalk D3", :nothing_to_do),
    ("terrace D3", "terrace D3", :nothing_to_do),
    ("terrace D3 D3 D3", "rain 0", :nothing_to_do),
    ("terrace B5, trowel B5", "rain 0", :nothing_of_yours),
    ("peat D3", "peat D4", :none_left),
    ("terrace D3 D3", "terrace D4", :none_left),
    ("peat D3", "peat D3, rain 4", :game_over),
  ] {
    expect carried_out(meant, plan) == (after(plan), some(reason))
  }
}

test "a use does just what its click used to" (clicks: List<(Tool, Tile)>, is_free: Bool) {
  request = if is_free { Request { garden: hillside } } else { two_summers }
  var game = Game(request), steps = List<Step>()
  for (tool, tile) in clicks {
    _ = game.carry_out(use_for(tool, tile, game.garden)) catch _ {}
    steps.push(:click(tool, tile))
    expect game.garden == replay(request, steps).garden and game == played(request, steps)
  }
}

fn moved(take game: Game, tool: Movable, from: Str, to: Str) -> (Game, Refusal?) {
  use = Use { job: :move(tool, tile_named(to)), tile: tile_named(from) }
  game.carry_out(use) catch refused { return (game, some(refused)) }
  (game, none)
}

test "a piece moves with none left in the shed, and leaves its terrace and its drops behind" {
  before = after("peat D3, terrace D3, chalk C2, rain 2")
  (game, refused) = moved(before, :peat, "D3", "D2")
  expect refused is none and game.left(:peat) == 0 and before.at("D3").held != 0
  expect game.at("D3") == Plot { ..before.at("D3"), piece: none }
  expect game.at("D2") == Plot { ..before.at("D2"), piece: :peat }
}

test "a bush that has budded can't bring its color to another tile" {
  before = after("peat D3, bush F4, rain 3")
  (game, _) = moved(before, :bush, "F4", "E4")
  expect before.at("F4").flower == :blue and game.at("F4").flower is none
  expect game.at("E4").piece == :bush and game.at("E4").flower is none
}

test "a piece that can't be moved says why, and leaves the garden alone" {
  cases: List<(Text, Movable, Text, Text, Refusal)> = [
    ("peat D3, chalk D4", :peat, "D3", "D4", :occupied),
    ("peat D3", :peat, "D3", "D1", :occupied),
    ("peat D3", :peat, "D3", "E3", :occupied),
    ("peat D3", :peat, "D3", "D3", :occupied),
    ("peat D3", :bush, "E3", "E4", :fixed),
    ("peat D2", :peat, "D3", "D4", :nothing_to_do),
    ("chalk D3", :peat, "D3", "D4", :nothing_to_do),
    ("peat D3, rain 4", :peat, "D3", "D4", :game_over),
  ]
  for (plan, tool, from, to, reason) in cases {
    expect moved(after(plan), tool, from, to) == (after(plan), some(reason))
  }
}

test "a piece moves just if it could be taken back and placed there" (to: Tile, is_free: Bool) {
  request = if is_free { Request { garden: hillside } } else { two_summers }
  before = played(request, steps_from("peat D3, terrace D3, chalk C2, bush E4, rain 3"))
  for tile, plot in before.garden.plots {
    tool = tool_for(plot) else continue
    var clicked = copy before, dragged = copy before
    if before.garden.plots[to].piece is none {
      _ = play(edit clicked, :click(tool, tile)) catch _ {}
      if clicked != before { play(edit clicked, :click(tool, to)) }
    }

    _ = dragged.carry_out(Use { job: :move(tool, to), tile }) catch _ {}
    expect dragged == clicked
  }
}
