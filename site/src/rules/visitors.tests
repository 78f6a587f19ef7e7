import ./game { Game }
import ./helpers { played }
import ./hill { tile_count }
import ./step { play }
import ./tool { Tool }

test "each visitor's answer pleases them, with no step refused" {
  for visitor in visitors {
    var game = Game(visitor.request)
    for step in visitor.answer { play(edit game, step) }
    expect (visitor.title, game.verdict) == (visitor.title, some(:pleased))
  }
}

test "nobody is pleased by bushes and rain alone" {
  for visitor in visitors {
    idle = visitor.answer.filter(step => step is :rain | :click(:bush, _))
    expect played(visitor.request, idle).verdict == :disappointed
  }
}

test "every bush is in flower when the gardener arrives" {
  for request in visitors.map(visitor => visitor.request) + [own_hill] {
    expect request.garden.plots.all(plot => (plot.piece == :bush) == (plot.flower is not none))
  }
}

test "each visitor's shed gives just what it holds, with rains between the steps" {
  request = visitors[each(0..visitors.size)].request
  for tool in [Tool.bush, :peat, :chalk, :drain, :terrace] {
    stocked = request.shed.sum(((it, count)) => if it == tool { Int(count) } else { 0 })
    var game = Game(request), placed = 0
    for tile in 0..tile_count {
      if tile % 10 == 9 { game.rain() }
      _ = play(edit game, :click(tool, tile)) catch _ { continue }
      placed += 1
      expect game.left(tool) == stocked - placed
    }

    expect placed == stocked
  }
}

type VisitorNumber = Int where 0 <= it < 12

test "no visitor's hill loses what it began with" (number: VisitorNumber, steps: List<Step>) {
  request = visitors[number].request
  var game = Game(request)
  for step in steps {
    _ = play(edit game, step) catch _ { continue }
    for tile, first in request.garden.plots {
      now = game.garden.plots[tile]
      expect now.soil == first.soil
      expect first.piece is none or now.piece == first.piece
      expect first.terrace is none or now.terrace == first.terrace
    }
  }
}

// Journals and rosettes are saved by title.
test "no two visitors share a title" {
  expect Set.of(visitors.map(it => it.title)).size == 12 and visitors.size == 12
}
