import ./game { Game, replay }

test "the head gardener's plan pleases each visitor, with no move refused" {
  for visitor in visitors {
    var game = Game(visitor.request)
    for move in visitor.plan { game.play(move) }
    expect (visitor.title, game.verdict) == (visitor.title, some(:pleased))
  }
}

test "nobody is pleased by bushes and rain alone" {
  for visitor in visitors {
    idle = visitor.plan.filter(move => move is :rain | :use(:bush, _))
    expect replay(visitor.request, idle).verdict == :disappointed
  }
}

test "every bush is in flower when the gardener arrives" {
  for request in visitors.map(visitor => visitor.request) + [own_hill] {
    expect request.garden.plots.all(plot => (plot.piece == :bush) == (plot.flower is not none))
  }
}
