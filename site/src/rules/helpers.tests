import ./game { Game, Step }
import ./gardening { Refusal }
import ./request { Request }

// The game that these steps make by today's rules. A refused step is passed over.
pub fn played(request: Request, steps: [Step]) -> Game {
  var game = Game(request)
  for step in steps {
    _ = game.play(step) catch Refusal(_) { continue }
  }

  game
}
