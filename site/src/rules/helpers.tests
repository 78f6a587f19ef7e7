import ./game { Game }
import ./gardening { Refusal }
import ./request { Request }
import ./step { Step, play }

// The game that these steps make by today's rules. A refused step is passed over.
pub fn played(request: Request, steps: [Step]) -> Game {
  var game = Game(request)
  for step in steps {
    _ = play(edit game, step) catch Refusal(_) { continue }
  }

  game
}
