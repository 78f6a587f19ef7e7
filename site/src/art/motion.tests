import ../rules/game { replay }
import ../rules/sketch { moves_from }
import ../rules/visitors { own_hill, visitors }

test "a shower passes, and an undo ends it early" {
  (dry, wet) = (Game(own_hill), replay(own_hill, [:rain]))
  var motion = Motion()
  motion.notice(dry, wet)
  motion.advance(1.0)
  expect motion.shower?.before == dry.garden
  motion.advance(1.0)
  expect motion.shower is none
  motion.notice(dry, wet)
  motion.notice(wet, dry)
  expect motion.shower is none
}

test "opening a garden that's one season further on isn't a shower" {
  var motion = Motion()
  motion.notice(Game(visitors[0].request), replay(own_hill, [:rain]))
  expect motion.shower is none
}

test "catching up with a new piece and a rain doesn't show the rain without that piece" {
  var motion = Motion()
  motion.notice(Game(own_hill), replay(own_hill, moves_from("chalk A1, rain 1")))
  expect motion.shower is none
}
