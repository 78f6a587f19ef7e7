import ../rules/helpers { played }
import ../rules/hill { tile_named }
import ../rules/sketch { steps_from }
import ../rules/visitors { own_hill, visitors }

test "a shower passes, and an undo ends it early" {
  (dry, wet) = (Game(own_hill), played(own_hill, [:rain]))
  var motion = Motion()
  motion.notice(dry, wet.garden, wet)
  motion.advance(1.0)
  expect motion.shower?.before == dry.garden
  motion.advance(1.0)
  expect motion.shower is none
  motion.notice(dry, wet.garden, wet)
  motion.notice(wet, dry.garden, dry)
  expect motion.shower is none
}

test "opening a garden that's one season further on isn't a shower" {
  var motion = Motion()
  wet = played(own_hill, [:rain])
  motion.notice(Game(visitors[0].request), wet.garden, wet)
  expect motion.shower is none
}

test "catching up with a new piece and a rain doesn't show the rain without that piece" {
  var motion = Motion()
  wet = played(own_hill, steps_from("chalk A1, rain 1"))
  motion.notice(Game(own_hill), wet.garden, wet)
  expect motion.shower is none
}

test "a piece that's moved uphill springs up where it lands" {
  var motion = Motion()
  moved = played(own_hill, steps_from("peat D3 C3"))
  motion.notice(Game(own_hill), own_hill.garden, moved)
  expect motion.size_of(tile_named("C3")) < 1.0 and motion.size_of(tile_named("D3")) == 1.0
}
