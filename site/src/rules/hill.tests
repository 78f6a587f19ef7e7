expect tile_name(0) == "A1" and tile_name(12) == "C4" and tile_name(38) == "F9"
expect tile_at(0, 4) is none and tile_at(-1, 0) is none and tile_at(6, 0) is none

test "a tile is found again by its name" (tile: Tile) { expect tile_named(tile_name(tile)) == tile }

test "a tile rests on the two beneath it" {
  expect below(tile_named("B5"), :left) == tile_named("C5")
  expect below(tile_named("B5"), :right) == tile_named("C6")
  expect below(tile_named("F1"), :left) is none
}
