// The shape of the hill. Its tiles are numbered from the top left, and each row is one tile wider
// than the last, so every tile rests on two others until the bottom row reaches the brook.
//
//     A      0   1   2   3
//     B    4   5   6   7   8
//     C  9  10  11  12  13  14    and so on, down to row F.
import json { Json }

pub const row_count = 6
pub const tile_count = 39

pub type Tile = Int where 0 <= it < tile_count
pub type Row = Int where 0 <= it < row_count
pub type Side = left | right
pub Side is Json

pub table row_of(tile: Tile) -> Row {
  0..=3   => 0
  4..=8   => 1
  9..=14  => 2
  15..=21 => 3
  22..=29 => 4
  else    => 5
}

pub fn row_width(row: Row) -> Int { row + 4 }

fn row_start(row: Row) -> Int { [0, 4, 9, 15, 22, 30][row] }

// How far along its row a tile is, counting from 0 on the left.
pub fn place_of(tile: Tile) -> Int { tile - row_start(row_of(tile)) }

// How many steps a tile stands above the brook.
pub fn height_of(tile: Tile) -> Int { row_count - row_of(tile) }

pub fn tile_at(row: Int, place: Int) -> Tile? {
  claim if result is some(tile) { row_of(tile) == row and place_of(tile) == place }

  real_row = try Row.of(row)
  if 0 <= place < row_width(real_row) { row_start(real_row) + place } else { none }
}

pub fn below(tile: Tile, side: Side) -> Tile? {
  claim if result is some(lower) { height_of(lower) == height_of(tile) - 1 }
  claim (result is none) == (height_of(tile) == 1)
  claim if result is some(lower) { lower == tile + row_width(row_of(tile)) + Int(side) }

  tile_at(row_of(tile) + 1, place_of(tile) + if side == :right { 1 } else { 0 })
}

// A name such as "C4", which is the fourth tile of the third row.
pub fn tile_name(tile: Tile) -> Text { "{Char("ABCDEF"[row_of(tile)])}{place_of(tile) + 1}" }

// This is for names that are written in the source, so a wrong one is a bug.
pub fn tile_named(name: Str) -> Tile {
  tile_at(Int(name[0]) - 'A', Int(name[1]) - '1') else panic("there's no such tile")
}
