// What's on one tile, and what's in its soil. Chemistry is counted in whole drops. Acid is negative
// and lime is positive, so the two cancel when they're added.
import json { Json }
import ./hill { Side }
import ./shade { Shade }

// A soil's buffer is how many drops it takes to move its reading by one. A rain washes out only as
// many drops as the reading, so a soil that's slow to change is just as slow to forget.
pub table Soil | buffer: Int {
  sand         | 1
  loam         | 2
  clay         | 8
}

pub Soil is Json

// A piece's strength is how many drops it gives to each rain.
pub table Piece | strength: Int {
  bush          | 0
  peat          | -24
  chalk         | 24
  drain         | 0
  boulder       | 0
}

pub data Plot {
  soil: Soil = :sand,
  held: Int = 0,
  piece: Piece? = none,
  // The color that a bush took when it last budded.
  flower: Shade? = none,
  // The side that a terrace spills to. Its wall closes the other one.
  terrace: Side? = none,
}

pub fn Plot.is_bare(self) -> Bool { @piece is none and @terrace is none }

pub fn Plot.soil_reading(self) -> Int { @held / @soil.buffer }

pub fn Plot.piece_strength(self) -> Int {
  // Only peat gives acid, and only chalk gives lime. The laws of the hill count by this.
  claim (result < 0) == (@piece == :peat) and (result > 0) == (@piece == :chalk)

  if @piece is some(piece) { piece.strength } else { 0 }
}

// What the cabbage juice shows, which is also how many drops the next rain carries off.
pub fn Plot.reading(self) -> Int { @soil_reading() + @piece_strength() }

// A bush that's dug up loses its buds.
pub fn Plot.with_piece(self, piece: Piece?) -> Plot {
  if piece == @piece { self } else { Plot { ..self, piece, flower: none } }
}

// New soil is neutral.
pub fn Plot.with_soil(self, soil: Soil) -> Plot {
  if soil == @soil { self } else { Plot { ..self, soil, held: 0 } }
}
