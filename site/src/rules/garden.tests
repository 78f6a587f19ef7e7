import ./hill { place_of, row_of, tile_at, tile_named, Side }
import ./plot { Piece, Soil }
import ./sketch { garden_from }

fn sandy_hill() -> Garden { garden_from(". ".repeat(tile_count)) }

fn Garden.at(self, name: Str) -> edit Plot { @plots[tile_named(name)] }

// Lets it rain several times, and gives one tile's reading after each.
fn Garden.watch(edit self, name: Str, rains: Int) -> List<Int> {
  var readings = List<Int>()
  for _ in 0..rains {
    self = @after_rain()
    readings.push(@at(name).reading())
  }

  readings
}

test "seepage fans out by one row each season" {
  var garden = sandy_hill()
  garden.at("A2").piece = Piece.peat
  expect garden.watch("D3", 4) == [0, 0, -9, -9]
  expect garden.plots[15..22].map(plot => plot.reading()) == [0, -3, -9, -9, -3, 0, 0]
}

test "sand changes at once, and forgets at once" {
  var garden = sandy_hill()
  garden.at("A1").piece = Piece.chalk
  expect garden.watch("B1", 2) == [12, 12]
  garden.at("A1").piece = none
  expect garden.watch("B1", 1) == [0]
}

test "loam goes half of the way each season" {
  var garden = sandy_hill()
  garden.at("A1").piece = Piece.chalk
  garden.at("B1").soil = :loam
  expect garden.watch("B1", 5) == [6, 9, 10, 11, 12]
}

test "clay changes slowly, and remembers for years" {
  var garden = sandy_hill()
  garden.at("A1").piece = Piece.chalk
  garden.at("B1").soil = :clay
  expect garden.watch("B1", 8) == [1, 2, 4, 5, 6, 6, 7, 8]
  garden.at("A1").piece = none
  expect garden.watch("B1", 12) == [7, 6, 5, 4, 4, 3, 3, 3, 2, 2, 2, 2]
}

test "a bush keeps the color of its soil in spring, whatever comes before or after" {
  var garden = sandy_hill()
  garden.at("B1").piece = Piece.bush
  for piece in [Piece.chalk, :chalk, :peat] {
    expect garden.at("B1").flower is none
    garden.at("A1").piece = piece
    garden = garden.after_rain()
  }

  garden.at("A1").piece = Piece.chalk
  for _ in 0..4 {
    expect garden.at("B1").flower == :blue
    garden = garden.after_rain()
  }

  expect garden.at("B1").flower == :pink
}

data Alteration { tile: Tile, soil: Soil, held: i16, piece: Piece?, terrace: Side? }

// A second way to work out what arrives: look up at the tile on each side, and ask what it sends.
fn arriving(garden: Garden, tile: Tile, heading: Side) -> Int {
  place = if heading == :left { place_of(tile) } else { place_of(tile) - 1 }
  above = garden.plots[tile_at(row_of(tile) - 1, place) else return 0]
  if above.piece == :drain { return 0 }
  if above.terrace is some(side) {
    return if side == heading { above.reading() } else { 0 }
  }

  above.reading() / 2 + if heading == :left { above.reading() % 2 } else { 0 }
}

test "each tile gets what the two above it send" (alterations: List<Alteration>) {
  var garden = sandy_hill()
  for Alteration { tile, soil, held, piece, terrace } in alterations {
    garden.plots[tile] = Plot { soil, held, piece, terrace }
  }

  for tile, plot in garden.after_rain().plots {
    before = garden.plots[tile]
    kept = before.held - before.held / before.soil.buffer
    expect plot.held == kept + arriving(garden, tile, :left) + arriving(garden, tile, :right)
  }
}
