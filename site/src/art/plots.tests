import ../rules/hill { tile_count }
import ../rules/plot { Piece }
import ./layout { front_edge, riser }

test "only a bush takes any ground from another tile, and then under half of the bank behind it" {
  tile = each(0, 10, 38)
  piece = each(Piece.all)
  var garden = Garden { plots: List.filled(tile_count, Plot {}) }
  garden.plots[tile].piece = piece
  for x in -61..=61 by 2 {
    for y in -71..=71 by 2 {
      offset = at(F64(x), F64(y))
      point = center_of(tile) + offset
      seen = tile_seen_at(point, garden, none)
      if seen != tile_under(point) {
        overhang = -offset.y - front_edge(offset.x)
        expect piece == :bush and seen == tile and 0.0 < overhang < riser / 2.0
      }
    }
  }
}
