// Ways for a page test to point at the hill, and to read back what's painted there.
import test_tabs { BrowserTab, css, wait }
import ./art/layout { Point, at, center_of, picture_width }
import ./rules/hill { tile_named }

pub fn hillside() -> Text { css("#hillside") }

// Where a point near a tile's center is, in the canvas's pixels.
pub fn spot(tab: BrowserTab, tile: Str, offset: Point = Point {}) -> Point {
  (center_of(tile_named(tile)) + offset) * (tab.bounding_box(hillside()).width / picture_width)
}

// Which of some named colors is nearest to the average of a few pixels on a tile.
pub fn nearest_color(tab: BrowserTab, tile: Str, offsets: [Point], colors: [(Str, Int)]) -> Text {
  pixels = offsets.map(offset => {
    point = spot(tab, tile, offset: offset)
    tab.color_at(hillside(), point.x, point.y)
  })

  seen = [pixels.sum(it => it.b), pixels.sum(it => it.g), pixels.sum(it => it.r)]
  nearest = colors.min_by(
    ((_, rgb)) => [0, 1, 2].sum(
      part => (seen[part] / pixels.size - ((rgb >> (8 * part)) & 255)).pow(2)
    )
  )
  (nearest else panic("there are no colors")).0
}

pub fn painted_soils(tab: BrowserTab, tiles: Str) -> Text {
  soils = [("sand", 0xecd9a4), ("loam", 0x97764f), ("clay", 0xd2805a)]
  tiles.words().list().map(tile => nearest_color(tab, tile, [at(0.0, 29.0)], soils)).join(" ")
}

pub fn painted_shades(tab: BrowserTab, tiles: Str) -> Text {
  shades = [
    ("blue", 0x406de7), ("sky", 0x8ed1f5), ("lilac", 0xba94e1), ("blush", 0xfcbfc9),
    ("pink", 0xee4f99), ("leaves", 0x3f8248),
  ]
  heads = [at(0.0, -16.0), at(-13.0, 0.0), at(13.0, 0.0), at(-26.0, -14.0)]
  tiles.words().list().map(tile => nearest_color(tab, tile, heads, shades)).join(" ")
}
