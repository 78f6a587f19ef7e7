import ../rules/hill { tile_named }
import ./layout { center_of }

// Digits and capitals, at size 1, with a little to spare.
const writing_height = 12.0

test "with the forecast on, no tag's paper reaches the writing on another" {
  Lettering { reading, label, share_size } = lettering_for(each(200, 344, 599, 600, 2200), true)
  one_row = center_of(tile_named("B1")).y - center_of(tile_named("A1")).y
  share = Setting { drop: one_row / 2.0, size: share_size }
  next_reading = Setting { ..reading, drop: reading.drop + one_row }
  for (upper, lower) in [(reading, label), (label, share), (share, next_reading)] {
    for (paper, writing) in [(upper, lower), (lower, upper)] {
      reach = (tag_height * paper.size + writing_height * writing.size) / 2.0
      expect lower.drop - upper.drop >= reach
    }
  }
}
