import ../rules/hill { tile_named }
import ../rules/visitors { visitors }
import ./layout { Point, at, center_of }

// Digits and capitals, at size 1, with a little to spare.
const writing_height = 12.0

test "with the forecast on, no tag's paper reaches the writing on another" {
  Lettering { reading, label, share_size, name: _ } =
    lettering_for(each(200, 344, 599, 600, 2200), true)
  one_row = center_of(tile_named("B1")).y - center_of(tile_named("A1")).y
  share = Setting { drop: one_row / 2.0, size: share_size }
  next_reading = Setting { ..reading, drop: reading.drop + one_row }
  for (upper, lower) in [(reading, label), (label, share), (share, next_reading)] {
    for (paper, writing) in [(upper, lower), (lower, upper)] {
      reach = (tag_height * paper.size + writing_height * writing.size) / 2.0
      expect lower.drop - upper.drop >= reach
    }
  }
}

// A tag's paper, or a tick: a bar with round ends.
data Paper { what: Text, center: Point, width: F64, height: F64 }

// The widths that are passed here are those of the widest writing in DejaVu Sans, a wide font.
fn tag(what: Str, origin: Point, setting: Setting, writing_width: F64) -> Paper {
  center = origin + setting.offset()
  Paper {
    what,
    center,
    width: (writing_width + 15.0) * setting.size,
    height: tag_height * setting.size,
  }
}

fn Paper.touches(self, other: Paper) -> Bool {
  straight = (@width - @height + other.width - other.height) / 2.0
  across = max((@center.x - other.center.x).abs() - straight, 0.0)
  down = @center.y - other.center.y
  (across * across + down * down).sqrt() < (@height + other.height) / 2.0
}

fn swallowed_tag(origin: Point, lettering: Lettering) -> Paper {
  tag("144 gone", origin, Setting { drop: swallowed_drop, size: lettering.share_size }, 68.0)
}

fn label_and_tick(origin: Point, label: Setting) -> List<Paper> {
  center = origin + at(0.0, label.drop) + at(26.0, -6.0) * label.size
  [
    tag("blush", origin, label, 41.0),
    Paper { what: "tick", center, width: 18.0 * label.size, height: 18.0 * label.size },
  ]
}

// Every figure that the forecast could write on a tile, or on its risers.
fn figures(origin: Point, lettering: Lettering) -> List<Paper> {
  share = Setting { drop: 41.5, size: lettering.share_size }
  [
    tag("−144", origin, lettering.reading, 39.0),
    tag("144 to the left", origin - at(25.0, 0.0), share, 28.0),
    tag("144 to the right", origin + at(25.0, 0.0), share, 28.0),
    swallowed_tag(origin, lettering),
  ]
}

// Where the six tiles around one are, from its center.
const neighbors = ["C3", "C4", "D3", "D5", "E4", "E5"].map(
  name => center_of(tile_named(name)) - center_of(tile_named("D4"))
)

fn touched_by(paper: Paper, others: [Paper]) -> List<Text> {
  others.filter(other => other.touches(paper)).map(other => other.what)
}

test "a drain's figure touches no other figure, and no label" {
  lettering = lettering_for(each(200, 344, 599, 600, 2200), true)
  others = [tag("−144", Point {}, lettering.reading, 39.0)] + neighbors.flat_map(
    origin => figures(origin, lettering) + label_and_tick(origin, lettering.label)
  )
  expect touched_by(swallowed_tag(Point {}, lettering), others) == []
}

test "a name touches no label, figure or other name, and leaves room for its reading" {
  shows_forecast = each(false, true)
  lettering = lettering_for(each(200, 344, 599, 600, 2200), shows_forecast)
  name = tag("D4", Point {}, lettering.name, 20.0)
  var others = label_and_tick(Point {}, lettering.label)
  for origin in neighbors {
    others += label_and_tick(origin, lettering.label) + [tag("D4", origin, lettering.name, 20.0)]
    if shows_forecast {
      others += figures(origin, lettering) + [tag("−144", origin, reading_beside_name, 39.0)]
    }
  }

  expect touched_by(name, others) == []
  if shows_forecast {
    reading = tag("−144", Point {}, reading_beside_name, 39.0)
    expect not reading.touches(name)

    // Its own tick may clip a corner of its paper, as it does that of any reading.
    expect touched_by(reading, others).all(what => what == "tick")
  }
}

test "a bubble touches no label, tick or name" {
  lettering = lettering_for(each(200, 344, 599, 600, 2200), false)
  across = 2.0 * bubble_radius
  bubble = Paper { what: "bubble", center: bubble_center, width: across, height: across }
  for origin in [Point {}] + neighbors {
    others = label_and_tick(origin, lettering.label) + [tag("D4", origin, lettering.name, 20.0)]
    expect touched_by(bubble, others) == []
  }
}

test "no tile with a label can have a drain" {
  for visitor in visitors {
    request = visitor.request
    for wish in request.visits.flat_map(visit => visit.wishes) {
      piece = request.fixed(wish.tile).piece
      expect piece == :bush or (piece is none and not request.tools().has(:drain))
    }
  }
}
