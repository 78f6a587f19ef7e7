// The things that stand on a tile, each drawn around the tile's center.
import browser
import random { Rng }
import ../rules/calendar { Season }
import ../rules/hill { Side }
import ../rules/plot { Piece, Plot }
import ./bush { paint_bush }
import ./layout { Point, at, direction, front_edge, half_width, riser }
import ./pen { Pen, block, dot, line, oval, scatter, shape }

pub fn paint_piece(pen: Pen, plot: Plot, season: Season, seed: Int) {
  var rng = random.new(seed)
  piece = plot.piece else return
  match piece {
    :bush => paint_bush(pen, plot.flower, season, seed)
    :peat => paint_peat(pen, edit rng)
    :chalk => paint_chalk(pen, edit rng)
    :drain => paint_drain(pen)
    :boulder => paint_boulder(pen, season, edit rng)
  }
}

// An oval around all that's painted for a piece, in any season: how far its middle is above the
// tile's center, and how far it reaches across and down from there.
table oval_around(piece: Piece) -> (F64, F64, F64) {
  :bush    => (9.0, 46.0, 38.0)
  :peat    => (2.0, 44.0, 30.0)
  :chalk   => (2.0, 42.0, 31.0)
  :drain   => (-1.0, 31.0, 21.0)
  :boulder => (1.0, 40.0, 28.0)
}

pub fn covers(piece: Piece, offset: Point) -> Bool {
  (rise, across, down) = oval_around(piece)
  (offset.x / across).hypot((offset.y + rise) / down) <= 1.0
}

// The bed's boards are painted blue, and the wall has pinks on it, as a reminder of what each does.
fn paint_peat(pen: Pen, edit rng: Rng) {
  oval(pen, at(3.0, 17.0), 37.0, 7.0, "#00000026")
  block(pen, at(-32.0, -18.0), 64.0, 36.0, "#39569b", rounding: 4.0)
  block(pen, at(-32.0, -20.0), 64.0, 26.0, "#6a8ad2", rounding: 4.0)
  block(pen, at(-28.0, -17.0), 56.0, 20.0, "#24170f")
  line(pen, [at(-30.0, 12.0), at(30.0, 12.0)], 1.0, "#293f78")
  for index in 0..60 {
    clod = at(scatter(edit rng, 23.0), -10.0 + scatter(edit rng, 9.0))
    oval(pen, clod, 4.5, 3.2, ["#2c1c12", "#3d281a", "#4d3421"][index % 3])
  }

  for _ in 0..9 {
    dot(pen, at(scatter(edit rng, 23.0), -11.0 + scatter(edit rng, 8.0)), 1.8, "#86a04a")
  }
}

fn paint_chalk(pen: Pen, edit rng: Rng) {
  oval(pen, at(3.0, 15.0), 39.0, 7.0, "#00000026")
  for course in 0..3 {
    count = 4 - course
    for index in 0..count {
      corner = at(17.0 * (F64(index) - F64(count) / 2.0), 2.0 - 12.0 * F64(course))
      block(pen, corner - at(0.7, 0.7), 18.4, 14.4, "#a9a292", rounding: 3.0)
      block(pen, corner + at(0.5, 0.5), 16.0, 12.0, "hsl(45 35% {92.0 + scatter(edit rng, 3.0)}%)")
      block(pen, corner + at(0.5, 0.5), 16.0, 4.0, "#ffffff")
    }
  }

  for tuft in [at(-31.0, 13.0), at(27.0, 1.0), at(-9.0, -23.0)] {
    oval(pen, tuft, 6.5, 3.0, "#5c9a57")
    for x in [-4.5, 0.0, 4.5] { dot(pen, tuft + at(x, x.abs() / 2.0 - 4.5), 2.4, "#ee5d9c") }
  }
}

fn paint_drain(pen: Pen) {
  oval(pen, at(0.0, 3.0), 29.0, 19.0, "#6f7478")
  oval(pen, Point {}, 29.0, 18.0, "#b8bcbb")
  oval(pen, Point {}, 22.0, 12.5, "#1b242c")
  for (x, reach) in [(-14.0, 9.0), (-7.0, 11.5), (0.0, 12.0), (7.0, 11.5), (14.0, 9.0)] {
    line(pen, [at(x, -reach), at(x, reach)], 2.6, "#818b92")
  }
}

fn paint_boulder(pen: Pen, season: Season, edit rng: Rng) {
  peak = at(scatter(edit rng, 10.0), -24.0)
  body = [at(-27.0, 10.0), at(-20.0, -13.0), peak, at(21.0, -11.0), at(28.0, 10.0), at(2.0, 16.0)]
  oval(pen, at(4.0, 15.0), 35.0, 9.0, "#00000026")
  shape(pen, body, "#757c80")
  line(pen, body, 6.0, "#757c80", is_closed: true)
  shape(pen, [at(-28.0, 8.0), at(-21.0, -14.0), peak, at(8.0, -4.0), at(-4.0, 13.0)], "#979fa0")
  oval(pen, peak + at(-2.0, 3.0), 12.0, 5.5, if season == :winter { "#ffffff" } else { "#7fa058" })
  oval(pen, at(26.0, 16.0), 7.0, 5.0, "#979fa0")
}

// A dry stone wall along the closed side, and a spout on the side that it spills to.
pub fn paint_terrace(pen: Pen, spills: Side) {
  var rng = random.new(5)
  pen.save()
  pen.scale(-direction(spills), 1)
  paint_spout(pen)

  // From here on, x runs along the tile's edge.
  slope = (front_edge(half_width) - front_edge(0.0)) / half_width
  pen.transform(1, slope, 0, 1, 0, front_edge(0.0))
  block(pen, at(-1.0, -11.0), half_width + 2.0, riser + 11.0, "#494b50")
  for course in 0..4 {
    joints = if course % 2 == 0 { [0.0, 14.0, 33.0, 50.0] } else { [0.0, 20.0, 38.0, 50.0] }
    for index in 0..3 {
      stone = "hsl(220 7% {74.0 - 6.0 * F64(course) + scatter(edit rng, 5.0)}%)"
      width = joints[index + 1] - joints[index] - 1.0
      block(pen, at(joints[index] + 0.5, F64(course) * 9.0 - 10.0), width, 8.0, stone)
    }
  }

  pen.restore()
}

fn paint_spout(pen: Pen) {
  channel = [at(-19.0, 21.0), at(-31.0, 46.0)]
  line(pen, channel, 13.0, "#494b50")
  line(pen, channel, 11.0, "#b6bac2")
  line(pen, channel, 5.0, "#5f8fa3")
}
