// Clouds, rain and whatever the season blows about. Each thing's place is worked out from the time,
// so there's nothing to keep between frames.
import browser
import math { pi }
import random
import ../rules/calendar { Season }
import ./layout { Point, at, picture_height, picture_width }
import ./pen { Pen, block, faded, line, oval, placed }

// Where some things are, if they drift at about this velocity and wrap around the picture's edges.
pub fn drifting(count: Size, velocity: Point, seconds: F64) -> List<Point> {
  var rng = random.new(count)
  List.filled_by(count, _ => {
    start = at(rng.float() * picture_width, rng.float() * picture_height)
    spot = start + velocity * (seconds * (0.7 + 0.6 * rng.float()))
    at(
      spot.x.floor_mod(picture_width + 200.0) - 100.0,
      spot.y.floor_mod(picture_height + 20.0) - 10.0,
    )
  })
}

pub fn paint_clouds_and_ripples(pen: Pen, seconds: F64) {
  for (start, y, size) in [(450.0, 42.0, 0.9), (790.0, 30.0, 0.65), (1130.0, 48.0, 1.1)] {
    x = (start + 6.0 * seconds).floor_mod(picture_width + 200.0) - 100.0
    placed(pen, at(x, y), size: size, () => paint_cloud(pen))
  }

  for spot in drifting(22, at(16.0, 0.0), seconds) {
    ripple = at(spot.x, 672.0 + spot.y * 0.07)
    line(pen, [ripple, ripple + at(26.0, 0.0)], 2.0, "#ffffff48")
  }
}

fn paint_cloud(pen: Pen) {
  pen.fill_style = "#ffffffa8"
  pen.begin_path()
  for (x, radius) in [(-42.0, 16.0), (-14.0, 29.0), (18.0, 23.0), (44.0, 13.0)] {
    pen.arc(x, 4, radius, pi, 0)
  }

  pen.fill()
}

pub fn paint_breeze(pen: Pen, season: Season, seconds: F64) {
  (count, velocity) = match season {
    :summer => (5, at(20.0, -7.0))
    :winter => (70, at(-7.0, 26.0))
    else => (16, at(30.0, 24.0))
  }

  for index, spot in drifting(count, velocity, seconds) {
    phase = seconds + F64(index)
    placed(
      pen,
      spot + at(14.0 * phase.sin(), 7.0 * (1.9 * phase).sin()),
      turn: phase.cos(),
      () => match season {
        :summer => paint_butterfly(pen, phase)
        :autumn => oval(pen, Point {}, 6.0, 3.0, "#d9772f")
        :winter => oval(pen, Point {}, 2.3, 2.3, "#ffffffd8")
        :spring => oval(pen, Point {}, 4.0, 2.4, "#fff0f2")
      },
    )
  }
}

fn paint_butterfly(pen: Pen, phase: F64) {
  spread = 1.2 + 3.4 * (7.0 * phase).cos().abs()
  for side in [-1.0, 1.0] {
    oval(pen, at(side * spread, -2.0), spread, 4.5, "#fff3a8")
    oval(pen, at(side * spread * 0.7, 3.5), spread * 0.7, 3.0, "#f6cf57")
  }

  line(pen, [at(0.0, -4.0), at(0.0, 5.0)], 1.4, "#55402f")
}

pub fn paint_rain(pen: Pen, progress: F64, seconds: F64) {
  faded(pen, 1.4 * (pi * progress).sin(), () => {
    block(pen, Point {}, picture_width, picture_height, "#2c3c6038")
    for drop in drifting(150, at(-170.0, 850.0), seconds) {
      line(pen, [drop, drop + at(-5.0, 25.0)], 1.5, "#eaf4ff98")
    }
  })
}
