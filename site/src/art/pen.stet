// The few shapes that everything is drawn with.
import browser
import math { tau }
import random { Rng }
import ./layout { Point }

pub type Pen = CanvasRenderingContext2D

pub fn oval(pen: Pen, center: Point, across: F64, down: F64, color: Str) {
  pen.fill_style = color
  pen.begin_path()
  pen.ellipse(center.x, center.y, across, down, 0, 0, tau)
  pen.fill()
}

pub fn dot(pen: Pen, center: Point, radius: F64, color: Str) {
  oval(pen, center, radius, radius, color)
}

pub fn block(pen: Pen, corner: Point, width: F64, height: F64, color: Str, rounding: F64 = 2.0) {
  pen.fill_style = color
  pen.begin_path()
  pen.round_rect(corner.x, corner.y, width, height, [rounding])
  pen.fill()
}

pub fn shape(pen: Pen, corners: [Point], color: Str) {
  follow(pen, corners)
  pen.fill_style = color
  pen.fill()
}

pub fn line(pen: Pen, points: [Point], width: F64, color: Str, is_closed: Bool = false) {
  follow(pen, points)
  if is_closed { pen.close_path() }
  pen.line_cap = :round
  pen.line_join = :round
  pen.line_width = width
  pen.stroke_style = color
  pen.stroke()
}

fn follow(pen: Pen, points: [Point]) {
  pen.begin_path()
  for point in points { pen.line_to(point.x, point.y) }
}

// Paints with the origin moved to a point, and then puts the pen back as it was.
pub fn placed(pen: Pen, origin: Point, paint: fn(), size: F64 = 1.0, turn: F64 = 0.0) {
  pen.save()
  pen.translate(origin.x, origin.y)
  pen.rotate(turn)
  pen.scale(size, size)
  paint()
  pen.restore()
}

pub fn faded(pen: Pen, opacity: F64, paint: fn()) {
  if opacity <= 0.0 { return }
  pen.save()
  pen.global_alpha = min(opacity, 1.0)
  paint()
  pen.restore()
}

// A number within `reach` of zero. Drawings use fixed seeds, so they come out the same each time.
pub fn scatter(edit rng: Rng, reach: F64) -> F64 { (rng.float() * 2.0 - 1.0) * reach }
