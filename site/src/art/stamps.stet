// A bush has hundreds of petals, which is too many to paint on every frame. So each drawing is
// painted once, on a canvas of its own, and is copied from there.
import browser
import ./layout { Point, at, picture_height, picture_width }
import ./pen { Pen }

// The area that a drawing covers, around the pen's origin.
pub data Frame { corner: Point, width: F64, height: F64 }

pub const whole_picture = Frame { corner: Point {}, width: picture_width, height: picture_height }
pub const one_tile = Frame { corner: at(-60.0, -62.0), width: 120.0, height: 134.0 }

// `scale` is how many of the canvas's pixels there are to each of the picture's units.
pub type Stamps { pub readonly scale: F64, sheets: Map<Text, HTMLCanvasElement> = Map() }

pub fn Stamps.new(scale: F64) -> Stamps { Stamps { scale } }

// The name has to say everything that `paint` depends on.
pub fn Stamps.press(edit self, pen: Pen, name: Str, frame: Frame, paint: fn(Pen)) {
  if not @sheets.has(name) {
    sheet = document.create_element("canvas")
    sheet.width = (frame.width * @scale).ceil()
    sheet.height = (frame.height * @scale).ceil()
    sheet_pen = sheet.get_context("2d") else return
    sheet_pen.scale(F64(sheet.width) / frame.width, F64(sheet.height) / frame.height)
    sheet_pen.translate(-frame.corner.x, -frame.corner.y)
    paint(sheet_pen)
    @sheets[name] = sheet
  }

  if @sheets.get(name) is some(sheet) {
    pen.draw_image(sheet, frame.corner.x, frame.corner.y, frame.width, frame.height)
  }
}
