// A bush has hundreds of petals, which is too many to paint on every frame. So each drawing is
// painted once, on a canvas of its own, and is copied from there.
import browser
import ./canvases { watched_pen }
import ./layout { Point, at, picture_height, picture_width }
import ./pen { Pen }

// The area that a drawing covers, around the pen's origin.
pub data Frame { corner: Point, width: F64, height: F64 }

pub const whole_picture = Frame { corner: Point {}, width: picture_width, height: picture_height }
pub const one_tile = Frame { corner: at(-60.0, -62.0), width: 120.0, height: 134.0 }

// `scale` is how many of the canvas's pixels there are to each of the picture's units.
pub type Stamps {
  pub readonly scale: F64 = 0.0,
  sheets: Map<Text, Pen> = Map(),
  painted: Set<Text> = Set(),
}

pub fn Stamps.new() -> Stamps { Stamps {} }

// Has each drawing painted again when it's next needed, on the sheet that it has.
pub fn Stamps.renew(edit self, scale: F64) {
  @scale = scale
  @painted = Set()
}

// The name has to say everything that `paint` depends on.
pub fn Stamps.press(edit self, pen: Pen, name: Str, frame: Frame, paint: fn(Pen)) {
  if not @sheets.has(name) {
    @sheets[name] = watched_pen(document.create_element("canvas")) else return
  }

  sheet = @sheets.get(name) else return
  if not @painted.has(name) {
    sheet.canvas.width = (frame.width * @scale).ceil()
    sheet.canvas.height = (frame.height * @scale).ceil()
    sheet.scale(F64(sheet.canvas.width) / frame.width, F64(sheet.canvas.height) / frame.height)
    sheet.translate(-frame.corner.x, -frame.corner.y)
    paint(sheet)
    @painted.add(name)
  }

  pen.draw_image(sheet.canvas, frame.corner.x, frame.corner.y, frame.width, frame.height)
}
