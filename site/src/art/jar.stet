// A jar of cabbage juice. It runs the other way from the flowers: red in acid, and green in lime.
import browser
import ../rules/shade { shade_for }
import ./layout { at }
import ./pen { Pen, block, dot, line, oval }

pub table Juice | color: Literal {
  red           | "#d92f3f"
  magenta       | "#c23a96"
  purple        | "#6b3fa8"
  teal          | "#238a9e"
  green         | "#45a650"
}

pub fn juice_for(reading: Int) -> Juice {
  match shade_for(reading) {
    :blue => :red
    :sky => :magenta
    :lilac => :purple
    :blush => :teal
    :pink => :green
  }
}

pub fn paint_jar(pen: Pen, juice: Juice) {
  oval(pen, at(2.0, 32.0), 26.0, 5.0, "#00000026")
  block(pen, at(-23.5, -25.5), 47.0, 59.0, "#8fa6b2", rounding: 12.0)
  block(pen, at(-22.0, -24.0), 44.0, 56.0, "#eef7fa", rounding: 11.0)
  block(pen, at(-19.0, -10.0), 38.0, 39.0, juice.color, rounding: 8.0)
  block(pen, at(-18.0, -34.0), 36.0, 10.0, "#b98d54", rounding: 3.0)
  line(pen, [at(-13.0, -2.0), at(-13.0, 19.0)], 3.5, "#ffffff70")
  for bubble in [at(9.0, 0.0), at(3.0, 10.0), at(11.0, 18.0)] { dot(pen, bubble, 2.2, "#ffffff55") }
}
