// The visitors, who come up the brook by boat.
import browser
import ../rules/game { Verdict }
import ../rules/shade { Shade }
import ../rules/visitors { Visitor, visitors }
import ./air { drifting }
import ./bush { paint_floret, petal_color }
import ./layout { Point, at }
import ./pen { Pen, block, dot, line, oval, placed, shape }

type Headwear = sun_hat | cap | bun | beret | bowler

// There's a row for each visitor, in the same order.
pub table Look | skin: Literal | hair: Literal | coat: Literal | headwear: Headwear {
  alder        | "#f3cfb3"     | "#e6e3e8"     | "#8f6fc0"     | :sun_hat
  tom          | "#e5b08c"     | "#cfcac2"     | "#6b7f4a"     | :cap
  quill        | "#f6d9c0"     | "#8a4a2c"     | "#3f7f8c"     | :bun
  okafor       | "#8a5a3c"     | "#2a211d"     | "#b5563c"     | :bowler
  wren         | "#d9a577"     | "#3a2a22"     | "#e0a92e"     | :cap
  iris         | "#f3cfb3"     | "#24202b"     | "#c43d55"     | :beret
  pellow       | "#eab394"     | "#b9b2a6"     | "#4a79c9"     | :sun_hat
  vane         | "#f0d2b8"     | "#8d8478"     | "#3a3845"     | :bowler
  hana         | "#edc79d"     | "#24202b"     | "#c9744c"     | :bun
  fenn         | "#b87f57"     | "#4a2c20"     | "#dd6a9e"     | :sun_hat
  marlow       | "#dba07a"     | "#f1eee8"     | "#27406e"     | :cap
  reed         | "#7a4d33"     | "#1f1a18"     | "#5560b8"     | :beret
}

expect Look.all.size == visitors.size

pub fn look_of(visitor: Visitor) -> Look {
  Look.all[visitors.find_where(it => it.name == visitor.name) else panic("a stranger has come")]
}

pub fn paint_portrait(pen: Pen, look: Look, verdict: Verdict?) {
  oval(pen, at(0.0, 52.0), 34.0, 28.0, look.coat)
  shape(pen, [at(-12.0, 25.0), at(12.0, 25.0), at(0.0, 41.0)], "#fbf1dd")
  oval(pen, at(0.0, -3.0), 25.0, 24.0, look.hair)
  oval(pen, at(0.0, 5.0), 20.0, 22.0, look.skin)
  for side in [-1.0, 1.0] {
    dot(pen, at(side * 7.5, 4.0), 2.2, "#241f38")
    dot(pen, at(side * 12.5, 11.0), 4.0, "#e8606040")
  }

  curve = if verdict == :disappointed { 0.04 } else { -0.11 }
  line(pen, [-6.0, -3.0, 0.0, 3.0, 6.0].map(x => at(x, 17.0 + curve * x * x)), 1.8, "#5e2a2a")
  paint_headwear(pen, look)
}

fn paint_headwear(pen: Pen, look: Look) {
  match look.headwear {
    :sun_hat => {
      oval(pen, at(0.0, -14.0), 38.0, 8.0, "#dfbf76")
      block(pen, at(-19.0, -36.0), 38.0, 23.0, "#ecd396", rounding: 9.0)
      block(pen, at(-19.0, -21.0), 38.0, 7.0, look.coat)
    }
    :cap => {
      oval(pen, at(0.0, -19.0), 26.0, 12.0, look.coat)
      oval(pen, at(3.0, -10.0), 22.0, 4.5, "#33303b")
    }
    :bun => {
      dot(pen, at(0.0, -31.0), 11.0, look.hair)
      oval(pen, at(-7.0, -14.0), 15.0, 8.0, look.hair)
      placed(pen, at(17.0, -17.0), size: 2.0, () => paint_floret(pen, look.coat))
    }
    :beret => placed(pen, at(-4.0, -19.0), turn: -0.25, () => {
      oval(pen, Point {}, 28.0, 11.0, look.coat)
      line(pen, [Point {}, at(0.0, -15.0)], 3.0, look.coat)
    })
    :bowler => {
      block(pen, at(-18.0, -39.0), 36.0, 29.0, "#33303b", rounding: 14.0)
      oval(pen, at(0.0, -14.0), 30.0, 5.5, "#33303b")
    }
  }
}

pub fn paint_boat(pen: Pen, look: Look, verdict: Verdict?) {
  oval(pen, at(0.0, 22.0), 72.0, 6.0, "#ffffff50")
  placed(pen, at(0.0, -34.0), size: 0.68, () => paint_portrait(pen, look, verdict))
  shape(pen, [at(-62.0, -3.0), at(70.0, -7.0), at(46.0, 22.0), at(-50.0, 22.0)], "#fbf1dd")
  line(pen, [at(-62.0, -3.0), at(70.0, -7.0)], 6.0, "#a8644c")
  line(pen, [at(-54.0, 11.0), at(54.0, 10.0)], 3.0, look.coat)
  line(pen, [at(4.0, -9.0), at(-34.0, 28.0)], 3.5, "#6c4f3a")
}

pub fn paint_confetti(pen: Pen, seconds: F64) {
  for index, spot in drifting(45, at(10.0, 60.0), seconds) {
    phase = seconds + F64(index)
    color = petal_color(Shade.all[index % Shade.all.size])
    placed(
      pen,
      spot + at(16.0 * phase.sin(), 0.0),
      size: 1.9,
      turn: phase,
      () => paint_floret(pen, color),
    )
  }
}
