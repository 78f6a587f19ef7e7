// Small pictures for buttons, painted with the same brushes as the hill.
import browser
import ../rules/plot { Plot }
import ../rules/tool { Tool }
import ../rules/use { job_for }
import ./canvases { watched_pen }
import ./ground { paint_ground }
import ./layout { Point, at }
import ./pen { Pen, line, placed, shape }
import ./pieces { paint_piece, paint_terrace }

// Paints on a small canvas that's 100 units wide, with the origin in its middle, and again after
// each wipe.
pub fn keep_painted(canvas: HTMLCanvasElement, paint: fn(Pen)) {
  pen = watched_pen(canvas) else return
  size = at(F64(canvas.width), F64(canvas.height))
  loop {
    wipes = canvases.wipes
    pen.clear_rect(0, 0, size.x, size.y)
    placed(pen, size * 0.5, size: size.x / 100.0, () => paint(pen))
    await until canvases.wipes != wipes
  }
}

pub fn paint_tool(pen: Pen, tool: Tool) {
  bare = Plot {}
  plot = Plot { ..job_for(tool, bare).done_to(bare, bare), flower: :lilac }
  if tool == :trowel {
    placed(pen, Point {}, turn: 0.9, () => paint_trowel(pen))
  } else if plot.piece is not none {
    placed(pen, at(0.0, 8.0), size: 1.05, () => paint_piece(pen, plot, :summer, 0))
  } else {
    placed(pen, at(0.0, -9.0), size: 0.7, () => {
      paint_ground(pen, plot.soil, :summer, 0)
      if plot.terrace is some(side) { paint_terrace(pen, side) }
    })
  }
}

fn paint_trowel(pen: Pen) {
  shape(
    pen,
    [at(-14.0, 0.0), at(14.0, 0.0), at(11.0, 24.0), at(0.0, 42.0), at(-11.0, 24.0)],
    "#b6bfc6",
  )
  shape(pen, [Point {}, at(14.0, 0.0), at(11.0, 24.0), at(0.0, 42.0)], "#8e99a2")
  line(pen, [at(0.0, 8.0), at(0.0, -14.0)], 4.0, "#6f7a82")
  line(pen, [at(0.0, -15.0), at(0.0, -38.0)], 10.0, "#b07a45")
}
