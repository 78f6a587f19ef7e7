// The canvas.
import browser
import ../art/layout { picture_height, picture_width }
import ../art/scene { paint_land, paint_plots }
import ../art/stamps { Stamps }
import ../rules/visitors { own_hill }

pub view Hillside() {
  <canvas id="hillside" aria-label="The hillside" on.mount={await animate(element)}></canvas>
}

fn animate(canvas: HTMLCanvasElement) {
  pen = canvas.get_context("2d") else return
  var stamps = Stamps(0.0)
  loop {
    _ = await Window.next_frame()
    scale = sharp_scale(canvas)
    if scale != stamps.scale {
      stamps = Stamps(scale)
      canvas.width = (picture_width * scale).round()
      canvas.height = (picture_height * scale).floor()
      pen.scale(scale, scale)
    }

    paint_land(pen, edit stamps, own_hill.garden)
    paint_plots(pen, edit stamps, own_hill.garden)
  }
}

// A pixel of canvas for each of the screen's, within what's sensible to keep in memory.
fn sharp_scale(canvas: HTMLCanvasElement) -> F64 {
  (F64(canvas.client_width) * window.device_pixel_ratio).round().clamp(200.0, 2400.0)
    / picture_width
}
