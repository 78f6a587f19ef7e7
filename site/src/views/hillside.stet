// The canvas, and the pointer on it.
import browser
import ../art/layout { at, picture_height, picture_width, tile_under }
import ../art/scene { Scene, paint_scene }
import ../art/stamps { Stamps }
import ../rules/hill { Tile }
import ../state
import ../words

live scene = Scene {
  game: state.game,
  forecast: state.forecast,
  shows_forecast: state.shows_forecast,
  cursor: state.cursor,
  tested: state.tested,
}

pub view Hillside() {
  <figure>
    <canvas
      id="hillside"
      aria-label="The hillside"
      class.on-tile={state.cursor is not none}
      on.mount={await animate(element)}
      on.pointermove={state.point_at(tile_of(event))}
      on.pointerleave={state.point_at(none)}
      on.click={if tile_of(event) is some(tile) { state.work_on(tile) }}
      on.contextmenu.prevent={if tile_of(event) is some(tile) { state.test_soil(tile) }}
    ></canvas>
    <figcaption aria-live="polite">
      if state.cursor is some(tile) {
        <span>{words.tile(state.game.garden, tile)}</span>
      } else if state.shows_forecast and state.forecast is some(forecast) {
        <span>"The soil in {forecast.garden.season().name}, and the drops on their way"</span>
      }
    </figcaption>
  </figure>
}

fn tile_of(event: PointerEvent) -> Tile? {
  tile_under(at(event.x, event.y) * (picture_width / event.width))
}

fn animate(canvas: HTMLCanvasElement) {
  pen = canvas.get_context("2d") else return
  var stamps = Stamps(0.0)
  loop {
    _ = await Window.next_frame()
    scale = sharp_scale(canvas)
    if scale != stamps.scale {
      stamps = Stamps(scale)
      canvas.width = (picture_width * scale).round()
      canvas.height = (picture_height * scale).floor()
      pen.scale(scale, scale)
    }

    paint_scene(pen, edit stamps, @scene)
  }
}

// Stamps land between pixels, so a coarse screen gets a finer canvas to keep the petals sharp.
fn sharp_scale(canvas: HTMLCanvasElement) -> F64 {
  pixels = F64(canvas.client_width) * max(window.device_pixel_ratio, 1.75)
  pixels.round().clamp(200.0, 2200.0) / picture_width
}
