// The canvas, and its caption.
import browser
import ../answer
import ../art/canvases { watched_pen }
import ../art/layout { picture_height, picture_width }
import ../art/motion { Motion }
import ../art/pen { Pen }
import ../art/people { look_of }
import ../art/scene { Scene, paint_scene }
import ../art/stamps { Stamps }
import ../hand
import ../keys
import ../overlays
import ../pointer
import ../rules/ticks { complaint }
import ../state
import ../strays
import ../words
import ./postcard

// The tiles that the visitor's card names, in an answer or a complaint.
live named = {
  var tiles = copy answer.named
  if complaint(state.game) is some(wish) and not tiles.has(wish.tile) { tiles.push(wish.tile) }
  tiles
}

live scene = Scene {
  game: state.game,
  visitor: state.visitor.map(look_of),
  forecast: state.forecast,
  shows_forecast: overlays.shows_forecast,
  prospect: if postcard.is_posing { none } else { overlays.prospect },
  cursor: hand.cursor,
  tested: hand.tested,
  lifted: hand.lifted?.from,
  ghosts: answer.ghosts + hand.ghosts,
  named: if postcard.is_posing { [] } else { @named },
}

pub view Hillside() {
  <figure>
    <div
      id="hill"
      class="frame"
      role="application"
      aria-label="The hillside. The arrow keys choose a tile, Enter uses your tool, and M lifts a piece."
      tabindex="0"
      on.keydown={keys.press_on_hill(event)}
      on.blur={
        hand.put_back()
        hand.point_at(none)
      }
    >
      <Picture/>
    </div>
    <figcaption aria-live="polite">
      if hand.cursor is some(tile) {
        <span>
          {words.tile(state.game.garden, tile)}
          if hand.lifted is some(piece) {
            {words.carrying(piece.tool, piece.from)}
          } else if overlays.prospect is some(prospect) {
            {words.bloom(prospect, tile)}
          }
        </span>
      } else if overlays.prospect is some(prospect) {
        <span>"Looking ahead: what will bloom in {words.date(prospect.garden.rains)}"</span>
      } else if overlays.shows_forecast and state.forecast is some(forecast) {
        <span>"The soil in {forecast.garden.season().name}, and the drops on their way"</span>
      }
    </figcaption>
  </figure>
}

view Picture() {
  <canvas
    id="hillside"
    role="presentation"
    class.on-tile={hand.cursor is not none}
    class.carrying={hand.lifted is not none}
    on.mount={
      pointer.stop_grips_scrolling(element)
      strays.watch(element)
      await animate(element)
    }
    on.pointerdown={pointer.press(event)}
    on.pointermove={pointer.slide(event)}
    on.pointerup={pointer.release(event)}
    on.pointercancel={pointer.cancel()}
    on.pointerleave={pointer.leave()}
    on.contextmenu.prevent={pointer.test_soil(event)}
  ></canvas>
}

// For someone who prefers less motion, the picture is still, and is only painted when it changes.
fn animate(canvas: HTMLCanvasElement) {
  pen = watched_pen(canvas) else return
  var stamps = Stamps(), motion = Motion(), shown = @scene, wipes = canvases.wipes
  var last_frame = await Window.next_frame()
  loop {
    now = await Window.next_frame()
    is_still = Window.matches_media("(prefers-reduced-motion: reduce)")
    has_moved = motion.seconds > 0.0
    scale = sharp_scale(canvas)
    is_blank = scale != stamps.scale or wipes != canvases.wipes
    if is_blank { start_afresh(pen, edit stamps, scale) }
    is_stale = is_blank or shown != @scene or has_moved
    if shown.game != @scene.game {
      motion.notice(shown.game, state.timeline.shown.arrived, @scene.game)
    }

    if is_still { motion = Motion() } else { motion.advance((now - last_frame) / 1000.0) }
    if is_stale { paint_scene(pen, edit stamps, @scene, motion) }
    shown = @scene
    wipes = canvases.wipes
    last_frame = now
  }
}

// Giving the canvas a size wipes it, and resets its pen.
fn start_afresh(pen: Pen, edit stamps: Stamps, scale: F64) {
  stamps.renew(scale)
  pen.canvas.width = (picture_width * scale).round()
  pen.canvas.height = (picture_height * scale).floor()
  pen.scale(scale, scale)
}

// Stamps land between pixels, so a coarse screen gets a finer canvas to keep the petals sharp.
fn sharp_scale(canvas: HTMLCanvasElement) -> F64 {
  pixels = F64(canvas.client_width) * max(window.device_pixel_ratio, 1.75)
  pixels.round().clamp(200.0, 2200.0) / picture_width
}
