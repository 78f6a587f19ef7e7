// When the browser's graphics restart, it wipes each canvas that they held, even one that's out of
// sight, and resets its pen.
import browser
import ./pen { Pen }

// All that has been painted is stale whenever this changes.
pub var wipes = 0

// Call this once for each canvas, which is then kept for as long as the caller's task runs.
pub fn watched_pen(canvas: HTMLCanvasElement) -> Pen? {
  canvas.on_contextrestored(_ => count_wipe())
  canvas.get_context("2d")
}

// The canvases come back one by one, and painting them all after each would take seconds.
action count_wipe() {
  restart if running

  await sleep(50ms)
  @wipes += 1
}
