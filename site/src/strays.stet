// Tells the presses that were meant for the hill from those that only landed on it: the rest of a
// double click that began on something in front of it, and a touch that stops the page gliding.
import browser

// These are in milliseconds. A page that's gliding scrolls in every frame.
const double_press_time = 500.0
const glide_time = 100.0

// How many pixels apart the halves of a double press may be.
const mouse_reach = 4.0
const finger_reach = 40.0

// Whether the latest press was meant for something else. This can still turn true just after the
// hill has heard it go down, so ask before acting on it.
pub var is_stray = false

data Release { x: F64, y: F64, time: F64 }

// How the press before that one ended, if it was a stray.
var last_stray: Release? = none
var last_scroll: F64? = none

// Every press is a stray unless the hill hears it, and passes it here.
pub fn judge(event: PointerEvent) { @is_stray = follows_stray(event) or stops_glide(event) }

pub fn watch(hill: HTMLCanvasElement) {
  // A handler in the page's markup wouldn't hear a press in a dialog.
  window.on_pointerdown(event => if event.is_primary { @is_stray = true }, capture: true)
  window.on_pointerup(event => note_release(event), capture: true)
  window.on_scroll(_ => @last_scroll = window.performance.now())

  // The browser knows how slow this person's double clicks may be. It also knows of a glide that a
  // busy page hasn't heard of yet, and won't let the page cancel the touch that stops one.
  hill.on_mousedown(event => if event.detail > 1 and @last_stray is not none { @is_stray = true })
  hill.on_touchstart(event => if not event.cancelable { @is_stray = true }, passive: false)
}

fn note_release(event: browser.PointerEvent) {
  release = Release { x: event.client_x, y: event.client_y, time: window.performance.now() }
  @last_stray = if @is_stray { some(release) } else { none }
}

fn follows_stray(event: PointerEvent) -> Bool {
  earlier = @last_stray else return false
  gap = (event.client_x - earlier.x).hypot(event.client_y - earlier.y)
  reach = if is_mouse(event) { mouse_reach } else { finger_reach }
  gap <= reach and event.time_stamp - earlier.time < double_press_time
}

fn stops_glide(event: PointerEvent) -> Bool {
  scrolled = @last_scroll else return false
  not is_mouse(event) and event.time_stamp - scrolled < glide_time
}

fn is_mouse(event: PointerEvent) -> Bool { not event.touch and not event.pen }
