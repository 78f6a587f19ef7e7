// Tells the presses that were meant for the hill from those that only landed on it: the rest of a
// double click that began on something in front of it, and a touch that stops the page gliding.
import browser

// These are in milliseconds. A page that's gliding scrolls in every frame.
const double_press_time = 500.0
const glide_time = 100.0

// How many pixels apart the halves of a double press may be.
const mouse_reach = 4.0
const finger_reach = 40.0

// Whether the latest press was meant for something else. That's only settled after the hill has
// heard it go down, so ask just before acting on it.
pub var is_stray = false

// How the press before that one ended, if it was a stray.
var last_stray: PointerEvent? = none
var last_scroll: F64? = none

// These two hear every press on the page.
pub fn press(event: PointerEvent) {
  native = browser.event_of(event.handle)?.as<browser.PointerEvent>() else return
  if not native.is_primary { return }
  is_on_hill = native.target?.as<Element>()?.id == "hillside"
  @is_stray = not is_on_hill or follows_stray(event) or stops_glide(event)
}

pub fn release(event: PointerEvent) {
  @last_stray = if @is_stray { some(event) } else { none }
}

pub fn watch(hill: HTMLCanvasElement) {
  window.on_scroll(_ => @last_scroll = window.performance.now())

  // The browser knows how slow this person's double clicks may be. It also knows of a glide that a
  // busy page hasn't heard of yet, and won't let the page cancel the touch that stops one.
  hill.on_mousedown(event => if event.detail > 1 and @last_stray is not none { @is_stray = true })
  hill.on_touchstart(event => if not event.cancelable { @is_stray = true }, passive: false)
}

fn follows_stray(event: PointerEvent) -> Bool {
  earlier = @last_stray else return false
  gap = (event.client_x - earlier.client_x).hypot(event.client_y - earlier.client_y)
  reach = if is_mouse(event) { mouse_reach } else { finger_reach }
  gap <= reach and event.time_stamp - earlier.time_stamp < double_press_time
}

fn stops_glide(event: PointerEvent) -> Bool {
  scrolled = @last_scroll else return false
  not is_mouse(event) and event.time_stamp - scrolled < glide_time
}

fn is_mouse(event: PointerEvent) -> Bool { not event.touch and not event.pen }
