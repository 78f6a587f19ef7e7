// Tells the presses that were meant for the hill from those that only landed on it: the rest of a
// double click that began on something in front of it, and a touch that stops the page gliding.
import browser

// These are in milliseconds. A page that's gliding scrolls in every frame.
const double_press_time = 500.0
const glide_time = 100.0

// How many pixels apart the halves of a double press may be.
const mouse_reach = 4.0
const finger_reach = 40.0

// The signs that a press wasn't meant for the hill.
data Signs { is_off_hill: Bool = false, follows_stray: Bool = false, stops_glide: Bool = false }

var latest = Signs {}

// Whether the latest press is a stray. The browser can give a sign just after the hill has heard
// the press go down, so ask again before acting on it.
pub live is_stray = @latest.is_off_hill or @latest.follows_stray or @latest.stops_glide

data Release { x: F64, y: F64, time: F64 }

// How the press before that one ended, if it was a stray.
var last_stray: Release? = none
var last_scroll: F64? = none

// The hill calls this as a press goes down on it.
pub fn judge(event: PointerEvent) {
  @latest = Signs { follows_stray: follows_stray(event), stops_glide: stops_glide(event) }
}

pub fn watch(hill: HTMLCanvasElement) {
  // Every press is off the hill until the hill hears it. A handler in the page's markup wouldn't
  // hear one in a dialog.
  window.on_pointerdown(
    event => if event.is_primary { @latest = Signs { is_off_hill: true } },
    capture: true,
  )
  window.on_pointerup(event => note_release(event), capture: true)
  window.on_scroll(_ => @last_scroll = window.performance.now())

  // The browser knows how slow this person's double clicks may be.
  hill.on_mousedown(event => if event.detail > 1 and @last_stray is not none {
    @latest.follows_stray = true
  })

  // It also knows of a glide that a busy page hasn't heard of yet, and won't let the page cancel
  // the touch that stops one.
  hill.on_touchstart(
    event => if not event.cancelable { @latest.stops_glide = true },
    passive: false,
  )
}

fn note_release(event: browser.PointerEvent) {
  release = Release { x: event.client_x, y: event.client_y, time: window.performance.now() }
  @last_stray = if @is_stray { some(release) } else { none }
}

fn follows_stray(event: PointerEvent) -> Bool {
  earlier = @last_stray else return false
  gap = (event.client_x - earlier.x).hypot(event.client_y - earlier.y)
  reach = if is_mouse(event) { mouse_reach } else { finger_reach }
  gap <= reach and event.time_stamp - earlier.time < double_press_time
}

fn stops_glide(event: PointerEvent) -> Bool {
  scrolled = @last_scroll else return false
  not is_mouse(event) and event.time_stamp - scrolled < glide_time
}

fn is_mouse(event: PointerEvent) -> Bool { not event.touch and not event.pen }
