// The pointer on the hill: clicks, and the drags that move a piece.
import browser
import ./art/layout { at, picture_width, tile_under }
import ./rules/hill { Tile }
import ./state
import ./strays

// A press that began on a piece. It's a click until it leaves its tile, and then it lifts the
// piece.
data Grip { pointer_id: Int, tile: Tile, has_left: Bool = false, has_tested: Bool = false }

var grip: Grip? = none

// A browser clicks even after a drag, so a grip does its own clicking, and this turns that one
// away.
var ignores_click = false

pub fn press(event: PointerEvent) {
  was_gripping = @grip is not none
  cancel()
  if event.button == 0 and tile_of(event) is some(tile) and can_grip(tile, event) {
    @grip = Grip { pointer_id: event.id, tile }
  }

  @ignores_click = was_gripping or @grip is not none
}

// A mouse grips even a piece that has to stay, so that dragging it says why and uses no tool. A
// finger there is left to scroll, and a second finger to pinch.
fn can_grip(tile: Tile, event: PointerEvent) -> Bool {
  if state.game.garden.plots[tile].piece is none { return false }
  if not event.touch { return true }
  is_first = browser.event_of(event.handle)?.as<browser.PointerEvent>()?.is_primary == true
  is_first and state.game.request.fixed(tile).piece is none
}

// `touch-action` could only hold the page still for the whole hill, which is much of a phone's
// screen.
pub fn stop_grips_scrolling(canvas: HTMLCanvasElement) {
  canvas.on_touchmove(event => if @grip is not none { event.prevent_default() }, passive: false)
}

pub fn move(event: PointerEvent) {
  if strays.is_stray and @grip is not none { cancel() }
  tile = tile_of(event)
  if @grip is some(grip) and grip.pointer_id == event.id {
    state.point_at(tile)
    if not grip.has_left and tile != grip.tile {
      @grip = Grip { ..grip, has_left: true }
      state.lift(grip.tile)
    }
  } else {
    hover(tile)
  }
}

// Only whatever is carrying a piece may move the cursor.
pub fn hover(tile: Tile?) {
  if state.lifted is none { state.point_at(tile) }
}

pub fn release(event: PointerEvent) {
  if @grip?.pointer_id != event.id { return }
  move(event)
  released = @grip.take() else return
  if released.has_left {
    state.set_down()
  } else if not released.has_tested {
    state.work_on(released.tile)
  }
}

pub fn cancel() {
  @grip = none
  state.put_back()
}

pub fn click(event: PointerEvent) {
  is_meant = not @ignores_click and not strays.is_stray
  if is_meant and tile_of(event) is some(tile) { state.work_on(tile) }
  @ignores_click = false
}

// This is a right click, or a long touch, which may go on to be a drag but isn't a click as well.
pub fn test_soil(event: PointerEvent) {
  if strays.is_stray { return }
  if edit @grip is some(grip) { grip.has_tested = true }
  if tile_of(event) is some(tile) { state.test_soil(tile) }
}

fn tile_of(event: PointerEvent) -> Tile? {
  tile_under(at(event.x, event.y) * (picture_width / event.width))
}
