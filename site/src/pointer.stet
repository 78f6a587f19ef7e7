// The pointer on the hill: clicks, and the drags that move a piece.
import browser
import ./art/layout { Point, at, picture_width }
import ./art/plots { tile_seen_at }
import ./hand
import ./rules/hill { Tile }
import ./state
import ./strays

// A press is a click until it leaves its tile, and then it lifts any piece that it grips. The
// browser's own clicks are no guide, since one follows even a drag.
data Press {
  pointer_id: Int,
  tile: Tile,
  grips: Bool,
  has_left: Bool = false,
  has_tested: Bool = false,
}

var held: Press? = none

// Where the pointer is, and the tile that was there when it came.
var resting: (Point, Tile?)? = none

pub fn press(event: PointerEvent) {
  pressed = tile_of(point_of(event))
  cancel()

  // A second finger is left to pinch.
  if browser.event_of(event.handle)?.as<browser.PointerEvent>()?.is_primary != true { return }
  strays.judge(event)
  if event.button == 0 and pressed is some(tile) {
    @held = Press { pointer_id: event.id, tile, grips: can_grip(tile, event) }
  }
}

// A mouse grips even a piece that has to stay, so that dragging it says why. A finger there is left
// to scroll.
fn can_grip(tile: Tile, event: PointerEvent) -> Bool {
  if state.game.garden.plots[tile].piece is none { return false }
  not event.touch or state.game.request.fixed(tile).piece is none
}

// `touch-action` could only hold the page still for the whole hill, which is much of a phone's
// screen.
pub fn stop_grips_scrolling(canvas: HTMLCanvasElement) {
  canvas.on_touchmove(event => if @held?.grips == true { event.prevent_default() }, passive: false)
}

pub fn slide(event: PointerEvent) {
  if strays.is_stray and @held is not none { cancel() }
  point = point_of(event)
  hover(point)
  if @held is some(held) and held.pointer_id == event.id {
    if not held.has_left and tile_of(point) != held.tile {
      @held = Press { ..held, has_left: true }
      if held.grips { hand.lift(held.tile) }
    }

    if held.grips { hand.point_at(tile_of(point)) }
  }
}

// Only whatever is carrying a piece may move the cursor.
fn hover(point: Point) {
  tile = tile_of(point)
  @resting = (point, tile)
  if hand.lifted is none { hand.point_at(tile) }
}

pub fn leave() {
  @resting = none
  if hand.lifted is none { hand.point_at(none) }
}

// A piece can come or go under a mouse that's still. The cursor follows, unless the keys have it.
task keep_cursor_true {
  restart on state.game, hand.lifted

  if @resting is some((point, tile)) and tile == hand.cursor { hover(point) }
}

pub fn release(event: PointerEvent) {
  if @held?.pointer_id != event.id { return }
  slide(event)
  released = @held.take() else return
  if released.has_left {
    if released.grips { hand.set_down() }
  } else if not released.has_tested {
    hand.click(released.tile)
  }
}

pub fn cancel() {
  @held = none
  hand.put_back()
}

// This is a right click, or a long touch, which may go on to be a drag but isn't a click as well.
pub fn test_soil(event: PointerEvent) {
  if strays.is_stray { return }
  if edit @held is some(held) { held.has_tested = true }
  if tile_of(point_of(event)) is some(tile) { hand.test_soil(tile) }
}

fn point_of(event: PointerEvent) -> Point { at(event.x, event.y) * (picture_width / event.width) }

fn tile_of(point: Point) -> Tile? { tile_seen_at(point, state.game.garden, hand.lifted?.from) }
