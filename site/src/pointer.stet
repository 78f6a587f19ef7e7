// The pointer on the hill: clicks, and the drags that move a piece.
import browser
import ./art/layout { Point, at, picture_width }
import ./art/plots { tile_seen_at }
import ./hand
import ./rules/hill { Tile }
import ./state
import ./strays

// What a press can still come to. The browser's own clicks are no guide, since one follows even a
// drag.
type Course = click | click_or_drag | drag_or_nothing | drag | nothing

// It's a click until it leaves its tile, and then it's a drag if it has hold of a piece.
table Course.after_leaving(self) -> Course {
  :click_or_drag or :drag_or_nothing or :drag => :drag
  :click or :nothing                          => :nothing
}

// Once it has tested the soil, it may go on to be a drag, but it isn't a click as well.
table Course.after_testing(self) -> Course {
  :click_or_drag or :drag_or_nothing => :drag_or_nothing
  :drag                              => :drag
  :click or :nothing                 => :nothing
}

fn Course.grips(self) -> Bool { self is :click_or_drag | :drag_or_nothing | :drag }

data Press { pointer_id: Int, tile: Tile, course: Course }

var current: Press? = none

// Where the pointer is, and the tile that was there when it came.
var resting: (Point, Tile?)? = none

pub fn press(event: PointerEvent) {
  pressed = tile_of(point_of(event))
  cancel()

  // A second finger is left to pinch.
  if browser.event_of(event.handle)?.as<browser.PointerEvent>()?.is_primary != true { return }
  strays.judge(event)
  if event.button == 0 and pressed is some(tile) {
    course: Course = if can_grip(tile, event) { :click_or_drag } else { :click }
    @current = Press { pointer_id: event.id, tile, course }
  }
}

pub fn slide(event: PointerEvent) {
  cancel_if_stray()
  follow(event)
}

pub fn release(event: PointerEvent) {
  if @current?.pointer_id != event.id { return }
  cancel_if_stray()
  follow(event)
  released = @current.take() else return
  match released.course {
    :click | :click_or_drag => hand.click(released.tile)
    :drag => hand.set_down()
    :drag_or_nothing | :nothing => {}
  }
}

// This is a right click, or a long touch.
pub fn test_soil(event: PointerEvent) {
  if strays.is_stray { return }
  if edit @current is some(current) { current.course = current.course.after_testing() }
  if tile_of(point_of(event)) is some(tile) { hand.test_soil(tile) }
}

pub fn cancel() {
  @current = none
  hand.put_back()
}

// A press may not be known for a stray as it goes down, so this is asked each time that it goes on.
fn cancel_if_stray() {
  if strays.is_stray and @current is not none { cancel() }
}

// Takes the cursor to where the pointer now is, and the press too if it's this pointer's.
fn follow(event: PointerEvent) {
  point = point_of(event)
  hover(point)
  if @current is some(before) and before.pointer_id == event.id {
    has_left = tile_of(point) != before.tile
    course = if has_left { before.course.after_leaving() } else { before.course }
    @current = Press { ..before, course }
    if course == :drag and before.course != :drag { hand.lift(before.tile) }
    if course.grips() { hand.point_at(tile_of(point)) }
  }
}

// A mouse grips even a piece that has to stay, so that dragging it says why. A finger there is left
// to scroll.
fn can_grip(tile: Tile, event: PointerEvent) -> Bool {
  if state.game.garden.plots[tile].piece is none { return false }
  not event.touch or state.game.request.fixed(tile).piece is none
}

// `touch-action` could only hold the page still for the whole hill, which is much of a phone's
// screen.
pub fn stop_grips_scrolling(canvas: HTMLCanvasElement) {
  canvas.on_touchmove(
    event => if @current?.course.grips() == true { event.prevent_default() },
    passive: false,
  )
}

// Only whatever is carrying a piece may move the cursor.
fn hover(point: Point) {
  tile = tile_of(point)
  @resting = (point, tile)
  if hand.lifted is none { hand.point_at(tile) }
}

pub fn leave() {
  @resting = none
  if hand.lifted is none { hand.point_at(none) }
}

// A piece can come or go under a mouse that's still. The cursor follows, unless the keys have it.
task keep_cursor_true {
  restart on state.game, hand.lifted

  if @resting is some((point, tile)) and tile == hand.cursor { hover(point) }
}

fn point_of(event: PointerEvent) -> Point { at(event.x, event.y) * (picture_width / event.width) }

fn tile_of(point: Point) -> Tile? { tile_seen_at(point, state.game.garden, hand.lifted?.from) }
