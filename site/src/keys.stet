// The keyboard: shortcuts for the whole page, and the arrow keys on the hill.
import widgets/shortcuts { Command }
import widgets/toasts
import ./hand { Hand }
import ./overlays
import ./rules/hill { Row, Tile, place_of, row_of, row_width, tile_at, tile_named }
import ./state
import ./views/shed { name_of }
import ./words

pub type Shortcut = rain | season_before | forecast | look_ahead | undo | lift | pick_up(Hand)

pub live commands: List<Command<Shortcut>> = {
  var all: List<Command<Shortcut>> = [
    Command { id: :rain, label: "Let it rain", keys: "r" },
    Command { id: :season_before, label: "The season before", keys: "b" },
    Command { id: :forecast, label: "Forecast", keys: "f" },
    Command { id: :look_ahead, label: "Look ahead", keys: "l" },
    Command { id: :undo, label: "Undo", keys: "mod+z" },
    Command { id: :lift, label: "Lift a piece, to move it", keys: "m" },
  ]
  for index, choice in hand.choices {
    keys = if choice == :tester { "t" } else { "{index + 1}" }
    all.push(Command { id: :pick_up(choice), label: name_of(choice), keys })
  }

  all
}

var listener = shortcuts.Listener()

pub fn press_on_page(event: KeyEvent) {
  if @listener.press(event, @commands) is some(shortcut) { run(shortcut, event) }
}

// The listener leaves a select all of its keys, and one keeps the focus after a year is picked.
pub fn press_on_select(event: KeyEvent) {
  pressed = shortcuts.keys_of(event) else return
  command = @commands.first_where(it => it.keys == pressed) else return
  event.prevent_default()
  event.stop_propagation()
  run(command.id, event)
}

fn run(shortcut: Shortcut, event: KeyEvent) {
  if event.repeat and shortcut != :undo { return }
  match shortcut {
    :rain => state.let_it_rain()
    :season_before => if state.season > 0 { state.show_season(state.season - 1) }
    :forecast => overlays.toggle(:forecast)
    :look_ahead => overlays.toggle(:look_ahead)
    :undo => state.undo()
    :lift => lift()
    :pick_up(choice) => hand.pick_up(choice)
  }
}

// The mouse can put the cursor on a piece while the hill hasn't the focus, which the arrows need.
fn lift() {
  if hand.lifted is not none { return }
  tile = hand.cursor else return toasts.show(words.no_cursor, duration: 3s)
  hand.lift(tile)
  if hand.lifted is not none { Window.focus("hill") }
}

// This isn't a shortcut, because a tooltip that's showing would keep the key from one.
task put_back_on_escape {
  run while hand.lifted is not none

  await Window.wait_for_key("Escape")
  hand.put_back()
}

// The cursor is put away when the hill loses the focus, and an arrow key brings it back here.
var last_reached = tile_named("D4")

pub fn press_on_hill(event: KeyEvent) {
  if event.alt or event.ctrl or event.meta { return }
  if event.key is "Enter" | " " {
    if not event.repeat and hand.cursor is some(tile) {
      if hand.lifted is none { hand.click(tile) } else { hand.set_down() }
    }
  } else if event.key.starts_with("Arrow") {
    if hand.cursor is some(tile) { @last_reached = stepped(tile, event.key) else tile }
    hand.point_at(@last_reached)
  } else {
    return
  }

  event.prevent_default()
}

// The rows are staggered, so Up and Down zigzag to keep to one column.
fn stepped(tile: Tile, key: Str) -> Tile? {
  (row, place) = (row_of(tile), place_of(tile))
  match key {
    "ArrowLeft" => tile_at(row, place - 1)
    "ArrowRight" => tile_at(row, place + 1)
    "ArrowDown" => tile_at(row + 1, place + row % 2)
    else => {
      above = try Row.of(row - 1)
      tile_at(above, (place - above % 2).clamp(0, row_width(above) - 1))
    }
  }
}

test "Up undoes Down, and works from every row but the first" (tile: Tile) {
  if stepped(tile, "ArrowDown") is some(lower) { expect stepped(lower, "ArrowUp") == tile }
  expect (stepped(tile, "ArrowUp") is none) == (row_of(tile) == 0)
}
