// Presses that weren't meant for the hill. test/strays.mjs has those that a page test can't make.
import test_tabs { BrowserTab, css, wait }
import ./art/layout { at }
import ./helpers {
  caption, drag, hillside, hover_tile, listed, open_garden, open_on_phone, open_played, spot,
  tap_tool, toasts, touch, turn_to, use_tool,
}

with test_tabs

// Presses the first of these tiles, goes to each of the others, and lets go.
fn stroke(tab: BrowserTab, path: Str, is_finger: Bool) {
  if not is_finger { return drag(tab, path) }
  touch(tab, path)
  tab.finger_up()
}

// Chooses a garden in the guest book, just where its entry is in front of a tile.
fn choose_over(tab: BrowserTab, title: Str, tile: Str, is_finger: Bool) {
  tab.click("Visitors")
  entry = css(".guest", showing: title)
  (hill, box) = (tab.bounding_box(hillside()), tab.bounding_box(entry))
  point = spot(tab, tile) + at(hill.x - box.x, hill.y - box.y)
  if is_finger {
    tab.finger_down(entry, point.x, point.y)
    tab.finger_up()
  } else {
    tab.point_at(entry, point.x, point.y)
    tab.pointer_down()
    tab.pointer_up()
  }
}

// The chalk is on F3, F4 is bare, and F2's bush has to stay. The peat is in hand.
fn open_twins_on_phone() -> BrowserTab {
  tab = open_on_phone("The twins")
  tap_tool(tab, "Chalk wall", "F3")
  tap_tool(tab, "Peat bed", "")
  tab
}

test "a double click in the guest book only opens the garden" {
  set_time_limit(2m)
  tab = open_played("Dusk to dawn", "peat D5")
  turn_to(tab, "The twins")
  tab.click("Visitors")
  tab.double_click(css(".guest", showing: "6. Dusk to dawn"))
  expect listed(tab) == ["Peat bed placed on D5"]
  wait(1s)
  tab.pointer_down()
  tab.pointer_up()
  expect listed(tab)[1..] == ["Peat bed taken back from D5"]
}

test "a double click only opens the garden, even in a guest book that the keys opened" {
  set_time_limit(2m)
  tab = open_garden("Dusk to dawn")
  use_tool(tab, "Peat bed", "D5")
  wait(1s)
  tab.press_in("Visitors", "enter")
  tab.double_click(css(".guest", showing: "6. Dusk to dawn"))
  expect listed(tab) == ["Peat bed placed on D5"]
}

test "a double tap in the guest book only opens the garden" {
  set_time_limit(2m)
  tab = open_on_phone("Too much chalk")
  tap_tool(tab, "Peat bed", "E6")
  turn_to(tab, "The twins")
  choose_over(tab, "Too much chalk", "E6", true)
  wait(150ms)
  stroke(tab, "E6", true)
  expect listed(tab) == ["Peat bed placed on E6"]
  wait(1s)
  stroke(tab, "E6", true)
  expect listed(tab)[1..] == ["Peat bed taken back from E6"]
}

test "a double click on Clear it leaves the hill fresh" {
  set_time_limit(2m)
  tab = open_played("Your own hill", "rain 1")
  tab.resize(1920, 1080)
  tab.click("Start over")
  tab.double_click("Clear it")
  expect listed(tab) == [] and tab.is_disabled("Undo")
  expect caption(tab, "D7") == "D7: a blush bush on loam"
}

test "a double click that begins on the hill is two clicks" {
  set_time_limit(2m)
  tab = open_garden("A blue stream")
  use_tool(tab, "Terrace", "")
  hover_tile(tab, "A2")
  tab.double_click(hillside())
  expect listed(tab) == ["Terrace on A2 set to the left", "Terrace on A2 set to the right"]
}

test "however the press that closed a dialog goes on, the hill takes no notice until it's over" {
  set_time_limit(3m)
  tab = open_twins_on_phone()
  is_finger = each(false, true)
  for paths in ["F3", "F4", "F3 F4", "F2 F4", "F3, F3, F3, F3 F4"] {
    wait(1s)
    choose_over(tab, "The twins", paths.first_bytes(2), is_finger)
    for path in paths.split(',') {
      wait(200ms)
      stroke(tab, path, is_finger)
    }

    expect (paths, listed(tab), toasts(tab)) == (paths, ["Chalk wall placed on F3"], "")
  }

  // A press somewhere else is a new one, however soon it comes.
  stroke(tab, "C3", is_finger)
  expect listed(tab)[1..] == ["Peat bed placed on C3"]
}

test "whatever a finger does as it lands on a moving page, the hill takes no notice" {
  set_time_limit(3m)
  tab = open_twins_on_phone()
  for path in ["F3", "F4", "F3 F4"] {
    wait(1s)
    tab.scroll_by(hillside(), 0.0, 20.0)
    stroke(tab, path, true)
    expect (path, listed(tab), toasts(tab)) == (path, ["Chalk wall placed on F3"], "")
  }

  wait(1s)
  stroke(tab, "F3 F4", true)
  expect listed(tab)[1..] == ["Chalk wall moved from F3 to F4"]
}
