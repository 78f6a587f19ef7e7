import test_tabs { BrowserTab, css, wait }
import ./helpers {
  caption, carry, counts, date, drag, go_to, hillside, hover_tile, in_hand, listed, miss_change,
  open_garden, open_on_phone, open_played, painted_peat, point_beside, rain, reasons_to_wait,
  seasons_that_wait, spot, tap_tool, toasts, touch, turn_to, use_tool,
}

with test_tabs

test "a drag moves a piece whatever is in hand, as one use with one Undo" {
  set_time_limit(2m)
  tab = open_played("Dusk to dawn", "peat C1, chalk C5")
  tab.click("Look ahead")
  expect counts(tab) == "4 of 7 will bloom as asked"
  tool = each("Trowel", "Tester", "Peat bed", "Chalk wall")
  use_tool(tab, tool, "")
  drag(tab, "C5 C6")
  expect counts(tab) == "7 of 7 will bloom as asked" and caption(tab, "C5") == "C5: bare sand"
  expect tab.texts(css(".tool b")) == ["0 left", "0 left"] and in_hand(tab) == tool
  expect listed(tab)
    == ["Peat bed placed on C1", "Chalk wall placed on C5", "Chalk wall moved from C5 to C6"]
  expect toasts(tab) == "" and tab.is_visible("Cabbage juice")
  tab.click("Undo")
  expect counts(tab) == "4 of 7 will bloom as asked"
  expect caption(tab, "C5") == "C5: a chalk wall on sand" and caption(tab, "C6") == "C6: bare sand"
}

test "a drag that's refused or put back is no use, and a click still takes the piece back" {
  set_time_limit(2m)
  tab = open_played("Dusk to dawn", "peat C1, chalk C5")
  use_tool(tab, "Chalk wall", "")
  for path in ["C5 C1", "C5 B3", "C5 F4"] {
    drag(tab, path)
    expect toasts(tab).contains("a move never replaces anything")
    wait(5s)
  }

  for path in ["C5 sky", "C5 C6 header", "C5 C6 C5", "C5 sky C5"] { drag(tab, path) }
  carry(tab, "C5 C6")
  tab.press("escape")
  hover_tile(tab, "D6")
  tab.pointer_up()
  expect toasts(tab) == "" and listed(tab).size == 2
  expect caption(tab, "C5") == "C5: a chalk wall on sand"

  // It may wander inside its tile.
  carry(tab, "C5")
  edge = spot(tab, "C5", offset: at(40.0, 10.0))
  tab.point_at(hillside(), edge.x, edge.y)
  tab.pointer_up()
  expect listed(tab)[2..] == ["Chalk wall taken back from C5"]
}

test "a dragged piece has a ghost just where it could land" {
  set_time_limit(2m)
  tab = open_played("Something blue", "peat C3")
  use_tool(tab, "Trowel", "")
  carry(tab, "C3")
  for (tile, expected) in [("C4", "ghost"), ("C5", "bare")] {
    hover_tile(tab, tile)
    expect painted_peat(tab, "C4") == expected
  }
}

test "dragging what was there first uses no tool, and nor does dragging from bare ground" {
  set_time_limit(2m)
  tab = open_garden("Dusk to dawn")
  for path in ["F4 E4", "B3 C3"] {
    drag(tab, path)
    expect toasts(tab).contains("has to stay") and listed(tab) == []
    wait(5s)
  }

  drag(tab, "C3 C4")
  expect listed(tab) == []
}

test "a rain in the middle of a drag puts the piece back, and letting go does nothing" {
  set_time_limit(2m)
  tab = open_played("The twins", "chalk C3")
  carry(tab, "C3 C2")
  tab.press("r")
  hover_tile(tab, "C4")
  tab.pointer_up()
  expect date(tab) == "Autumn, year 1" and listed(tab) == []
}

test "later moves don't follow a piece, and wait until it's back" {
  set_time_limit(2m)
  tab = open_played("Clay remembers", "peat B3, rain 3")
  tab.click("Look ahead")
  drag(tab, "B3 D2")
  rain(tab, 2)
  drag(tab, "D2 D6")
  rain(tab, 3)
  expect tab.is_visible("A rosette for you")
  drag(tab, "D6 D5")
  expect toasts(tab).contains("This visit is over") and listed(tab) == []

  go_to(tab, "Summer, year 1")
  drag(tab, "B3 B2")
  expect seasons_that_wait(tab) == ["Spring, year 1", "Autumn, year 2"]
  expect counts(tab) == "1 of 6 will bloom as asked"
  for (season, tile) in [("Spring, year 1", "B3"), ("Autumn, year 2", "D2")] {
    go_to(tab, season)
    expect reasons_to_wait(tab) == ["Waits: there's no peat bed on {tile} to move."]
  }

  expect ["B2", "D2", "D6"].map(tile => caption(tab, tile))
    == ["B2: a peat bed on loam", "D2: bare loam", "D6: bare loam"]
  tab.reload()
  tab.click("Undo")
  tab.click("Look ahead")
  expect date(tab) == "Summer, year 1" and seasons_that_wait(tab) == []
  expect counts(tab) == "6 of 6 will bloom as asked"
}

test "a move waits while its way is blocked, and is struck out whole" {
  set_time_limit(2m)
  tab = open_played("The twins", "peat C3, rain 1")
  drag(tab, "C3 C2")
  go_to(tab, "Summer, year 1")
  use_tool(tab, "Chalk wall", "C2")
  go_to(tab, "Autumn, year 1")
  expect reasons_to_wait(tab)
    == ["Waits: the tile that it would move to already has something on it."]
  expect ["C2", "C3"].map(tile => caption(tab, tile))
    == ["C2: a chalk wall on loam", "C3: a peat bed on sand"]

  go_to(tab, "Summer, year 1")
  tab.click("Strike out 2: Chalk wall placed on C2")
  go_to(tab, "Autumn, year 1")
  expect seasons_that_wait(tab) == []
  expect ["C2", "C3"].map(tile => caption(tab, tile)) == ["C2: a peat bed on loam", "C3: bare sand"]
  tab.click("Strike out 1: Peat bed moved from C3 to C2")
  expect ["C2", "C3"].map(tile => caption(tab, tile)) == ["C2: bare loam", "C3: a peat bed on sand"]
}

test "a tab that has missed a change moves nothing" {
  set_time_limit(2m)
  tab = open_played("The twins", "peat C3")
  miss_change(tab, () => drag(tab, "C3 C4"))
  drag(tab, "C3 C2")
  expect listed(tab) == ["Peat bed placed on C3", "Peat bed moved from C3 to C4"]
  expect toasts(tab).contains("another tab")
}

fn top_of_hill(tab: BrowserTab) -> F64 { tab.bounding_box(hillside()).y }

test "a finger moves a bush with none left in the shed" {
  set_time_limit(2m)
  tab = open_on_phone("Soft edges")
  tap_tool(tab, "Bush", "E2 E4 E5 E6")
  top = top_of_hill(tab)
  touch(tab, "E2 E3")
  tab.finger_up()
  expect listed(tab)[4..] == ["Bush moved from E2 to E3"] and top_of_hill(tab) == top
  expect tab.texts(css(".tool b")) == ["0 left", "1 left"]
  tap_tool(tab, "Chalk wall", "B3")
  rain(tab, 4)
  expect tab.is_visible("A rosette for you")
}

test "a finger scrolls the page from anywhere but a piece that it could move" {
  set_time_limit(2m)
  tab = open_on_phone("Soft edges")
  tap_tool(tab, "Bush", "F5")
  top = top_of_hill(tab)
  touch(tab, "F5 B3")
  tab.finger_up()
  expect listed(tab)[1..] == ["Bush moved from F5 to B3"] and top_of_hill(tab) == top

  // Bare ground, a boulder and the visitor's own bush.
  touch(tab, "{each("F5", "F1", "F2")} C2")
  tab.finger_up()
  expect listed(tab).size == 2 and toasts(tab) == "" and top_of_hill(tab) < top
}

test "a touch that's interrupted, even by Escape or a second finger, puts the piece back" {
  set_time_limit(2m)
  tab = open_on_phone("Soft edges")
  tap_tool(tab, "Bush", "E2 E5")
  for interruption in ["call", "escape", "finger"] {
    touch(tab, "E2 E3")
    expect tab.has_text(css("figcaption"), "Carrying the bush from E2")
    match interruption {
      "call" => tab.cancel_touch()
      "escape" => tab.press("escape")
      else => {
        touch(tab, "E5 E6", finger: 2)
        tab.finger_up(finger: 2)
      }
    }

    if interruption != "call" { tab.finger_up() }
    expect listed(tab).size == 2 and not tab.has_text(css("figcaption"), "Carrying")
  }

  tap_tool(tab, "Bush", "E3")
  expect listed(tab)[2..] == ["Bush placed on E3"]
}

test "a finger that stays on a piece's tile clicks once, however far it slides there" {
  set_time_limit(2m)
  tab = open_on_phone("own hill")
  tap_tool(tab, "Terrace", "D3")
  (left, right) = (spot(tab, "D3", offset: at(-42.0, 0.0)), spot(tab, "D3", offset: at(42.0, 0.0)))
  tab.finger_down(hillside(), left.x, left.y)
  tab.finger_move(hillside(), right.x, right.y)
  tab.finger_up()
  expect listed(tab) == ["Terrace on D3 set to the left", "Terrace on D3 set to the right"]
}

test "a right click or a long touch on a piece only tests it" {
  set_time_limit(2m)
  tab = open_on_phone("own hill")
  tap_tool(tab, "Drain", "C3 C4")

  // A test's finger brings no menu by itself, however long it's held.
  touch(tab, "D3")
  tab.fire_event(hillside(), "contextmenu")
  tab.finger_up()

  // The middle of the canvas is where C3 meets C4.
  tab.right_click(hillside())
  expect listed(tab).size == 2 and tab.has_text(css(".tester"), "a drain on sand")
}

// Presses the first of these tiles, goes to each of the others, and lets go.
fn stroke(tab: BrowserTab, path: Str, is_finger: Bool) {
  if not is_finger { return drag(tab, path) }
  touch(tab, path)
  tab.finger_up()
}

// Chooses a garden in the guest book, just where its entry is in front of a tile.
fn choose_over(tab: BrowserTab, title: Str, tile: Str, is_finger: Bool) {
  tab.click("Visitors")
  entry = css(".guest", showing: title)
  (hill, box) = (tab.bounding_box(hillside()), tab.bounding_box(entry))
  point = spot(tab, tile) + at(hill.x - box.x, hill.y - box.y)
  if is_finger {
    tab.finger_down(entry, point.x, point.y)
    tab.finger_up()
  } else {
    tab.point_at(entry, point.x, point.y)
    tab.pointer_down()
    tab.pointer_up()
  }
}

test "a double click in the guest book only opens the garden" {
  set_time_limit(2m)
  tab = open_played("Dusk to dawn", "peat D5")
  turn_to(tab, "The twins")
  tab.click("Visitors")
  tab.double_click(css(".guest", showing: "6. Dusk to dawn"))
  expect listed(tab) == ["Peat bed placed on D5"]
  wait(1s)
  tab.pointer_down()
  tab.pointer_up()
  expect listed(tab)[1..] == ["Peat bed taken back from D5"]
}

test "a double click only opens the garden, even in a guest book that the keys opened" {
  set_time_limit(2m)
  tab = open_garden("Dusk to dawn")
  use_tool(tab, "Peat bed", "D5")
  wait(1s)
  tab.press_in("Visitors", "enter")
  tab.double_click(css(".guest", showing: "6. Dusk to dawn"))
  expect listed(tab) == ["Peat bed placed on D5"]
}

test "a double tap in the guest book only opens the garden" {
  set_time_limit(2m)
  tab = open_on_phone("Too much chalk")
  tap_tool(tab, "Peat bed", "E6")
  turn_to(tab, "The twins")
  choose_over(tab, "Too much chalk", "E6", true)
  wait(150ms)
  stroke(tab, "E6", true)
  expect listed(tab) == ["Peat bed placed on E6"]
  wait(1s)
  stroke(tab, "E6", true)
  expect listed(tab)[1..] == ["Peat bed taken back from E6"]
}

test "a double click on Clear it leaves the hill fresh" {
  set_time_limit(2m)
  tab = open_played("Your own hill", "rain 1")
  tab.resize(1920, 1080)
  tab.click("Start over")
  tab.double_click("Clear it")
  expect listed(tab) == [] and tab.is_disabled("Undo")
  expect caption(tab, "D7") == "D7: a blush bush on loam"
}

test "a double click that begins on the hill is two clicks" {
  set_time_limit(2m)
  tab = open_garden("A blue stream")
  use_tool(tab, "Terrace", "")
  hover_tile(tab, "A2")
  tab.double_click(hillside())
  expect listed(tab) == ["Terrace on A2 set to the left", "Terrace on A2 set to the right"]
}

// The chalk is on F3, F4 is bare, and F2's bush has to stay. The peat is in hand.
fn open_twins_on_phone() -> BrowserTab {
  tab = open_on_phone("The twins")
  tap_tool(tab, "Chalk wall", "F3")
  tap_tool(tab, "Peat bed", "")
  tab
}

test "however the press that closed a dialog goes on, the hill takes no notice until it's over" {
  set_time_limit(3m)
  tab = open_twins_on_phone()
  is_finger = each(false, true)
  for paths in ["F3", "F4", "F3 F4", "F2 F4", "F3, F3, F3, F3 F4"] {
    wait(1s)
    choose_over(tab, "The twins", paths.first_bytes(2), is_finger)
    for path in paths.split(',') {
      wait(200ms)
      stroke(tab, path, is_finger)
    }

    expect (paths, listed(tab), toasts(tab)) == (paths, ["Chalk wall placed on F3"], "")
  }

  // A press somewhere else is a new one, however soon it comes.
  stroke(tab, "C3", is_finger)
  expect listed(tab)[1..] == ["Peat bed placed on C3"]
}

test "whatever a finger does as it lands on a moving page, the hill takes no notice" {
  set_time_limit(3m)
  tab = open_twins_on_phone()
  for path in ["F3", "F4", "F3 F4"] {
    wait(1s)
    tab.scroll_by(hillside(), 0.0, 20.0)
    stroke(tab, path, true)
    expect (path, listed(tab), toasts(tab)) == (path, ["Chalk wall placed on F3"], "")
  }

  wait(1s)
  stroke(tab, "F3 F4", true)
  expect listed(tab)[1..] == ["Chalk wall moved from F3 to F4"]
}

test "a bush's top flower is part of that bush, and the bank behind it is only there once it's gone" {
  set_time_limit(2m)
  tab = open_garden("own hill")
  point_beside(tab, "C2", 15.0, 28.0)
  expect tab.has_text(css("figcaption"), "C2: ")
  tab.pointer_down()
  hover_tile(tab, "C3")
  tab.pointer_up()
  expect listed(tab) == ["Bush moved from C2 to C3"]
  expect caption(tab, "B2") == "B2: a blue bush on sand"

  tab.click("Undo")
  point_beside(tab, "C2", 15.0, 28.0)
  tab.right_click(hillside())
  expect tab.has_text(css(".tester"), "C2: ")
  for _ in 0..2 {
    tab.pointer_down()
    tab.pointer_up()
    wait(1s)
    expect tab.has_text(css("figcaption"), "B2: ")
  }

  expect listed(tab) == ["Bush taken back from C2", "Bush taken back from B2"]
}

test "a double click on a bush's top takes back the bush behind it too" {
  set_time_limit(2m)
  tab = open_garden("own hill")
  use_tool(tab, "Bush", "")
  point_beside(tab, "C2", 15.0, 28.0)
  tab.double_click(hillside())
  expect listed(tab) == ["Bush taken back from C2", "Bush taken back from B2"]
  for _ in 0..2 { tab.click("Undo") }
  expect ["B2", "C2"].map(tile => caption(tab, tile))
    == ["B2: a blue bush on sand", "C2: a blue bush on loam"]
}

test "dragging a young bush by its top, or from bare ground, never uses the tool in hand" {
  set_time_limit(2m)
  tab = open_played("Soft edges", "bush E2 E3")
  use_tool(tab, "Chalk wall", "")
  point_beside(tab, "E2", 15.0, 27.0)
  tab.pointer_down()
  hover_tile(tab, "E3")
  tab.pointer_up()
  expect toasts(tab).contains("a move never replaces anything")
  drag(tab, "C2 E3")
  expect listed(tab) == ["Bush placed on E2", "Bush placed on E3"]
  expect tab.texts(css(".tool b")) == ["2 left", "1 left"]
}

// On your own hill, C2 has a bush, C3 is bare, and D3 has a peat bed.
test "a press that leaves its tile, or begins on none, never uses what's in hand" {
  set_time_limit(3m)
  tab = open_garden("own hill")
  use_tool(tab, each("Drain", "Trowel", "Tester"), "")
  for path in ["C3 C4", "C3 D3", "C3 C4 C3", "C3 sky C3", "sky C3", "sky C2", "C2 D3", "C2 C3 C2"] {
    drag(tab, path)
    expect (path, listed(tab), tab.is_visible("Cabbage juice")) == (path, [], true)
  }
}

test "a piece that's being carried belongs to its tile where it hangs" {
  set_time_limit(2m)
  tab = open_played("Soft edges", "chalk E2")
  carry(tab, "E2 E3")
  point_beside(tab, "E2", 8.0, 35.0)
  expect tab.has_text(css("figcaption"), "E2: ")
  tab.pointer_up()
  expect listed(tab).size == 1 and toasts(tab) == "" and tab.has_text(css("figcaption"), "D2: ")
}

test "a bush that goes from under the mouse leaves the cursor where the keys have put it" {
  set_time_limit(2m)
  tab = open_played("Soft edges", "bush E2")
  tab.focus(css("[role=application]"))
  point_beside(tab, "E2", 15.0, 27.0)
  tab.press("right")
  tab.press("ctrl+z")
  expect listed(tab) == [] and tab.has_text(css("figcaption"), "E3: ")
}
