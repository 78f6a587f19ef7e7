// A finger on the hill: what it moves, tests or scrolls. test/long_touch.mjs has one more case.
import test_tabs { BrowserTab, css }
import ./art/layout { at }
import ./helpers { hillside, listed, open_on_phone, rain, spot, tap_tool, toasts, touch }

with test_tabs

fn top_of_hill(tab: BrowserTab) -> F64 { tab.bounding_box(hillside()).y }

test "a finger moves a bush with none left in the shed" {
  set_time_limit(2m)
  tab = open_on_phone("Soft edges")
  tap_tool(tab, "Bush", "E2 E4 E5 E6")
  top = top_of_hill(tab)
  touch(tab, "E2 E3")
  tab.finger_up()
  expect listed(tab)[4..] == ["Bush moved from E2 to E3"] and top_of_hill(tab) == top
  expect tab.texts(css(".tool b")) == ["0 left", "1 left"]
  tap_tool(tab, "Chalk wall", "B3")
  rain(tab, 4)
  expect tab.is_visible("A rosette for you")
}

test "a finger scrolls the page from anywhere but a piece that it could move" {
  set_time_limit(2m)
  tab = open_on_phone("Soft edges")
  tap_tool(tab, "Bush", "F5")
  top = top_of_hill(tab)
  touch(tab, "F5 B3")
  tab.finger_up()
  expect listed(tab)[1..] == ["Bush moved from F5 to B3"] and top_of_hill(tab) == top

  // Bare ground, a boulder and the visitor's own bush.
  touch(tab, "{each("F5", "F1", "F2")} C2")
  tab.finger_up()
  expect listed(tab).size == 2 and toasts(tab) == "" and top_of_hill(tab) < top
}

test "a touch that's interrupted, even by Escape or a second finger, puts the piece back" {
  set_time_limit(2m)
  tab = open_on_phone("Soft edges")
  tap_tool(tab, "Bush", "E2 E5")
  for interruption in ["call", "escape", "finger"] {
    touch(tab, "E2 E3")
    expect tab.has_text(css("figcaption"), "Carrying the bush from E2")
    match interruption {
      "call" => tab.cancel_touch()
      "escape" => tab.press("escape")
      else => {
        touch(tab, "E5 E6", finger: 2)
        tab.finger_up(finger: 2)
      }
    }

    if interruption != "call" { tab.finger_up() }
    expect listed(tab).size == 2 and not tab.has_text(css("figcaption"), "Carrying")
  }

  tap_tool(tab, "Bush", "E3")
  expect listed(tab)[2..] == ["Bush placed on E3"]
}

test "a finger that stays on a piece's tile clicks once, however far it slides there" {
  set_time_limit(2m)
  tab = open_on_phone("own hill")
  tap_tool(tab, "Terrace", "D3")
  (left, right) = (spot(tab, "D3", offset: at(-42.0, 0.0)), spot(tab, "D3", offset: at(42.0, 0.0)))
  tab.finger_down(hillside(), left.x, left.y)
  tab.finger_move(hillside(), right.x, right.y)
  tab.finger_up()
  expect listed(tab) == ["Terrace on D3 set to the left", "Terrace on D3 set to the right"]
}

test "a right click or a long touch on a piece only tests it" {
  set_time_limit(2m)
  tab = open_on_phone("own hill")
  tap_tool(tab, "Drain", "C3 C4")

  // A test's finger brings no menu by itself, however long it's held.
  touch(tab, "D3")
  tab.fire_event(hillside(), "contextmenu")
  tab.finger_up()

  // The middle of the canvas is where C3 meets C4.
  tab.right_click(hillside())
  expect listed(tab).size == 2 and tab.has_text(css(".tester"), "a drain on sand")
}
