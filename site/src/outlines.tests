// Which tile a press belongs to, where a piece is painted over another tile. test/outlines.mjs
// checks every pixel.
import test_tabs { css, wait }
import ./helpers {
  caption, carry, drag, hillside, hover_tile, listed, open_garden, open_played, point_beside,
  toasts, use_tool,
}

with test_tabs

test "a bush's top flower is part of that bush, and the bank behind it is only there once it's gone" {
  set_time_limit(2m)
  tab = open_garden("own hill")
  point_beside(tab, "C2", 15.0, 28.0)
  expect tab.has_text(css("figcaption"), "C2: ")
  tab.pointer_down()
  hover_tile(tab, "C3")
  tab.pointer_up()
  expect listed(tab) == ["Bush moved from C2 to C3"]
  expect caption(tab, "B2") == "B2: a blue bush on sand"

  tab.click("Undo")
  point_beside(tab, "C2", 15.0, 28.0)
  tab.right_click(hillside())
  expect tab.has_text(css(".tester"), "C2: ")
  for _ in 0..2 {
    tab.pointer_down()
    tab.pointer_up()
    wait(1s)
    expect tab.has_text(css("figcaption"), "B2: ")
  }

  expect listed(tab) == ["Bush taken back from C2", "Bush taken back from B2"]
}

test "a double click on a bush's top takes back the bush behind it too" {
  set_time_limit(2m)
  tab = open_garden("own hill")
  use_tool(tab, "Bush", "")
  point_beside(tab, "C2", 15.0, 28.0)
  tab.double_click(hillside())
  expect listed(tab) == ["Bush taken back from C2", "Bush taken back from B2"]
  for _ in 0..2 { tab.click("Undo") }
  expect ["B2", "C2"].map(tile => caption(tab, tile))
    == ["B2: a blue bush on sand", "C2: a blue bush on loam"]
}

test "dragging a young bush by its top, or from bare ground, never uses the tool in hand" {
  set_time_limit(2m)
  tab = open_played("Soft edges", "bush E2 E3")
  use_tool(tab, "Chalk wall", "")
  point_beside(tab, "E2", 15.0, 27.0)
  tab.pointer_down()
  hover_tile(tab, "E3")
  tab.pointer_up()
  expect toasts(tab).contains("a move never replaces anything")
  drag(tab, "C2 E3")
  expect listed(tab) == ["Bush placed on E2", "Bush placed on E3"]
  expect tab.texts(css(".tool b")) == ["2 left", "1 left"]
}

test "a piece that's being carried belongs to its tile where it hangs" {
  set_time_limit(2m)
  tab = open_played("Soft edges", "chalk E2")
  carry(tab, "E2 E3")
  point_beside(tab, "E2", 8.0, 35.0)
  expect tab.has_text(css("figcaption"), "E2: ")
  tab.pointer_up()
  expect listed(tab).size == 1 and toasts(tab) == "" and tab.has_text(css("figcaption"), "D2: ")
}

test "a bush that goes from under the mouse leaves the cursor where the keys have put it" {
  set_time_limit(2m)
  tab = open_played("Soft edges", "bush E2")
  tab.focus(css("[role=application]"))
  point_beside(tab, "E2", 15.0, 27.0)
  tab.press("right")
  tab.press("ctrl+z")
  expect listed(tab) == [] and tab.has_text(css("figcaption"), "E3: ")
}
