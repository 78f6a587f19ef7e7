// Dragging with a mouse. Fingers, strays and the pieces' outlines each have a file of their own.
import test_tabs { css, wait }
import ./helpers {
  caption, carry, counts, date, drag, hillside, hover_tile, in_hand, listed, open_garden,
  open_played, painted_peat, spot, toasts, use_tool,
}

with test_tabs

test "a drag moves a piece whatever is in hand, as one use with one Undo" {
  set_time_limit(2m)
  tab = open_played("Dusk to dawn", "peat C1, chalk C5")
  tab.click("Look ahead")
  expect counts(tab) == "4 of 7 will bloom as asked"
  tool = each("Trowel", "Tester", "Peat bed", "Chalk wall")
  use_tool(tab, tool, "")
  drag(tab, "C5 C6")
  expect counts(tab) == "7 of 7 will bloom as asked" and caption(tab, "C5") == "C5: bare sand"
  expect tab.texts(css(".tool b")) == ["0 left", "0 left"] and in_hand(tab) == tool
  expect listed(tab)
    == ["Peat bed placed on C1", "Chalk wall placed on C5", "Chalk wall moved from C5 to C6"]
  expect toasts(tab) == "" and tab.is_visible("Cabbage juice")
  tab.click("Undo")
  expect counts(tab) == "4 of 7 will bloom as asked"
  expect caption(tab, "C5") == "C5: a chalk wall on sand" and caption(tab, "C6") == "C6: bare sand"
}

test "a drag that's refused or put back is no use, and a click still takes the piece back" {
  set_time_limit(2m)
  tab = open_played("Dusk to dawn", "peat C1, chalk C5")
  use_tool(tab, "Chalk wall", "")
  for path in ["C5 C1", "C5 B3", "C5 F4"] {
    drag(tab, path)
    expect toasts(tab).contains("a move never replaces anything")
    wait(5s)
  }

  for path in ["C5 sky", "C5 C6 header", "C5 C6 C5", "C5 sky C5"] { drag(tab, path) }
  carry(tab, "C5 C6")
  tab.press("escape")
  hover_tile(tab, "D6")
  tab.pointer_up()
  expect toasts(tab) == "" and listed(tab).size == 2
  expect caption(tab, "C5") == "C5: a chalk wall on sand"

  // It may wander inside its tile.
  carry(tab, "C5")
  edge = spot(tab, "C5", offset: at(40.0, 10.0))
  tab.point_at(hillside(), edge.x, edge.y)
  tab.pointer_up()
  expect listed(tab)[2..] == ["Chalk wall taken back from C5"]
}

test "a dragged piece has a ghost just where it could land" {
  set_time_limit(2m)
  tab = open_played("Something blue", "peat C3")
  use_tool(tab, "Trowel", "")
  carry(tab, "C3")
  for (tile, expected) in [("C4", "ghost"), ("C5", "bare")] {
    hover_tile(tab, tile)
    expect painted_peat(tab, "C4") == expected
  }
}

test "dragging what was there first uses no tool, and nor does dragging from bare ground" {
  set_time_limit(2m)
  tab = open_garden("Dusk to dawn")
  for path in ["F4 E4", "B3 C3"] {
    drag(tab, path)
    expect toasts(tab).contains("has to stay") and listed(tab) == []
    wait(5s)
  }

  drag(tab, "C3 C4")
  expect listed(tab) == []
}

test "a rain in the middle of a drag puts the piece back, and letting go does nothing" {
  set_time_limit(2m)
  tab = open_played("The twins", "chalk C3")
  carry(tab, "C3 C2")
  tab.press("r")
  hover_tile(tab, "C4")
  tab.pointer_up()
  expect date(tab) == "Autumn, year 1" and listed(tab) == []
}

// On your own hill, C2 has a bush, C3 is bare, and D3 has a peat bed.
test "a press that leaves its tile, or begins on none, never uses what's in hand" {
  set_time_limit(3m)
  tab = open_garden("own hill")
  use_tool(tab, each("Drain", "Trowel", "Tester"), "")
  for path in ["C3 C4", "C3 D3", "C3 C4 C3", "C3 sky C3", "sky C3", "sky C2", "C2 D3", "C2 C3 C2"] {
    drag(tab, path)
    expect (path, listed(tab), tab.is_visible("Cabbage juice")) == (path, [], true)
  }
}
