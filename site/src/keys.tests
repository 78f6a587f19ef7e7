import test_tabs { BrowserTab, css }
import ./helpers {
  caption, date, hover_tile, listed, open_garden, open_page, open_played, painted_peat,
  painted_shades, rain, settle, toasts, use_tool,
}

with test_tabs

fn press_all(tab: BrowserTab, keys: Str) {
  for key in keys.words() { tab.press(key) }
}

fn reading(tab: BrowserTab, tile: Str) -> Text {
  use_tool(tab, "Tester", tile)
  tab.texts(css(".tester h3")).join("").cut(',').0
}

test "the keys move a piece, and its terrace and its soil's drops stay behind" {
  set_time_limit(2m)
  tab = open_garden("own hill")
  use_tool(tab, "Terrace", "D3")
  expect reading(tab, "D3") == "Acid −33" and reading(tab, "C3") == "Acid −6"
  press_all(tab, "down m up")
  expect tab.texts(css("figcaption")) == ["C3: bare sand. Carrying the peat bed from D3"]
  tab.press("enter")
  expect listed(tab) == ["Terrace on D3 set to the left", "Peat bed moved from D3 to C3"]
  expect caption(tab, "D3") == "D3: bare loam, terraced to the left"
  expect caption(tab, "C3") == "C3: a peat bed on sand"
  expect reading(tab, "D3") == "Acid −9" and reading(tab, "C3") == "Acid −30"
}

test "M works from a tool's button, and the mouse then leaves the cursor to the arrows" {
  set_time_limit(2m)
  tab = open_garden("own hill")
  tab.click(css(".tool", showing: "Drain"))
  hover_tile(tab, "B1")
  press_all(tab, "m left")
  hover_tile(tab, "F5")
  tab.hover("Let it rain")
  press_all(tab, "m down down up up right right space")
  expect listed(tab) == ["Bush moved from B1 to B3"]
  settle()
  expect painted_shades(tab, "B3") == "leaves" and caption(tab, "B3") == "B3: a young bush on sand"
  tab.click("Undo")
  expect caption(tab, "B1") == "B1: a blue bush on loam"
}

test "a carried piece's ghost takes the place of the tool's" {
  set_time_limit(2m)
  tab = open_played("Something blue", "peat C3")
  hover_tile(tab, "C3")
  for (keys, expected) in [
    ("m right", "ghost"), ("escape", "bare"), ("left m right enter", "solid"),
  ] {
    press_all(tab, keys)
    expect painted_peat(tab, "C4") == expected
  }
}

test "a piece that's put back, or can't be set down, is no use" {
  set_time_limit(2m)
  tab = open_played("The twins", "peat C3, chalk C4")
  for keys in ["m enter", "m left escape", "m left right enter", "m left tab shift+tab"] {
    hover_tile(tab, "C3")
    press_all(tab, keys)
    expect not tab.has_text(css("figcaption"), "Carrying") and toasts(tab) == ""
  }

  hover_tile(tab, "C3")
  press_all(tab, "m right enter")
  expect toasts(tab).contains("never replaces") and not tab.has_text(css("figcaption"), "Carrying")
  expect listed(tab).size == 2 and caption(tab, "C3") == "C3: a peat bed on sand"
}

test "Escape puts a piece back even while a tooltip shows" {
  tab = open_played("The twins", "peat C3")
  hover_tile(tab, "C3")
  press_all(tab, "m left")
  tab.hover("Let it rain")
  settle()
  expect tab.is_visible("Go on to the next season")
  tab.press("escape")
  expect tab.texts(css("figcaption")) == ["C2: bare loam"]
}

test "M says why it lifts nothing" {
  set_time_limit(2m)
  tab = open_played("The twins", "peat C3, chalk C4, rain 3")
  tab.press("m")
  expect toasts(tab).contains("Put the cursor on a piece")
  for (tile, keys, reason) in [
    ("C2", "m", "no piece there"), ("D3", "m", "has to stay"), ("C3", "r m", "visit is over"),
  ] {
    hover_tile(tab, tile)
    press_all(tab, keys)
    expect toasts(tab).contains(reason) and not tab.has_text(css("figcaption"), "Carrying")
  }
}

test "a piece isn't carried into another season, or past a change in any tab" {
  set_time_limit(2m)
  tab = open_played("The twins", "peat C3, rain 1")
  for keys in ["b", "r", "ctrl+z", ""] {
    hover_tile(tab, "C3")
    press_all(tab, "m left f t")
    expect tab.has_text(css("figcaption"), "Carrying")
    if keys == "" { rain(open_page(), 1) } else { tab.press(keys) }
    expect not tab.has_text(css("figcaption"), "Carrying")
  }

  expect date(tab) == "Autumn, year 1" and caption(tab, "C3") == "C3: a peat bed on sand"
}

test "a click puts back a piece that the keys are carrying, and is an ordinary click" {
  set_time_limit(2m)
  tab = open_played("The twins", "peat C3")
  use_tool(tab, "Chalk wall", "")
  hover_tile(tab, "C3")
  press_all(tab, "m left")
  hover_tile(tab, "C4")
  tab.pointer_down()
  tab.pointer_up()
  expect listed(tab) == ["Peat bed placed on C3", "Chalk wall placed on C4"]
}

test "a visitor can be pleased with the keyboard alone" {
  tab = open_garden("The twins")
  tab.focus(css("[role=application]"))
  for key in "up up 2 enter left 1 space r r r r".words() { tab.press(key) }
  expect tab.is_visible("A rosette for you")
  for key in "ctrl+z f t down enter".words() { tab.press(key) }
  expect tab.is_visible("Spring, year 1") and tab.attribute("Forecast", "aria-pressed") == "true"
  expect tab.is_visible("Acid −12, and the juice is red")
}

test "the keyboard's cursor goes when it leaves the hill, and comes back where it was" {
  tab = open_page()
  tab.focus(css("[role=application]"))
  for (keys, expected) in [
    ("up left", "D3: bare loam"), ("tab", ""), ("shift+tab up", "D3: bare loam"),
    ("left", "D2: bare loam"),
  ] {
    for key in keys.words() { tab.press(key) }
    expect tab.texts(css("figcaption")).join("") == expected
  }
}

test "a held key brings one rain, and none falls behind a dialog" {
  tab = open_page()
  tab.key_down("r")
  tab.key_repeat("r")
  tab.key_up("r")
  tab.click("How to play")
  tab.press("r")
  tab.click("Close")
  expect tab.is_visible("Autumn, year 1")
}
