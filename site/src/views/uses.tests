import test_tabs { css }
import ../helpers {
  caption, counts, date, drag, go_to, listed, open_garden, open_played, rain, reasons_to_wait,
  seasons_that_wait, toasts, use_tool,
}

with test_tabs

test "a season's uses are listed in order, and any one can be struck out and brought back" {
  set_time_limit(2m)
  tab = open_played("Your own hill", "peat B3, terrace B3 B3 B3, peat B3, clay C3, rain 1")
  expect listed(tab) == [] and tab.is_visible("None.")
  go_to(tab, "Summer, year 1")
  use_tool(tab, "Trowel", "A1")
  uses: List<Text> = [
    "Peat bed placed on B3", "Terrace on B3 set to the left", "Terrace on B3 set to the right",
    "Terrace on B3 leveled", "Peat bed taken back from B3", "Clay dug into C3", "Trowel on A1",
  ]
  expect listed(tab) == uses
  tab.click("Strike out 4: Terrace on B3 leveled")
  expect listed(tab) == uses[..3] + uses[4..]
  expect caption(tab, "B3") == "B3: bare sand, terraced to the right"
  go_to(tab, "Autumn, year 1")
  tab.click("Undo")
  expect date(tab) == "Summer, year 1" and listed(tab) == uses
}

test "taking back waits once the placing is struck out" {
  set_time_limit(2m)
  tab = open_garden("The twins")
  use_tool(tab, "Peat bed", "C3")
  use_tool(tab, "Chalk wall", "C4")
  rain(tab, 2)
  use_tool(tab, "Peat bed", "C3")
  go_to(tab, "Summer, year 1")
  tab.click("Strike out 1: Peat bed placed on C3")
  expect seasons_that_wait(tab) == ["Winter, year 1"]
  tab.click("Go to Winter, year 1, where a use waits")
  expect caption(tab, "C3") == "C3: bare sand" and tab.texts(css(".tool b")) == ["1 left", "0 left"]
  expect reasons_to_wait(tab) == ["Waits: there's no peat bed there to take back."]
}

test "a terrace keeps the side that it was given" {
  set_time_limit(2m)
  tab = open_garden("A blue stream")
  rain(tab, 1)
  use_tool(tab, "Terrace", "B3")
  for (side, reasons) in [("left", 1), ("right", 0)] {
    go_to(tab, "Summer, year 1")
    use_tool(tab, "Terrace", "B3")
    expect caption(tab, "B3").ends_with("to the {side}") and seasons_that_wait(tab).size == reasons
    rain(tab, 1)
    expect caption(tab, "B3").ends_with("to the left")
    expect reasons_to_wait(tab).join("") == "Waits: it already spills that way.".repeat(reasons)
  }
}

test "a use works again as soon as it can" {
  set_time_limit(2m)
  tab = open_played(
    "Clay remembers",
    "peat B3, rain 3, trowel B3, peat D2, rain 2, trowel D2, peat D6, rain 3",
  )
  go_to(tab, "Summer, year 1")
  use_tool(tab, "Peat bed", "B3 B2")
  expect seasons_that_wait(tab) == ["Spring, year 1", "Autumn, year 2"]
  for season in seasons_that_wait(tab) {
    go_to(tab, season)
    expect reasons_to_wait(tab)
      == ["Waits: there's nothing to clear.", "Waits: there's no peat bed left in the shed."]
  }

  tab.click("Undo")
  expect seasons_that_wait(tab) == ["Spring, year 1"]
  go_to(tab, "Spring, year 1")
  expect tab.texts(css(".uses .waits span")) == ["Trowel on B3"]
  tab.click("Undo")
  expect seasons_that_wait(tab) == []
}

test "the seasons after a disappointment are kept, but can't be shown" {
  set_time_limit(2m)
  tab = open_played("Two weddings", "drain B2, terrace B4 C4, rain 4, trowel B2, rain 1, drain B4")
  go_to(tab, "Summer, year 1")
  tab.click("Strike out 1: Drain placed on B2")
  expect seasons_that_wait(tab) == ["Summer, year 2", "Autumn, year 2"]
  go_to(tab, "Summer, year 2")
  tab.press("r")
  expect date(tab) == "Summer, year 2" and tab.count(css(".seasons button:enabled")) == 5
  expect reasons_to_wait(tab) == ["Waits: tools don't work on a verdict's day."]
  tab.click("Strike out 1: Trowel on B2")
  for season in ["Summer, year 2", "Summer, year 1"] {
    tab.click("Undo")
    expect date(tab) == season
  }

  go_to(tab, "Autumn, year 2")
  expect caption(tab, "B4") == "B4: a drain on sand, terraced to the left"
}

test "your own hill's list of years says where a use waits" {
  set_time_limit(2m)
  tab = open_played("Your own hill", "rain 21, trowel A1, rain 19")
  tab.type("Go to a year", "Year 1")
  use_tool(tab, "Trowel", "A1")
  expect tab.texts(css("option")).filter(it => it.contains("waits")) == ["Year 6 (waits)"]
  expect tab.count(css(".years.waits")) == 1
  tab.type("Go to a year", "Year 6 (waits)")
  expect seasons_that_wait(tab) == ["Autumn, year 6"] and tab.count(css(".years.waits")) == 0
}

test "a click that would change nothing says what's in its way, and isn't listed" {
  set_time_limit(2m)
  (garden, tool, tile, reason) = each(
    ("The twins", "Trowel", "D3", "That was here before you, and has to stay."),
    ("The twins", "Trowel", "D1", "That was here before you, and has to stay."),
    ("The twins", "Trowel", "C3", "There's nothing to change there."),
    ("own hill", "Sand", "C3", "There's nothing to change there."),
  )
  tab = open_garden(garden)
  use_tool(tab, tool, tile)
  expect toasts(tab).contains(reason) and listed(tab) == []
}

test "a trowel that finds only what was there before you waits with nothing to clear" {
  tab = open_played("A blue stream", "terrace B3, trowel B3")
  tab.click("Strike out 1: Terrace on B3 set to the left")
  expect reasons_to_wait(tab) == ["Waits: there's nothing to clear."]
}

test "a use waits once an earlier season has done its job" {
  set_time_limit(2m)
  tab = open_garden("own hill")
  use_tool(tab, "Terrace", "C4 C4")
  rain(tab, 1)
  for season in ["Autumn, year 1", "Summer, year 1"] {
    go_to(tab, season)
    for (tool, tile) in [("Drain", "C3"), ("Clay", "B3"), ("Terrace", "C4")] {
      use_tool(tab, tool, tile)
    }
  }

  rain(tab, 1)
  expect reasons_to_wait(tab) == [
    "Waits: there's already a drain there.",
    "Waits: the soil is already clay.",
    "Waits: there's no terrace there to level.",
  ]
}

test "setting a terrace to the right builds one, if the shed has one left" {
  set_time_limit(2m)
  tab = open_garden("A blue stream")
  use_tool(tab, "Terrace", "A2 C3")
  rain(tab, 1)
  use_tool(tab, "Terrace", "B3 B3")
  tab.click("Strike out 1: Terrace on B3 set to the left")
  expect listed(tab) == ["Terrace on B3 set to the right"] and reasons_to_wait(tab) == []
  expect caption(tab, "B3").ends_with("to the right") and tab.texts(css(".tool b")) == ["0 left"]

  go_to(tab, "Summer, year 1")
  use_tool(tab, "Terrace", "D4")
  rain(tab, 1)
  expect reasons_to_wait(tab) == ["Waits: there's no terrace left in the shed."]
  expect not caption(tab, "B3").contains("terraced")
}

test "later moves don't follow a piece, and wait until it's back" {
  set_time_limit(2m)
  tab = open_played("Clay remembers", "peat B3, rain 3")
  tab.click("Look ahead")
  drag(tab, "B3 D2")
  rain(tab, 2)
  drag(tab, "D2 D6")
  rain(tab, 3)
  expect tab.is_visible("A rosette for you")
  drag(tab, "D6 D5")
  expect toasts(tab).contains("This visit is over") and listed(tab) == []

  go_to(tab, "Summer, year 1")
  drag(tab, "B3 B2")
  expect seasons_that_wait(tab) == ["Spring, year 1", "Autumn, year 2"]
  expect counts(tab) == "1 of 6 will bloom as asked"
  for (season, tile) in [("Spring, year 1", "B3"), ("Autumn, year 2", "D2")] {
    go_to(tab, season)
    expect reasons_to_wait(tab) == ["Waits: there's no peat bed on {tile} to move."]
  }

  expect ["B2", "D2", "D6"].map(tile => caption(tab, tile))
    == ["B2: a peat bed on loam", "D2: bare loam", "D6: bare loam"]
  tab.reload()
  tab.click("Undo")
  tab.click("Look ahead")
  expect date(tab) == "Summer, year 1" and seasons_that_wait(tab) == []
  expect counts(tab) == "6 of 6 will bloom as asked"
}

test "a move waits while its way is blocked, and is struck out whole" {
  set_time_limit(2m)
  tab = open_played("The twins", "peat C3, rain 1")
  drag(tab, "C3 C2")
  go_to(tab, "Summer, year 1")
  use_tool(tab, "Chalk wall", "C2")
  go_to(tab, "Autumn, year 1")
  expect reasons_to_wait(tab)
    == ["Waits: the tile that it would move to already has something on it."]
  expect ["C2", "C3"].map(tile => caption(tab, tile))
    == ["C2: a chalk wall on loam", "C3: a peat bed on sand"]

  go_to(tab, "Summer, year 1")
  tab.click("Strike out 2: Chalk wall placed on C2")
  go_to(tab, "Autumn, year 1")
  expect seasons_that_wait(tab) == []
  expect ["C2", "C3"].map(tile => caption(tab, tile)) == ["C2: a peat bed on loam", "C3: bare sand"]
  tab.click("Strike out 1: Peat bed moved from C3 to C2")
  expect ["C2", "C3"].map(tile => caption(tab, tile)) == ["C2: bare loam", "C3: a peat bed on sand"]
}
