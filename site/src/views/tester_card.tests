import test_tabs { css }
import ../art/layout { at }
import ../helpers {
  hillside, hover_tile, loam, nearest_color, open_garden, open_page, rain, settle, use_tool,
}

with test_tabs

test "the tester reads any tile, and is no change" {
  tab = open_garden("Two weddings")
  for (tile, heading, shade) in [
    ("B2", "Acid −12, and the juice is red", "blue −6 or less"),
    ("D2", "Acid −3, and the juice is magenta", "sky −5 to −2"),
    ("C1", "Neutral, and the juice is purple", "lilac −1 to +1"),
    ("D6", "Lime +3, and the juice is teal", "blush +2 to +5"),
    ("C4", "Lime +6, and the juice is green", "pink +6 or more"),
  ] {
    use_tool(tab, "Tester", tile)
    expect tab.texts(css(".tester h3")) == [heading]
    expect tab.texts(css(".tester [aria-current=true]")) == [shade]
  }

  expect tab.is_disabled("Undo")
  tab.click("Visitors")
  tab.click("Garden your own hill")
  expect tab.texts(css(".tester h3")) == ["Cabbage juice"]
}

test "a peat bed's own acid is told apart from the soil's" {
  tab = open_page()
  use_tool(tab, "Peat bed", "F3")
  use_tool(tab, "Tester", "F3")
  expect tab.is_visible("Acid −30, and the juice is red")
  expect tab.is_visible("F3: a peat bed on loam. The soil alone reads −6.")
}

test "with peat on limy soil, the juice and the forecast count the peat, and the scale doesn't" {
  tab = open_page()
  juices = [("red", 0xd92f3f), ("green", 0x45a650), ("loam", loam)]
  use_tool(tab, "Peat bed", "F7")
  use_tool(tab, "Tester", "F7")
  settle()
  expect tab.is_visible("Acid −18, and the juice is red")
  expect nearest_color(tab, "F7", [at(-33.0, 8.0)], juices) == "red"
  expect tab.is_visible("In the next rain it will send −18 to the brook, then read −18.")
  expect tab.texts(css(".tester [aria-current=true]")) == ["pink +6 or more"]
}

test "a right click leaves the jar on a tile, where it follows the seasons" {
  tab = open_page()
  juices = [("red", 0xd92f3f), ("purple", 0x6b3fa8), ("loam", loam)]
  use_tool(tab, "Peat bed", "B3")
  hover_tile(tab, "C3")
  tab.right_click(hillside())
  settle()
  expect nearest_color(tab, "C3", [at(-33.0, 8.0)], juices) == "purple"
  rain(tab, 2)
  settle()
  expect nearest_color(tab, "C3", [at(-33.0, 8.0)], juices) == "red"
  expect tab.is_visible("Acid −9, and the juice is red")
}

test "the forecast for a tested tile comes true" {
  tab = open_garden("Clay remembers")
  use_tool(tab, "Peat bed", "B3")
  use_tool(tab, "Tester", "C3")
  for (forecast, outcome) in [
    ("read −1", "Acid −1,"),
    ("send −1 to D3, then read −2", "Acid −2,"),
    ("send −1 to D3 and −1 to D4, then read −4 and bud sky", "Acid −4,"),
    ("send −2 to D3 and −2 to D4, then read −5", "Acid −5,"),
  ] {
    expect tab.is_visible("In the next rain it will {forecast}.")
    rain(tab, 1)
    expect tab.has_text(css(".tester h3"), outcome)
  }
}

test "the forecast tells of the shares that leave the hill" {
  tab = open_garden("Something blue")
  use_tool(tab, "Tester", "F1")
  expect tab.is_visible("In the next rain it will send −6 to the brook, then read −6.")

  drained = open_garden("Too much chalk")
  use_tool(drained, "Drain", "B3")
  use_tool(drained, "Tester", "B3")
  expect drained.is_visible("In the next rain it will send +24 down the drain, then read +24.")
}

test "there's no forecast once there'll be no more rain" {
  tab = open_garden("Soft edges")
  use_tool(tab, "Tester", "C3")
  expect tab.has_text(css(".tester"), "In the next rain")
  rain(tab, 4)
  expect tab.is_disabled("Forecast") and not tab.has_text(css(".tester"), "In the next rain")
}
