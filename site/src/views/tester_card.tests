import test_tabs { css }
import ../art/layout { at }
import ../helpers {
  hillside, hover_tile, loam, nearest_color, open_garden, open_page, rain, settle, use_tool,
}

with test_tabs

test "the tester reads any tile, and is no change" {
  tab = open_garden("Two weddings")
  for (tile, heading, shade) in [
    ("B2", "Acid −12, and the juice is red", "blue −6 or less"),
    ("D2", "Acid −3, and the juice is magenta", "sky −5 to −2"),
    ("C1", "Neutral, and the juice is purple", "lilac −1 to +1"),
    ("D6", "Lime +3, and the juice is teal", "blush +2 to +5"),
    ("C4", "Lime +6, and the juice is green", "pink +6 or more"),
  ] {
    use_tool(tab, "Tester", tile)
    expect tab.texts(css(".tester h3")) == [heading]
    expect tab.texts(css(".tester [aria-current=true]")) == [shade]
  }

  expect tab.is_disabled("Undo")
  tab.click("Visitors")
  tab.click("Garden your own hill")
  expect tab.texts(css(".tester h3")) == ["Cabbage juice"]
}

test "a peat bed's own acid is told apart from the soil's" {
  tab = open_page()
  use_tool(tab, "Peat bed", "F3")
  use_tool(tab, "Tester", "F3")
  expect tab.is_visible("Acid −30, and the juice is red")
  expect tab.is_visible("F3: a peat bed on loam. The soil alone reads −6.")
}

test "with peat on limy soil, the juice and the forecast count the peat, and the scale doesn't" {
  tab = open_page()
  juices = [("red", 0xd92f3f), ("green", 0x45a650), ("loam", loam)]
  use_tool(tab, "Peat bed", "F7")
  use_tool(tab, "Tester", "F7")
  settle()
  expect tab.is_visible("Acid −18, and the juice is red")
  expect nearest_color(tab, "F7", [at(-33.0, 8.0)], juices) == "red"
  expect tab.is_visible("In the next rain it will send −18 to the brook, then read −18.")
  expect tab.texts(css(".tester [aria-current=true]")) == ["pink +6 or more"]
}

test "a right click leaves the jar on a tile, where it follows the seasons" {
  tab = open_page()
  juices = [("red", 0xd92f3f), ("purple", 0x6b3fa8), ("loam", loam)]
  use_tool(tab, "Peat bed", "B3")
  hover_tile(tab, "C3")
  tab.right_click(hillside())
  settle()
  expect nearest_color(tab, "C3", [at(-33.0, 8.0)], juices) == "purple"
  rain(tab, 2)
  settle()
  expect nearest_color(tab, "C3", [at(-33.0, 8.0)], juices) == "red"
  expect tab.is_visible("Acid −9, and the juice is red")
}
