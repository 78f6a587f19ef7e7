import test_tabs { css, wait }
import ./art/layout { at }
import ./helpers {
  caption, counts, hillside, hover_tile, nearest_color, open_garden, open_page, painted_leaves,
  painted_peat, painted_shades, painted_soils, rain, score, settle, small_phone, spot, turn_to,
  use_tool,
}
import ./rules/visitors { visitors }

with test_tabs

test "the README's example goes as it says" {
  set_time_limit(2m)
  tab = open_page()
  use_tool(tab, "Peat bed", "D4")
  use_tool(tab, "Tester", "E4")
  for rains, (reading, count) in [
    ("Neutral", "0 of 3 planted in the right soil"),
    ("Acid −6", "2 of 3 planted in the right soil"),
    ("Acid −9", "3 of 3 will bud as asked"),
    ("Acid −10", "3 of 3 budded as asked"),
    ("Acid −11", "Granted"),
  ] {
    if rains > 0 { rain(tab, 1) }
    expect tab.has_text(css(".tester h3"), "{reading},") and counts(tab) == count
  }

  expect score(tab) == "1/12"
}

test "each tile is drawn in its own soil, and each bush in its own shade" {
  tab = open_garden("own hill")
  settle()
  expect painted_soils(tab, "A2 C1 F1") == "sand loam clay"
  expect painted_shades(tab, "B1 D1 D4 D7 B5") == "blue sky lilac blush pink"
}

test "a new bush is only leaves until it has budded" {
  tab = open_garden("own hill")
  use_tool(tab, "Bush", "B3")
  use_tool(tab, "Chalk wall", "A2")
  settle()
  expect painted_shades(tab, "B3") == "leaves"
  expect caption(tab, "B3") == "B3: a young bush on sand"
  rain(tab, 4)
  settle()
  expect tab.is_visible("Summer, year 2")
  expect painted_shades(tab, "B3") == "pink"
}

test "a terrace turns and levels as its tool says" {
  tab = open_garden("own hill")
  for ending in [", terraced to the left", ", terraced to the right", ""] {
    use_tool(tab, "Terrace", "D3")
    expect caption(tab, "D3") == "D3: a peat bed on loam{ending}"
  }
}

test "a bush keeps its color while its terrace is turned" {
  tab = open_garden("own hill")
  for ending in [", terraced to the left", ", terraced to the right", ""] {
    use_tool(tab, "Terrace", "B1")
    settle()
    expect caption(tab, "B1") == "B1: a blue bush on loam{ending}"
    expect painted_shades(tab, "B1") == "blue"
  }
}

test "a tool shows a ghost of what it would place, but only while there's one to place" {
  tab = open_page()
  hover_tile(tab, "C3")
  expect painted_peat(tab, "C3") == "ghost"
  use_tool(tab, "Peat bed", "C3")
  hover_tile(tab, "C4")
  expect painted_peat(tab, "C3 C4") == "solid bare"
}

test "with animation on, hurried showers end in the right picture" {
  set_time_limit(2m)
  tab = open_page()
  tab.set_reduced_motion(false)
  rain(tab, 1)
  use_tool(tab, "Peat bed", "D4")
  rain(tab, 3)
  wait(3s)
  expect painted_shades(tab, "E4 F5 F9") == "blue sky pink"
}

test "it fits a phone, and a finger places a piece once" {
  tab = open_garden("One blue note")
  tab.resize(360, 740, pixel_ratio: 2.0)
  expect not tab.overflows_horizontally(css("html"))
  point = spot(tab, "D4")
  tab.finger_down(hillside(), point.x, point.y)
  tab.cancel_touch()
  expect tab.is_disabled("Undo")
  tab.finger_down(hillside(), point.x, point.y)
  tab.finger_up()
  settle()
  expect painted_shades(tab, "D4 B1") == "leaves lilac"
  expect tab.texts(css(".tool b"))[0] == "6 left"
}

test "on a small phone, every garden's hill, strip, tools and count fit without scrolling" {
  set_time_limit(3m)
  tab = open_page(window: small_phone, has_touch_screen: each(false, true))
  for title in visitors.map(it => it.title) + ["own hill"] {
    turn_to(tab, title)
    rain(tab, 2)
    expect not tab.overflows_horizontally(css("html"))
    for box in tab.bounding_boxes(css("#hillside, .seasons button, .tool, .count")) {
      expect box.height > 0.0 and box.y >= 0.0 and box.y + box.height <= 667.0
    }

    expect tab.bounding_boxes(css(".seasons button")).all(box => min(box.width, box.height) >= 28.0)
    [.., neighbor, tester] = tab.bounding_boxes(css(".tool")) else panic("there are too few tools")
    expect (title, (tester.y - neighbor.y).abs() < 5.0) == (title, true)
    expect tab.is_visible(css(".count")) == (title != "own hill")
  }
}

test "trickles run where the seepage will, and a terrace's wall stands on the other side" {
  tab = open_garden("Deckchair stripes")
  colors = [("acid", 0x6e97db), ("lime", 0xe485a8), ("wall", 0x989ea8), ("dry", 0x6d5035)]
  for (tool, expected) in [
    ("Peat bed", "acid acid"), ("Chalk wall", "lime lime"), ("Terrace", "lime wall"),
    ("Terrace", "wall lime"), ("Trowel", "dry dry"),
  ] {
    use_tool(tab, tool, "A1")
    settle()
    seen = [-25.0, 25.0].map(x => nearest_color(tab, "A1", [at(x, 41.5)], colors))
    expect seen.join(" ") == expected
  }
}

test "leaves turn in autumn" {
  tab = open_garden("Soft edges")
  use_tool(tab, "Bush", "B3")
  for expected in ["green", "gold"] {
    settle()
    expect painted_leaves(tab, "B3") == expected
    rain(tab, 1)
  }
}

test "random clicks and keys break nothing" {
  set_time_limit(2m)
  open_page().run_random_steps(60)
}
