import test_tabs { BrowserTab, css }
import ../art/layout { at }
import ../helpers { nearest_color, open_garden, painted_shades, rain, sand, settle, use_tool }

with test_tabs

fn forecast_tags(tab: BrowserTab, tiles: Str) -> Text {
  papers = [
    ("blue", 0x1a4bd1), ("sky", 0x8ed1f5), ("lilac", 0xba94e1), ("blush", 0xfcbfc9),
    ("pink", 0xe81779), ("none", sand),
  ]
  settle()
  tiles.words().list().map(tile => nearest_color(tab, tile, [at(0.0, -19.0)], papers)).join(" ")
}

test "the forecast on the hill follows each change, and the bushes bud as it said" {
  tab = open_garden("Dusk to dawn")
  tab.click("Forecast")
  expect tab.texts(css("figcaption")) == ["The soil in autumn, and the drops on their way"]
  expect forecast_tags(tab, "D1 D7 F2") == "none none lilac"
  use_tool(tab, "Peat bed", "C1")
  use_tool(tab, "Chalk wall", "C6")
  expect forecast_tags(tab, "D1 D7 E1") == "blue pink none"
  rain(tab, 2)
  expect forecast_tags(tab, "F3 F4 F5 F6 F7") == "blue sky lilac blush pink"
  tab.click("Forecast")
  rain(tab, 2)
  expect forecast_tags(tab, "D1") == "none"
  expect painted_shades(tab, "F3 F4 F5 F6 F7") == "blue sky lilac blush pink"
}

test "on a phone, the labels leave the forecast's shares showing" {
  set_time_limit(2m)
  tab = open_garden("A sailor's jersey")
  use_tool(tab, "Peat bed", "A2")
  rain(tab, 1)
  tab.click("Forecast")
  tab.resize(360, 740, pixel_ratio: 3.0)
  settle()

  // This is the paper just beside the top of the 6 that B2 sends to C3.
  papers = [("share", 0x241f38), ("label", 0xe81779), ("rim", 0xffffff)]
  expect nearest_color(tab, "B2", [at(18.0, 37.0)], papers) == "share"
}

test "the forecast has a figure on a drain, on a phone too" {
  set_time_limit(2m)
  tab = open_garden("Two weddings")
  use_tool(tab, "Drain", "B2")
  use_tool(tab, "Terrace", "B4 C4")
  rain(tab, 2)
  tab.resize(each(1280, 360), 740, pixel_ratio: 3.0)
  papers = [("figure", 0x241f38), ("bare", sand)]
  for expected in ["bare", "figure"] {
    settle()
    expect nearest_color(tab, "B2", [at(-10.0, 26.0)], papers) == expected
    tab.click("Forecast")
  }
}

test "the forecast for a tested tile comes true" {
  tab = open_garden("Clay remembers")
  use_tool(tab, "Peat bed", "B3")
  use_tool(tab, "Tester", "C3")
  for (forecast, outcome) in [
    ("read −1", "Acid −1,"),
    ("send −1 to D3, then read −2", "Acid −2,"),
    ("send −1 to D3 and −1 to D4, then read −4 and bud sky", "Acid −4,"),
    ("send −2 to D3 and −2 to D4, then read −5", "Acid −5,"),
  ] {
    expect tab.is_visible("In the next rain it will {forecast}.")
    rain(tab, 1)
    expect tab.has_text(css(".tester h3"), outcome)
  }
}

test "the forecast tells of the shares that leave the hill" {
  tab = open_garden("Something blue")
  use_tool(tab, "Tester", "F1")
  expect tab.is_visible("In the next rain it will send −6 to the brook, then read −6.")

  drained = open_garden("Too much chalk")
  use_tool(drained, "Drain", "B3")
  use_tool(drained, "Tester", "B3")
  expect drained.is_visible("In the next rain it will send +24 down the drain, then read +24.")
}

test "there's no forecast once there'll be no more rain" {
  tab = open_garden("Soft edges")
  use_tool(tab, "Tester", "C3")
  expect tab.has_text(css(".tester"), "In the next rain")
  rain(tab, 4)
  expect tab.is_disabled("Forecast") and not tab.has_text(css(".tester"), "In the next rain")
}
