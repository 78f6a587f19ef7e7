import test_tabs { BrowserTab, css }
import ./art/layout { at }
import ./helpers {
  caption, counts, date, go_to, nearest_color, open_garden, open_played, painted_bubbles,
  painted_shades, rain, reasons_to_wait, sand, saved_text, score, seasons_that_wait, settle, ticked,
  use_tool,
}

with test_tabs

// Look ahead.

test "Look ahead follows each change, makes none, and comes true" {
  set_time_limit(2m)
  row = "F2 F3 F4 F5 F6 F7 F8"
  tab = open_garden("Dusk to dawn")
  use_tool(tab, "Peat bed", "C1")
  use_tool(tab, "Chalk wall", "C6")
  expect counts(tab) == "1 of 7 planted in the right soil" and ticked(tab, row) == "F5"
  expect painted_bubbles(tab, "F2 F5") == "none none"
  saved = saved_text(tab)
  tab.click("Look ahead")
  expect counts(tab) == "7 of 7 will bloom as asked" and ticked(tab, row) == row
  expect tab.is_visible("Looking ahead: what will bloom in Summer, year 2")
  expect score(tab) == "0/12" and saved_text(tab) == saved

  use_tool(tab, "Chalk wall", "C6 C5")
  expect counts(tab) == "4 of 7 will bloom as asked" and ticked(tab, row) == "F2 F3 F4 F7"
  expect painted_bubbles(tab, "{row} F9") == "blue blue sky blush pink pink blush none"
  expect caption(tab, "F5") == "F5: a lilac bush on sand. Will bloom blush"
  expect date(tab) == "Summer, year 1" and tab.count(css(".seasons button:enabled")) == 1
  rain(tab, 4)
  expect painted_bubbles(tab, "F2 F5") == "none none" and counts(tab) == "4 of 7 bloomed as asked"
  expect painted_shades(tab, row) == "blue blue sky blush pink pink blush"
}

test "two weddings are mended, spoiled and mended again, season by season" {
  set_time_limit(2m)
  tab = open_played("Two weddings", "drain B2, terrace B4 C4, rain 4, trowel B2, drain B4, rain 4")
  tab.click("Back to the first summer")
  tab.click("Look ahead")
  expect counts(tab) == "3 of 3 will bloom as asked; 0 of 3 will bloom as asked"
  expect painted_bubbles(tab, "D4 E4 E5") == "pink pink pink"
  go_to(tab, "Summer, year 2")
  expect tab.count(css(".uses li")) == 2
  use_tool(tab, "Trowel", "C4")
  use_tool(tab, "Terrace", "B2 B2")
  expect counts(tab) == "Granted; 2 of 3 will bloom as asked"
  expect painted_bubbles(tab, "D4 E4 E5") == "blue blue sky"
  use_tool(tab, "Terrace", "C3 C3")
  expect counts(tab) == "Granted; 3 of 3 will bloom as asked" and score(tab) == "0/12"
  go_to(tab, "Summer, year 3")
  expect tab.is_visible("A rosette for you") and score(tab) == "1/12"

  go_to(tab, "Summer, year 1")
  tab.click("Strike out 1: Drain placed on B2")
  expect counts(tab) == "1 of 3 will bloom as asked; The visit after"
  go_to(tab, "Summer, year 2")
  expect tab.is_visible("Not quite") and reasons_to_wait(tab).size == 7
  expect tab.count(css(".seasons button:enabled")) == 5 and score(tab) == "1/12"
  tab.reload()
  tab.click("Undo")
  expect date(tab) == "Summer, year 1" and caption(tab, "B2") == "B2: a drain on sand"
  expect seasons_that_wait(tab) == []
  go_to(tab, "Summer, year 3")
  expect tab.is_visible("A rosette for you")
}

test "Look ahead leaves out the uses that wait" {
  set_time_limit(2m)
  tab = open_played(
    "Clay remembers",
    "peat B3, rain 3, trowel B3, peat D2, rain 2, trowel D2, peat D6, rain 3",
  )
  go_to(tab, "Summer, year 1")
  use_tool(tab, "Peat bed", "B3 B2")
  tab.press("l")
  for count in [1, 4, 6] {
    expect counts(tab) == "{count} of 6 will bloom as asked"
    tab.click("Undo")
  }
}

test "a bush that a later season plants counts, unless it's too late to bud" {
  set_time_limit(2m)
  tab = open_played("Soft edges", "chalk B3, rain 2, bush E3 E4, rain 1, bush E5")
  go_to(tab, "Summer, year 1")
  expect counts(tab) == "0 of 4 planted in the right soil"
  tab.click("Look ahead")
  expect painted_bubbles(tab, "E3 E4 E5") == "blush pink none"
  expect counts(tab) == "2 of 4 will bloom as asked" and ticked(tab, "E3 E4 E5 E6") == "E3 E4"
}

test "on your own hill, it shows next summer's flowers" {
  set_time_limit(2m)
  tab = open_played("Your own hill", "rain 40")
  expect date(tab) == "Summer, year 11"
  expect caption(tab, "B1").contains("blue") and caption(tab, "E2").contains("blue")
  tab.type("Go to a year", "Year 1")
  use_tool(tab, "Chalk wall", "A1")
  tab.click("Look ahead")
  expect painted_bubbles(tab, "B1 C2 E2") == "pink blush blue"
  expect caption(tab, "B1") == "B1: a blue bush on loam. Will bloom pink"
  tab.click("Look ahead")
  tab.type("Go to a year", "Year 11")
  expect painted_bubbles(tab, "B1") == "none"
    and painted_shades(tab, "B1 C2 E2") == "pink pink pink"
}

// The forecast.

fn forecast_tags(tab: BrowserTab, tiles: Str) -> Text {
  papers = [
    ("blue", 0x1a4bd1), ("sky", 0x8ed1f5), ("lilac", 0xba94e1), ("blush", 0xfcbfc9),
    ("pink", 0xe81779), ("none", sand),
  ]
  settle()
  tiles.words().list().map(tile => nearest_color(tab, tile, [at(0.0, -19.0)], papers)).join(" ")
}

test "the forecast on the hill follows each change, and the bushes bud as it said" {
  tab = open_garden("Dusk to dawn")
  tab.click("Forecast")
  expect tab.texts(css("figcaption")) == ["The soil in autumn, and the drops on their way"]
  expect forecast_tags(tab, "D1 D7 F2") == "none none lilac"
  use_tool(tab, "Peat bed", "C1")
  use_tool(tab, "Chalk wall", "C6")
  expect forecast_tags(tab, "D1 D7 E1") == "blue pink none"
  rain(tab, 2)
  expect forecast_tags(tab, "F3 F4 F5 F6 F7") == "blue sky lilac blush pink"
  tab.click("Forecast")
  rain(tab, 2)
  expect forecast_tags(tab, "D1") == "none"
  expect painted_shades(tab, "F3 F4 F5 F6 F7") == "blue sky lilac blush pink"
}

test "on a phone, the labels leave the forecast's shares showing" {
  set_time_limit(2m)
  tab = open_garden("A sailor's jersey")
  use_tool(tab, "Peat bed", "A2")
  rain(tab, 1)
  tab.click("Forecast")
  tab.resize(360, 740, pixel_ratio: 3.0)
  settle()

  // This is the paper just beside the top of the 6 that B2 sends to C3.
  papers = [("share", 0x241f38), ("label", 0xe81779), ("rim", 0xffffff)]
  expect nearest_color(tab, "B2", [at(18.0, 37.0)], papers) == "share"
}

test "the forecast has a figure on a drain, on a phone too" {
  set_time_limit(2m)
  tab = open_garden("Two weddings")
  use_tool(tab, "Drain", "B2")
  use_tool(tab, "Terrace", "B4 C4")
  rain(tab, 2)
  tab.resize(each(1280, 360), 740, pixel_ratio: 3.0)
  papers = [("figure", 0x241f38), ("bare", sand)]
  for expected in ["bare", "figure"] {
    settle()
    expect nearest_color(tab, "B2", [at(-10.0, 26.0)], papers) == expected
    tab.click("Forecast")
  }
}

// The two switches.

fn switches(tab: BrowserTab) -> Text {
  ["Forecast", "Look ahead"].filter(it => tab.attribute(it, "aria-pressed") == "true").join(", ")
}

test "each switch turns the other off, and neither works on a verdict's day" {
  tab = open_played("The twins", "rain 3")
  expect switches(tab) == ""
  for (key, on) in [("l", "Look ahead"), ("f", "Forecast"), ("l", "Look ahead"), ("l", "")] {
    tab.press(key)
    expect switches(tab) == on
  }

  rain(tab, 1)
  for (key, switch) in [("f", "Forecast"), ("l", "Look ahead")] {
    tab.press(key)
    expect switches(tab) == "" and tab.is_disabled(switch)
  }
}
