import test_tabs { BrowserTab, css }
import ../helpers {
  caption, date, go_to, open_garden, open_played, open_saved, rain, score, toasts, use_tool,
}

with test_tabs

fn open_seasons(tab: BrowserTab) -> Int { tab.count(css(".seasons button:enabled")) }

test "each season that has been reached can be gone to, with its own garden and shed" {
  set_time_limit(2m)
  tab = open_garden("Clay remembers")
  expect tab.count(css(".seasons button")) == 9 and open_seasons(tab) == 1
  rain(tab, 1)
  use_tool(tab, "Peat bed", "B3")
  rain(tab, 2)
  for (season, tile, left) in [
    ("Summer, year 1", "bare", "1 left"),
    ("Autumn, year 1", "a peat bed on", "0 left"),
  ] {
    go_to(tab, season)
    tab.reload()
    expect date(tab) == season and open_seasons(tab) == 4
    expect tab.name_of(css(".seasons [aria-current=true]")) == "Go to {season}"
    expect caption(tab, "B3") == "B3: {tile} loam" and tab.texts(css(".tool b")) == [left]
  }

  // Going to a season was no change, so it's the last rain that's undone.
  tab.click("Undo")
  expect date(tab) == "Winter, year 1" and open_seasons(tab) == 3
  go_to(tab, "Summer, year 1")
  tab.click("Start over")
  tab.click("Clear it")
  expect open_seasons(tab) == 1 and tab.is_disabled("Undo")
}

test "a season can be picked by keys and by a finger" {
  tab = open_played("The twins", "rain 3")
  tab.press_in("Go to Autumn, year 1", "enter")
  expect date(tab) == "Autumn, year 1"
  tab.tap("Go to Winter, year 1")
  for expected in ["Autumn, year 1", "Summer, year 1", "Summer, year 1"] {
    tab.press("b")
    expect date(tab) == expected
  }

  expect open_seasons(tab) == 4
}

test "a rosette waits until its day is shown" {
  set_time_limit(2m)
  tab = open_played("Something blue", "rain 4")
  go_to(tab, "Summer, year 1")
  use_tool(tab, "Peat bed", "D4")
  rain(tab, 3)
  expect score(tab) == "0/12"
  tab.click(each("Let it rain", "Go to Summer, year 2"))
  expect tab.is_visible("A rosette for you") and score(tab) == "1/12"
  use_tool(tab, "Trowel", "D4")
  expect toasts(tab).contains("This visit is over")
  tab.click("Undo")
  expect date(tab) == "Summer, year 1" and score(tab) == "1/12"
}

test "an older save opens at its last season, and the forecast leaves out later uses" {
  set_time_limit(2m)
  tab = open_saved(
    `{"open":"A sailor's jersey","diaries":{"A sailor's jersey":[{"use":["peat",1]},"rain","rain",`
      + `"rain","rain",{"use":["chalk",1]},"rain",{"use":["peat",1]},"rain",{"use":["chalk",1]},`
      + `"rain","rain"]},"pleased":["A sailor's jersey"],"shows_loss":false}`
  )
  expect date(tab) == "Summer, year 3" and tab.is_visible("A rosette for you")
  go_to(tab, "Summer, year 2")
  for (tile, reading) in [("A2", "+24"), ("B2", "+12"), ("B3", "+12")] {
    use_tool(tab, "Tester", tile)
    expect tab.has_text(css(".tester"), "read {reading}.")
  }

  rain(tab, 1)
  expect date(tab) == "Autumn, year 2" and caption(tab, "A2") == "A2: a peat bed on sand"
  for (tile, reading) in [("A2", "Acid −24,"), ("B2", "Lime +12,"), ("B3", "Lime +12,")] {
    use_tool(tab, "Tester", tile)
    expect tab.has_text(css(".tester h3"), reading)
  }

  for (season, piece) in [
    ("Spring", "chalk wall"), ("Winter", "chalk wall"), ("Winter", "peat bed"),
    ("Autumn", "peat bed"), ("Autumn", "chalk wall"),
  ] {
    tab.click("Undo")
    expect date(tab) == "{season}, year 2" and caption(tab, "A2") == "A2: a {piece} on sand"
  }
}

test "the strip of your own hill reaches every season" {
  set_time_limit(2m)
  tab = open_played("Your own hill", "rain 41")
  expect tab.count(css("option")) == 11 and tab.is_disabled("Go to Winter, year 11")
  for year in [1, 7, 2, 10] {
    tab.type("Go to a year", "Year {year}")
    expect date(tab) == "Summer, year {year}"
    for season in ["Spring, year {year}", "Autumn, year {year}", "Summer, year {year + 1}"] {
      go_to(tab, season)
      expect date(tab) == season
    }
  }

  go_to(tab, "Autumn, year 11")
  go_to(tab, "Spring, year 10")
  expect date(tab) == "Spring, year 10" and tab.value("Go to a year") == "9"
}

test "the page's keys still work once a year has been picked" {
  tab = open_played("Your own hill", "rain 9")
  tab.type("Go to a year", "Year 2")
  for (key, season) in [
    ("b", "Spring, year 1"), ("r", "Summer, year 2"), ("ctrl+z", "Summer, year 3"),
  ] {
    tab.press(key)
    expect date(tab) == season
  }
}
