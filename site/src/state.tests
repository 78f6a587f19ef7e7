import json
import test_tabs { css }
import ./helpers {
  caption, journal_for, open_played, open_saved, rain, saved_notebook, two_weddings,
}
import ./rules/notebook { Notebook }
import ./rules/sketch { steps_from }
import ./rules/visitors { own_title }

with test_tabs

test "undoing and starting over cut just the open journal, and going back cuts nothing" {
  var expected = Notebook { pleased: ["The twins"] }
  expected.older_steps[own_title] = steps_from("clay B3, rain 2")
  expected.journals["Soft edges"] = journal_for("Soft edges", "rain 2", 1)
  expected.older_steps["Something blue"] = steps_from("peat C3, rain 1, trowel C3, rain 3")
  tab = open_saved(json.encode(expected))
  for (buttons, kept, season) in [
    ("Undo", "peat C3, rain 1, trowel C3, rain 2", 3),
    ("Let it rain;Back to the first summer", "peat C3, rain 1, trowel C3, rain 3", 0),
    ("Let it rain;Let it rain", "peat C3, rain 1, trowel C3, rain 3", 2),
    ("Start over;Clear it", "rain 0", 0),
  ] {
    for button in buttons.split(';') { tab.click(button) }
    expected.journals["Something blue"] = journal_for("Something blue", kept, season)
    expect saved_notebook(tab) == expected
  }
}

test "going back never asks, and the rain then finds each season as it was left" {
  set_time_limit(2m)
  tab = open_played("Two weddings", two_weddings)
  tab.click("Back to the first summer")
  expect tab.count(css("dialog")) == 0
  tab.reload()
  expect tab.texts(css(".calendar h2")) == ["Summer, year 1"]
  expect ["B2", "B4", "C4"].map(tile => caption(tab, tile)) == [
    "B2: a drain on sand",
    "B4: bare sand, terraced to the left",
    "C4: bare sand, terraced to the left",
  ]

  rain(tab, 4)
  expect ["B2", "B4"].map(tile => caption(tab, tile))
    == ["B2: bare sand", "B4: a drain on sand, terraced to the left"]
  expect saved_notebook(tab).journals["Two weddings"]
    == journal_for("Two weddings", two_weddings, 4)
}

test "a garden can be tended for centuries" {
  set_time_limit(2m)
  var ancient = Notebook { open: own_title }
  ancient.older_steps[own_title] = steps_from("rain 2000")
  tab = open_saved(json.encode(ancient))
  expect tab.is_visible("Summer, year 501")
  rain(tab, 1)
  expect tab.is_visible("Autumn, year 501")
}
