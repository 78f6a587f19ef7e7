// Several tabs that share one save, and a tab that has missed what another did.
import json
import test_tabs
import ./helpers {
  caption, date, drag, go_to, in_hand, journal_for, listed, miss_change, open_garden, open_page,
  open_played, open_saved, rain, save_unheard, saved_notebook, score, seasons_that_wait, toasts,
  turn_to, two_weddings, use_tool,
}
import ./rules/notebook { Notebook }
import ./rules/sketch { steps_from }
import ./rules/visitors { own_title }

with test_tabs

test "two tabs tend the same garden" {
  first = open_garden("own hill")
  second = open_page()
  use_tool(first, "Drain", "B3")
  rain(second, 1)
  rain(first, 1)
  expect second.is_visible("Winter, year 1") and caption(second, "B3") == "B3: a drain on sand"
}

test "starting over spares a garden that another tab opens while the question is up" {
  set_time_limit(2m)
  first = open_garden("own hill")
  rain(first, 2)
  turn_to(first, "The twins")
  rain(first, 1)
  first.click("Start over")
  _ = open_garden("own hill")
  expect first.is_visible("Start “The twins” over?")
  first.click("Clear it")
  expect first.is_visible("Your own hill") and first.is_visible("Winter, year 1")
  turn_to(first, "The twins")
  expect first.is_visible("Summer, year 1")
}

test "starting over spares changes that another tab makes while the question is up" {
  set_time_limit(2m)
  first = open_garden("own hill")
  rain(first, 1)
  first.click("Start over")
  rain(open_page(), 1)
  first.click("Clear it")
  expect first.is_visible("Winter, year 1") and toasts(first).contains("another tab")
}

test "two tabs rework one garden, and each follows the other to its season" {
  set_time_limit(2m)
  first = open_played("The twins", "rain 3")
  second = open_page()
  go_to(first, "Autumn, year 1")
  use_tool(second, "Peat bed", "C3")
  go_to(second, "Summer, year 1")
  use_tool(first, "Peat bed", "C4")
  expect date(second) == "Summer, year 1" and seasons_that_wait(second) == ["Autumn, year 1"]
  second.click("Undo")
  first.click("Undo")
  expect date(second) == "Autumn, year 1" and caption(second, "C3") == "C3: bare sand"
}

test "a tool is put down when another tab opens a garden without it" {
  first = open_garden("own hill")
  use_tool(first, "Clay", "")
  _ = open_garden("Soft edges")
  expect in_hand(first) == "Bush"
}

test "Undo in a tab that has fallen behind catches up, and costs no change" {
  tab = open_garden("own hill")
  rain(tab, 1)
  var newer = saved_notebook(tab)
  newer.journals[own_title] = journal_for(own_title, "rain 1, clay B3 C3, rain 4", 5)
  save_unheard(tab, newer)
  tab.click("Undo")
  expect saved_notebook(tab) == newer
  expect tab.is_visible("Autumn, year 2") and toasts(tab).contains("another tab")
  tab.click("Undo")
  expect tab.is_visible("Summer, year 2")
}

test "going back in a tab that has fallen behind catches up, and costs no change" {
  tab = open_played("Two weddings", two_weddings)
  var newer = saved_notebook(tab)
  newer.journals["Two weddings"] = journal_for("Two weddings", "drain B3, rain 2", 2)
  save_unheard(tab, newer)
  tab.click("Back to the first summer")
  newer.journals["Two weddings"].season = 0
  expect saved_notebook(tab) == newer and caption(tab, "B3") == "B3: a drain on sand"
}

test "a tab that has missed only a turn to another season works in the season that it shows" {
  tab = open_garden("own hill")
  rain(tab, 2)
  var newer = saved_notebook(tab)
  newer.journals[own_title].season = 0
  save_unheard(tab, newer)
  use_tool(tab, "Drain", "B3")
  expect saved_notebook(tab).journals[own_title] == journal_for(own_title, "rain 2, drain B3", 2)
}

test "a tab that has fallen behind wins a rosette just when it pleases the visitor" {
  for (shown, missed, expected) in [
    ("peat D4", "peat D4, rain 3", "1/12"),
    ("peat D4, rain 3", "peat C3, rain 3", "0/12"),
  ] {
    var saved = Notebook {}
    saved.older_steps["Something blue"] = steps_from(shown)
    tab = open_saved(json.encode(saved))
    saved.older_steps["Something blue"] = steps_from(missed)
    save_unheard(tab, saved)
    while not tab.is_disabled("Let it rain") { rain(tab, 1) }
    expect score(tab) == expected
    tab.close()
  }
}

test "a tab that has fallen behind wins no rosette by going to a day that has since gone wrong" {
  tab = open_played("Something blue", "peat D4, rain 4")
  tab.click("Go to Spring, year 1")
  newer = Notebook { older_steps: Map.of(["Something blue"], it => (it, List.filled(4, :rain))) }
  save_unheard(tab, newer)
  go_to(tab, "Summer, year 2")
  expect tab.is_visible("Not quite") and score(tab) == "0/12"
}

test "a tab that has missed a change moves nothing" {
  set_time_limit(2m)
  tab = open_played("The twins", "peat C3")
  miss_change(tab, () => drag(tab, "C3 C4"))
  drag(tab, "C3 C2")
  expect listed(tab) == ["Peat bed placed on C3", "Peat bed moved from C3 to C4"]
  expect toasts(tab).contains("another tab")
}

test "a tab that has missed a change strikes nothing out" {
  set_time_limit(2m)
  tab = open_played("The twins", "peat C3, chalk C4")
  miss_change(tab, () => tab.click("Strike out 1: Peat bed placed on C3"))
  tab.click("Strike out 1: Peat bed placed on C3")
  expect listed(tab) == ["Chalk wall placed on C4"]
  expect toasts(tab).contains("another tab")
}
