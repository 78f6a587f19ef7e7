import json
import test_tabs { BrowserTab, css }
import ../answer
import ../art/layout { at }
import ../helpers {
  go_to, listed, loam, nearest_color, open_garden, open_page, open_played, painted_names,
  painted_peat, rain, saved_notebook, saved_text, settle, store_save, turn_to, use_tool,
}
import ../rules/notebook { Notebook }
import ../rules/visitors { visitors }

with test_tabs

const offer = "Start over on a fresh hill"

fn follow_hanas_answer(tab: BrowserTab) {
  use_tool(tab, "Peat bed", "B3")
  rain(tab, 3)
  use_tool(tab, "Trowel", "B3")
  use_tool(tab, "Peat bed", "D2")
  rain(tab, 2)
  use_tool(tab, "Peat bed", "D2 D6")
  rain(tab, 3)
}

test "following the answer word for word pleases the visitor" {
  set_time_limit(2m)
  tab = open_garden("Clay remembers")
  tab.click("Stuck? Show an answer")
  expect tab.texts(css(".answer li")) == [
    "Summer, year 1: peat bed at B3.",
    "Spring, year 1: clear B3; peat bed at D2.",
    "Autumn, year 2: clear D2; peat bed at D6.",
  ]
  follow_hanas_answer(tab)
  tab.click("Next visitor")
  expect tab.is_visible("A change of heart") and tab.count(css(".answer ol")) == 0
}

test "after a failed try, the answer offers the fresh hill that it needs" {
  set_time_limit(2m)
  tab = open_played("Clay remembers", "peat B3, rain 1, peat B3, rain 7")
  tab.click("Back to the first summer")
  tab.click("Stuck? Show an answer")
  expect tab.is_visible("This answer is for a fresh hill.")
  tab.click(offer)
  expect tab.is_visible("Start “Clay remembers” over?")
  tab.click("Cancel")
  go_to(tab, "Autumn, year 1")
  expect listed(tab) == ["Peat bed taken back from B3"]

  tab.click(offer)
  tab.click("Clear it")
  expect listed(tab) == [] and tab.is_disabled("Undo")
  expect tab.count(css(".answer li")) == 3 and not tab.is_visible(offer)
  expect tab.is_focused("Hide the answer")
  follow_hanas_answer(tab)
  expect tab.is_visible("A rosette for you")
}

// ../answer.tests has it that each answer works on a fresh hill, so this is the way to one.
test "however a garden was left, its answer says what it's for, and is one yes away from that" {
  set_time_limit(2m)
  (plan, season) = each(
    ("rain 0", ""),
    ("rain 2", "Summer, year 1"),
    ("drain C3 C3", ""),
    ("rain 1, drain B2", "Summer, year 1"),
    ("rain 4", ""),
    ("drain B2, terrace B4 C4, rain 5", ""),
  )
  tab = open_played("Two weddings", plan)
  if season != "" { go_to(tab, season) }
  left = saved_text(tab)
  tab.click("Stuck? Show an answer")
  expect saved_text(tab) == left
  expect tab.is_visible(offer) == tab.is_enabled("Start over")
  expect tab.texts(css(".answer > *")).first() == "This answer is for a fresh hill."
  if tab.is_visible(offer) {
    tab.click(offer)
    tab.click("Clear it")
  }

  saved = saved_notebook(tab)
  expect saved.journal("Two weddings").changes == [] and saved.season("Two weddings") == 0
  expect tab.texts(css(".answer > *")).first() == "This answer is for a fresh hill."
}

// ../answer.tests follows each of these.
test "each visitor's card has their whole answer, even once the gardener has gone astray" {
  set_time_limit(2m)
  tab = open_page()
  for visitor in visitors {
    turn_to(tab, visitor.title)
    use_tool(tab, tab.texts(css(".tool > span"))[0], "C1")
    tab.click("Stuck? Show an answer")
    gardens = answer.layouts(visitor.request, visitor.answer)
    expect tab.texts(css(".answer li")) == answer.instructions(visitor.request.garden, gardens)
  }
}

test "the answer says which way each terrace spills" {
  tab = open_garden("A blue stream")
  tab.click("Stuck? Show an answer")
  expect tab.is_visible(
    "Summer, year 1: terrace to the right at A2, C3; terrace to the left at B3."
  )
}

test "the ghosts are those of the present season" {
  tab = open_garden("Clay remembers")
  tab.click("Stuck? Show an answer")
  for expected in ["ghost bare", "bare ghost"] {
    expect painted_peat(tab, "B3 D2") == expected
    rain(tab, 3)
  }
}

test "the tiles that an answer names have their names, for as long as it shows" {
  set_time_limit(2m)
  tiles = "B2 B3 C3 D2 D6 E2"
  tab = open_garden("Clay remembers")
  expect painted_names(tab, tiles) == ""
  tab.click("Stuck? Show an answer")
  expect painted_names(tab, tiles) == "B3 D2 D6"
  rain(tab, 8)
  expect tab.has_text(css(".ending"), "C3 was to be sky")
  expect painted_names(tab, tiles) == "B3 C3 D2 D6"
  tab.click("Hide the answer")
  expect painted_names(tab, tiles) == "C3"
  tab.click("Undo")
  expect painted_names(tab, tiles) == ""
}

test "a name goes with its answer when the visitor is pleased" {
  tab = open_page()
  tab.click("Stuck? Show an answer")
  use_tool(tab, "Peat bed", "D4")
  rain(tab, 3)
  expect painted_names(tab, "D4") == "D4"
  rain(tab, 1)
  expect tab.count(css(".answer ol")) == 0 and painted_names(tab, "D4") == ""
}

test "on a phone, a reading moves over for its tile's name" {
  set_time_limit(2m)
  tab = open_page()
  use_tool(tab, "Peat bed", "D4")
  tab.click("Forecast")
  tab.resize(360, 740, pixel_ratio: 3.0)
  papers = [("reading", 0x1a4bd1), ("name", 0xffe45c), ("peat", 0x2c1c12), ("loam", loam)]
  for expected in ["reading reading", "name peat"] {
    settle()
    seen = [at(-31.0, -22.5), at(-10.0, -1.0)].map(it => nearest_color(tab, "D4", [it], papers))
    expect seen.join(" ") == expected
    tab.click(css(".visitor [aria-expanded]"))
  }
}

test "another tab's choice of visitor doesn't give their answer away" {
  set_time_limit(2m)
  first = open_page()
  first.click("Stuck? Show an answer")
  expect first.count(css(".answer ol")) == 1
  _ = open_garden("One blue note")
  expect first.is_visible("One blue note") and first.count(css(".answer ol")) == 0
}

type Arrival = guest_book | heard_from_another_tab | found_on_saving

test "however a garden comes to be open, its answer waits to be asked for" {
  set_time_limit(2m)
  tab = open_page()
  tab.click("Stuck? Show an answer")
  elsewhere = json.encode(Notebook { open: "Clay remembers" })
  match each(Arrival.all) {
    :guest_book => turn_to(tab, "Clay remembers")
    :heard_from_another_tab => store_save(tab, elsewhere)
    :found_on_saving => {
      store_save(tab, elsewhere, is_heard: false)
      rain(tab, 1)
    }
  }

  tab.hover("Let it rain")
  for (answers, expected) in [(0, "bare"), (1, "ghost")] {
    expect painted_peat(tab, "B3") == expected
    expect tab.is_visible("Clay remembers") and tab.count(css(".answer ol")) == answers
    tab.click(css(".visitor [aria-expanded]"))
  }
}
