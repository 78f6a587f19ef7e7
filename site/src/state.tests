import json
import test_tabs { BrowserTab, css, wait }
import ./helpers {
  caption, date, in_hand, open_garden, open_page, open_played, open_saved, rain, save_key,
  save_unheard, saved_notebook, saved_text, score, store_save, toasts, turn_to, unread_key,
  use_tool,
}
import ./rules/notebook { Notebook, SavedJournal }
import ./rules/schedule { changes_from }
import ./rules/sketch { steps_from }
import ./rules/visitors { own_title }

with test_tabs

const sound = `{"diaries":{"The twins":["rain"]},"pleased":["Soft edges"]}`
const damaged = `{"diaries":{"Something blue":[{"use":["peat",39]}]}}`

fn tells_of_loss(tab: BrowserTab) -> Bool {
  tab.is_visible(
    "Your saved gardens couldn't be read, so this is a new game. The old text is still kept in "
      + "this browser."
  )
}

fn is_still_kept(tab: BrowserTab, text: Str) -> Bool {
  [save_key, unread_key].any(key => tab.stored(:local, key) == text)
}

test "a damaged notebook starts a new game, and says so until the first change" {
  tab = open_saved(damaged)
  expect tells_of_loss(tab) and score(tab) == "0/12"
  rain(tab, 1)
  expect tab.is_visible("Something blue") and tab.is_visible("Autumn, year 1")
  expect not tells_of_loss(tab) and is_still_kept(tab, damaged)
  tab.reload()
  expect tab.is_visible("Autumn, year 1") and not tells_of_loss(tab)
}

test "a save that has a part the game would drop is set aside, however deep that part is" {
  set_time_limit(2m)
  tab = open_garden("The twins")
  use_tool(tab, "Peat bed", "C3")
  use_tool(tab, "Chalk wall", "C4")
  rain(tab, 4)
  won = saved_text(tab) else panic("nothing was saved")
  for text in [
    won.replace("journals", "jornals"),
    won.replace("pleased", "plaesed"),
    sound.replace("diaries", "diarys"),
    `{"x":1}`,
    won.replace(`"season"`, `"note":"mine","season"`),
    won.replace(`"tile":12`, `"tile":12,"depth":2`),
    won.replace(`"tile":12`, `"tile":12,"tile":13`),
    won.replace(`"season":4}`, `"season":4},"The twins":{"changes":[],"season":0}`),
  ] {
    tab.store(:local, unread_key, none)
    store_save(tab, text, is_heard: false)
    tab.reload()
    expect (text, tells_of_loss(tab), score(tab)) == (text, true, "0/12")
    rain(tab, 1)
    expect tab.stored(:local, unread_key) == text
  }
}

test "a second damaged save is set aside without losing the first" {
  set_time_limit(2m)
  tab = open_saved(damaged)
  rain(tab, 1)
  store_save(tab, `{"x":1}`, is_heard: false)
  tab.reload()
  rain(tab, 1)
  expect tab.stored(:local, unread_key) == damaged
  expect tab.stored(:local, "{unread_key}.2") == `{"x":1}`
}

test "a save that only lacks parts, or has a garden that this page doesn't know, loses nothing" {
  set_time_limit(2m)
  text = each("\{}", sound, `{"diaries":{"A later garden":["rain"]},"pleased":["A later garden"]}`)
  tab = open_saved(text)
  expect not tells_of_loss(tab)
  rain(tab, 1)
  (before, after) = (json.decode<Notebook>(text), saved_notebook(tab))
  expect (after.older_steps, after.pleased) == (before.older_steps, before.pleased)
}

test "an open garden that this page doesn't know appears as your own hill, and takes its changes" {
  set_time_limit(2m)
  tab = open_saved(`{"open":"A later garden","diaries":{"A later garden":["rain"]}}`)
  expect tab.texts(css(".visitor h2")) == ["Your own hill"] and date(tab) == "Autumn, year 1"
  use_tool(tab, "Drain", "B3")
  expect saved_notebook(tab).journals.keys() == ["A later garden"] and not tells_of_loss(tab)
  turn_to(tab, "own hill")
  expect date(tab) == "Summer, year 1" and caption(tab, "B3") == "B3: bare sand"
}

type Discovery = on_loading | heard | on_raining | on_undoing | on_opening_a_garden

test "whatever the damage, and however it's found, the player is told and the text is kept" {
  set_time_limit(2m)
  tab = open_page()
  for text in ["", "[]", sound.first_bytes(30), sound.replace("rain", "snow")] {
    for discovery in Discovery.all {
      for key in tab.stored_keys(:local) { tab.store(:local, key, none) }
      expect not tells_of_loss(tab)
      store_save(tab, text, is_heard: discovery == :heard)
      match discovery {
        :on_loading => tab.reload()
        :heard => {}
        :on_raining => rain(tab, 1)
        :on_undoing => tab.press("ctrl+z")
        :on_opening_a_garden => turn_to(tab, "Soft edges")
      }

      expect (discovery, tells_of_loss(tab), is_still_kept(tab, text)) == (discovery, true, true)
    }
  }
}

test "a tab that still has the gardens saves them again, and doesn't call it a new game" {
  tab = open_saved(sound)
  store_save(tab, damaged, is_heard: each(true, false))
  expect not tells_of_loss(tab)
  rain(tab, 1)
  tab.reload()
  expect score(tab) == "1/12" and saved_notebook(tab).older_steps.has("The twins")
  expect not tells_of_loss(tab) and is_still_kept(tab, damaged)
}

type Farewell = dismissal | rain | placement | rain_in_another_tab

test "only a dismissal or a change takes the word of a loss away, and then it stays away" {
  set_time_limit(2m)
  tab = open_saved(damaged)
  use_tool(tab, "Tester", "C3")
  use_tool(tab, "Peat bed", "E4")
  tab.press("ctrl+z")
  turn_to(tab, "Soft edges")
  wait(30s)
  tab.reload()
  expect tells_of_loss(tab)
  match each(Farewell.all) {
    :dismissal => tab.click("Got it")
    :rain => rain(tab, 1)
    :placement => use_tool(tab, "Bush", "C3")
    :rain_in_another_tab => rain(open_page(), 1)
  }

  expect not tells_of_loss(tab)
  tab.press("ctrl+z")
  tab.reload()
  expect not tells_of_loss(tab) and is_still_kept(tab, damaged)
}

test "the word of a loss goes at the first press, even if nothing can be saved" {
  set_time_limit(2m)
  tab = open_saved(damaged)
  tab.set_storage_full(each(false, true))
  expect tells_of_loss(tab)
  tab.click(each("Dismiss", "Let it rain"))
  turn_to(tab, "Soft edges")
  expect not tells_of_loss(tab) and is_still_kept(tab, damaged)
}

test "a new player and a sound save hear of no loss" {
  tab = open_page()
  expect not tells_of_loss(tab)
  rain(tab, 1)
  tab.reload()
  expect not tells_of_loss(tab)
}

test "a forged save can't overdraw the shed" {
  var forged = Notebook {}
  forged.older_steps["Something blue"] = steps_from("peat C3 C4")
  tab = open_saved(json.encode(forged))
  expect caption(tab, "C3") == "C3: a peat bed on loam" and caption(tab, "C4") == "C4: bare loam"
}

test "a refused step in an older save doesn't cost the steps after it" {
  var stale = Notebook {}
  stale.older_steps["Something blue"] = steps_from("chalk C3, peat D4, rain 3")
  tab = open_saved(json.encode(stale))
  rain(tab, 1)
  expect tab.is_visible("A rosette for you")
}

// The journal of a garden whose seasons were played in order.
fn journal_for(title: Str, plan: Str, season: Size) -> SavedJournal {
  SavedJournal { changes: changes_from(request_for(title), steps_from(plan)), season }
}

test "undoing and starting over cut just the open journal, and going back cuts nothing" {
  var expected = Notebook { pleased: ["The twins"] }
  expected.older_steps[own_title] = steps_from("clay B3, rain 2")
  expected.journals["Soft edges"] = journal_for("Soft edges", "rain 2", 1)
  expected.older_steps["Something blue"] = steps_from("peat C3, rain 1, trowel C3, rain 3")
  tab = open_saved(json.encode(expected))
  for (buttons, kept, season) in [
    ("Undo", "peat C3, rain 1, trowel C3, rain 2", 3),
    ("Let it rain;Back to the first summer", "peat C3, rain 1, trowel C3, rain 3", 0),
    ("Let it rain;Let it rain", "peat C3, rain 1, trowel C3, rain 3", 2),
    ("Start over;Clear it", "rain 0", 0),
  ] {
    for button in buttons.split(';') { tab.click(button) }
    expected.journals["Something blue"] = journal_for("Something blue", kept, season)
    expect saved_notebook(tab) == expected
  }
}

test "Undo in a tab that has fallen behind catches up, and costs no change" {
  tab = open_garden("own hill")
  rain(tab, 1)
  var newer = saved_notebook(tab)
  newer.journals[own_title] = journal_for(own_title, "rain 1, clay B3 C3, rain 4", 5)
  save_unheard(tab, newer)
  tab.click("Undo")
  expect saved_notebook(tab) == newer
  expect tab.is_visible("Autumn, year 2") and toasts(tab).contains("another tab")
  tab.click("Undo")
  expect tab.is_visible("Summer, year 2")
}

// The parson has been pleased once, and is disappointed by his second year.
const two_weddings = "drain B2, terrace B4 C4, rain 4, trowel B2, drain B4, rain 4"

test "going back never asks, and the rain then finds each season as it was left" {
  set_time_limit(2m)
  tab = open_played("Two weddings", two_weddings)
  tab.click("Back to the first summer")
  expect tab.count(css("dialog")) == 0
  tab.reload()
  expect tab.texts(css(".calendar h2")) == ["Summer, year 1"]
  expect ["B2", "B4", "C4"].map(tile => caption(tab, tile)) == [
    "B2: a drain on sand",
    "B4: bare sand, terraced to the left",
    "C4: bare sand, terraced to the left",
  ]

  rain(tab, 4)
  expect ["B2", "B4"].map(tile => caption(tab, tile))
    == ["B2: bare sand", "B4: a drain on sand, terraced to the left"]
  expect saved_notebook(tab).journals["Two weddings"]
    == journal_for("Two weddings", two_weddings, 4)
}

test "going back in a tab that has fallen behind catches up, and costs no change" {
  tab = open_played("Two weddings", two_weddings)
  var newer = saved_notebook(tab)
  newer.journals["Two weddings"] = journal_for("Two weddings", "drain B3, rain 2", 2)
  save_unheard(tab, newer)
  tab.click("Back to the first summer")
  newer.journals["Two weddings"].season = 0
  expect saved_notebook(tab) == newer and caption(tab, "B3") == "B3: a drain on sand"
}

test "a tab that has missed only a turn to another season works in the season that it shows" {
  tab = open_garden("own hill")
  rain(tab, 2)
  var newer = saved_notebook(tab)
  newer.journals[own_title].season = 0
  save_unheard(tab, newer)
  use_tool(tab, "Drain", "B3")
  expect saved_notebook(tab).journals[own_title] == journal_for(own_title, "rain 2, drain B3", 2)
}

test "a tab that has fallen behind wins a rosette just when it pleases the visitor" {
  for (shown, missed, expected) in [
    ("peat D4", "peat D4, rain 3", "1/12"),
    ("peat D4, rain 3", "peat C3, rain 3", "0/12"),
  ] {
    var saved = Notebook {}
    saved.older_steps["Something blue"] = steps_from(shown)
    tab = open_saved(json.encode(saved))
    saved.older_steps["Something blue"] = steps_from(missed)
    save_unheard(tab, saved)
    while not tab.is_disabled("Let it rain") { rain(tab, 1) }
    expect score(tab) == expected
    tab.close()
  }
}

test "the next visitor is the one after this, going round to any who were skipped" {
  for next in ["Two weddings", "Something blue"] {
    var nearly = Notebook { open: "The twins" }
    nearly.pleased = visitors[1..].map(it => it.title).filter(it => it != next)
    nearly.older_steps["The twins"] = steps_from("peat C3, chalk C4, rain 4")
    tab = open_saved(json.encode(nearly))
    tab.click("Next visitor")
    expect tab.texts(css(".visitor h2")) == [next]
  }
}

test "the last rosette leads to your own hill" {
  tab = open_saved(json.encode(Notebook { pleased: visitors[1..].map(it => it.title) }))
  use_tool(tab, "Peat bed", "D4")
  rain(tab, 4)
  tab.click("Go to your own hill")
  expect score(tab) == "12/12" and tab.count(css(".tool")) == 10
}

test "a garden can be tended for centuries" {
  set_time_limit(2m)
  var ancient = Notebook { open: own_title }
  ancient.older_steps[own_title] = steps_from("rain 2000")
  tab = open_saved(json.encode(ancient))
  expect tab.is_visible("Summer, year 501")
  rain(tab, 1)
  expect tab.is_visible("Autumn, year 501")
}

test "the game goes on when nothing can be saved" {
  tab = open_page()
  tab.set_storage_full(true)
  use_tool(tab, "Peat bed", "D4")
  rain(tab, 4)
  expect tab.is_visible("A rosette for you")
}

test "a tool is put down when another tab opens a garden without it" {
  first = open_garden("own hill")
  use_tool(first, "Clay", "")
  _ = open_garden("Soft edges")
  expect in_hand(first) == "Bush"
}

test "random clicks and keys break nothing" {
  set_time_limit(2m)
  open_page().run_random_steps(60)
}
