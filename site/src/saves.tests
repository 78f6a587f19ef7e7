import codec
import json
import sha256 { sha256 }
import test_tabs { BrowserTab, css, wait }
import ./helpers {
  caption, date, drag, listed, open_garden, open_page, open_saved, rain, save_key, saved_notebook,
  saved_text, score, store_save, toasts, turn_to, unread_key, use_tool,
}
import ./rules/game { Game }
import ./rules/sketch { steps_from }
import ./rules/step { play }
import ./rules/visitors { own_hill, own_title, visitors }

with test_tabs

// Players have saves like these in their browsers. If a test that says so fails, the change would
// lose their gardens or rosettes, so take it back, and leave the saves and those tests as they are.

// The page wrote this in January 2027, when every visitor had been pleased and then the player's
// own hill had had a turn of each tool.
const old_save: [u8] = embed "saves/2027-01.json"

// Otherwise, replacing a title in every file would pass.
test "players' saves are at stake: the old save is still just as the page wrote it" {
  expect codec.hex(sha256(old_save))
    == "78ef096cd5a78266f744906a3d8828256c98e391f78c330c8b767c9b2b52d166"
}

test "players' saves are at stake: titles are permanent, and each still takes its own steps" {
  for title, steps in json.decode<Notebook>(old_save.utf8_lossy()).older_steps {
    visitor = visitors.first_where(it => it.title == title)
    expect (visitor?.title else own_title) == title

    var game = Game(visitor?.request else own_hill)
    for step in steps { play(edit game, step) }
    expect visitor is none or game.verdict == :pleased
  }
}

test "players' saves are at stake: an old one opens with every step and rosette" {
  set_time_limit(2m)
  tab = open_saved(old_save.utf8_lossy())
  expect score(tab) == "12/12"
  for index, year in [2, 2, 2, 2, 2, 2, 2, 3, 3, 3, 3, 3] {
    tab.click("Visitors")
    tab.click(css(".guest:nth-child({index + 1})"))
    expect tab.is_visible("Summer, year {year}") and tab.is_visible("A rosette for you")
  }

  tab.click("Go to your own hill")
  expect tab.is_visible("Autumn, year 2")
  expect ["A2", "A3", "B3", "C3", "C4", "D3", "F1", "F9"].map(tile => caption(tab, tile)) == [
    "A2: a peat bed on sand", "A3: a chalk wall on sand", "B3: a lilac bush on clay",
    "C3: a drain on sand", "C4: bare sand, terraced to the right", "D3: bare loam",
    "F1: a lilac bush on sand", "F9: a lilac bush on loam",
  ]
}

// The page wrote this before pieces could be moved. It has each kind of change that there then was.
const journals_save: [u8] = embed "saves/2027-01-journals.json"

test "players' saves are at stake: one with journals opens as it was left" {
  set_time_limit(2m)
  tab = open_saved(journals_save.utf8_lossy())
  expect score(tab) == "1/12" and date(tab) == "Autumn, year 1"
  expect ["A1", "B3", "C3", "C4"].map(tile => caption(tab, tile)) == [
    "A1: bare loam",
    "B3: a drain on clay",
    "C3: bare sand",
    "C4: bare sand, terraced to the right",
  ]
  turn_to(tab, "The twins")
  expect date(tab) == "Summer, year 2" and tab.is_visible("A rosette for you")
}

test "players' saves are at stake: neither is taken for one that can't be read" {
  set_time_limit(2m)
  tab = open_saved(each(old_save.utf8_lossy(), journals_save.utf8_lossy()))
  expect toasts(tab) == ""
  tab.click("Let it rain")
  expect tab.stored_keys(:local) == [save_key]
}

// Neither save from January has a move in it.
const save_with_move = `{"open":"The twins","diaries":{},"journals":{"The twins":{"changes":[`
  + `{"add":[0,{"job":{"place":"peat"},"tile":10}]},`
  + `{"add":[0,{"job":{"move":["peat",11]},"tile":10}]}],"season":0}},`
  + `"pleased":[],"shows_loss":false}`

test "players' saves are at stake: a move is saved in just these words" {
  tab = open_garden("The twins")
  use_tool(tab, "Peat bed", "C2")
  drag(tab, "C2 C3")
  expect saved_text(tab) == save_with_move
}

test "players' saves are at stake: one with a move opens, and can be played on" {
  set_time_limit(2m)
  tab = open_saved(save_with_move)
  expect toasts(tab) == ""
  expect listed(tab) == ["Peat bed placed on C2", "Peat bed moved from C2 to C3"]
  use_tool(tab, "Chalk wall", "C4")
  rain(tab, 4)
  expect score(tab) == "1/12"
}

test "starting over leaves an older page's clicks in the save, and none comes back" {
  set_time_limit(2m)
  older = `{"open":"The twins","diaries":{"The twins":[{"use":["peat",10]},"rain"]}`
  tab = open_saved(older + "}")
  expect date(tab) == "Autumn, year 1" and caption(tab, "C2") == "C2: a peat bed on loam"
  drag(tab, "C2 C3")
  expect listed(tab) == ["Peat bed moved from C2 to C3"]
  tab.click("Start over")
  tab.click("Clear it")
  tab.reload()
  expect date(tab) == "Summer, year 1"
  expect ["C2", "C3"].map(tile => caption(tab, tile)) == ["C2: bare loam", "C3: bare sand"]
  expect saved_text(tab)
    == older
      + `,"journals":{"The twins":{"changes":[],"season":0}},"pleased":[],"shows_loss":false}`
}

test "a forged save can't overdraw the shed" {
  var forged = Notebook {}
  forged.older_steps["Something blue"] = steps_from("peat C3 C4")
  tab = open_saved(json.encode(forged))
  expect caption(tab, "C3") == "C3: a peat bed on loam" and caption(tab, "C4") == "C4: bare loam"
}

test "a refused step in an older save doesn't cost the steps after it" {
  var stale = Notebook {}
  stale.older_steps["Something blue"] = steps_from("chalk C3, peat D4, rain 3")
  tab = open_saved(json.encode(stale))
  rain(tab, 1)
  expect tab.is_visible("A rosette for you")
}

test "the game goes on when nothing can be saved" {
  tab = open_page()
  tab.set_storage_full(true)
  use_tool(tab, "Peat bed", "D4")
  rain(tab, 4)
  expect tab.is_visible("A rosette for you")
}

test "changes outlast a reload, and can still be undone" {
  tab = open_garden("own hill")
  use_tool(tab, "Clay", "B3")
  rain(tab, 1)
  tab.reload()
  expect tab.is_visible("Autumn, year 1")
  tab.click("Undo")
  expect tab.is_visible("Summer, year 1") and caption(tab, "B3") == "B3: bare clay"
  tab.click("Undo")
  expect tab.is_disabled("Undo") and caption(tab, "B3") == "B3: bare sand"
}

// Saves that can't be read, and those that only look as if they couldn't.

const sound = `{"diaries":{"The twins":["rain"]},"pleased":["Soft edges"]}`
const damaged = `{"diaries":{"Something blue":[{"use":["peat",39]}]}}`

fn warns_of_loss(tab: BrowserTab) -> Bool {
  tab.is_visible(
    "Your saved gardens couldn't be read, so this is a new game. The old text is still kept in "
      + "this browser."
  )
}

fn is_still_kept(tab: BrowserTab, text: Str) -> Bool {
  [save_key, unread_key].any(key => tab.stored(:local, key) == text)
}

test "a damaged notebook starts a new game, and says so until the first change" {
  tab = open_saved(damaged)
  expect warns_of_loss(tab) and score(tab) == "0/12"
  rain(tab, 1)
  expect tab.is_visible("Something blue") and tab.is_visible("Autumn, year 1")
  expect not warns_of_loss(tab) and is_still_kept(tab, damaged)
  tab.reload()
  expect tab.is_visible("Autumn, year 1") and not warns_of_loss(tab)
}

test "a save that has a part the game would drop is set aside, however deep that part is" {
  set_time_limit(2m)
  tab = open_garden("The twins")
  use_tool(tab, "Peat bed", "C3")
  use_tool(tab, "Chalk wall", "C4")
  rain(tab, 4)
  won = saved_text(tab) else panic("nothing was saved")
  for text in [
    won.replace("journals", "jornals"),
    won.replace("pleased", "plaesed"),
    sound.replace("diaries", "diarys"),
    `{"x":1}`,
    won.replace(`"season"`, `"note":"mine","season"`),
    won.replace(`"tile":12`, `"tile":12,"depth":2`),
    won.replace(`"tile":12`, `"tile":12,"tile":13`),
    won.replace(`"season":4}`, `"season":4},"The twins":{"changes":[],"season":0}`),
  ] {
    tab.store(:local, unread_key, none)
    store_save(tab, text, is_heard: false)
    tab.reload()
    expect (text, warns_of_loss(tab), score(tab)) == (text, true, "0/12")
    rain(tab, 1)
    expect tab.stored(:local, unread_key) == text
  }
}

test "a second damaged save is set aside without losing the first" {
  set_time_limit(2m)
  tab = open_saved(damaged)
  rain(tab, 1)
  store_save(tab, `{"x":1}`, is_heard: false)
  tab.reload()
  rain(tab, 1)
  expect tab.stored(:local, unread_key) == damaged
  expect tab.stored(:local, "{unread_key}.2") == `{"x":1}`
}

test "a save that only lacks parts, or has a garden that this page doesn't know, loses nothing" {
  set_time_limit(2m)
  text = each("\{}", sound, `{"diaries":{"A later garden":["rain"]},"pleased":["A later garden"]}`)
  tab = open_saved(text)
  expect not warns_of_loss(tab)
  rain(tab, 1)
  (before, after) = (json.decode<Notebook>(text), saved_notebook(tab))
  expect (after.older_steps, after.pleased) == (before.older_steps, before.pleased)
}

test "an open garden that this page doesn't know appears as your own hill, and takes its changes" {
  set_time_limit(2m)
  tab = open_saved(`{"open":"A later garden","diaries":{"A later garden":["rain"]}}`)
  expect tab.texts(css(".visitor h2")) == ["Your own hill"] and date(tab) == "Autumn, year 1"
  use_tool(tab, "Drain", "B3")
  expect saved_notebook(tab).journals.keys() == ["A later garden"] and not warns_of_loss(tab)
  turn_to(tab, "own hill")
  expect date(tab) == "Summer, year 1" and caption(tab, "B3") == "B3: bare sand"
}

type Discovery = on_loading | heard | on_raining | on_undoing | on_opening_a_garden

test "whatever the damage, and however it's found, the player is told and the text is kept" {
  set_time_limit(2m)
  tab = open_page()
  for text in ["", "[]", sound.first_bytes(30), sound.replace("rain", "snow")] {
    for discovery in Discovery.all {
      for key in tab.stored_keys(:local) { tab.store(:local, key, none) }
      expect not warns_of_loss(tab)
      store_save(tab, text, is_heard: discovery == :heard)
      match discovery {
        :on_loading => tab.reload()
        :heard => {}
        :on_raining => rain(tab, 1)
        :on_undoing => tab.press("ctrl+z")
        :on_opening_a_garden => turn_to(tab, "Soft edges")
      }

      expect (discovery, warns_of_loss(tab), is_still_kept(tab, text)) == (discovery, true, true)
    }
  }
}

test "a tab that still has the gardens saves them again, and doesn't call it a new game" {
  tab = open_saved(sound)
  store_save(tab, damaged, is_heard: each(true, false))
  expect not warns_of_loss(tab)
  rain(tab, 1)
  tab.reload()
  expect score(tab) == "1/12" and saved_notebook(tab).older_steps.has("The twins")
  expect not warns_of_loss(tab) and is_still_kept(tab, damaged)
}

type Farewell = dismissal | rain | placement | rain_in_another_tab

test "only a dismissal or a change takes the warning of a loss away, and then it stays away" {
  set_time_limit(2m)
  tab = open_saved(damaged)
  use_tool(tab, "Tester", "C3")
  use_tool(tab, "Peat bed", "E4")
  tab.press("ctrl+z")
  turn_to(tab, "Soft edges")
  wait(30s)
  tab.reload()
  expect warns_of_loss(tab)
  match each(Farewell.all) {
    :dismissal => tab.click("Got it")
    :rain => rain(tab, 1)
    :placement => use_tool(tab, "Bush", "C3")
    :rain_in_another_tab => rain(open_page(), 1)
  }

  expect not warns_of_loss(tab)
  tab.press("ctrl+z")
  tab.reload()
  expect not warns_of_loss(tab) and is_still_kept(tab, damaged)
}

test "the warning of a loss goes at the first press, even if nothing can be saved" {
  set_time_limit(2m)
  tab = open_saved(damaged)
  tab.set_storage_full(each(false, true))
  expect warns_of_loss(tab)
  tab.click(each("Dismiss", "Let it rain"))
  turn_to(tab, "Soft edges")
  expect not warns_of_loss(tab) and is_still_kept(tab, damaged)
}

test "a new player and a sound save hear of no loss" {
  tab = open_page()
  expect not warns_of_loss(tab)
  rain(tab, 1)
  tab.reload()
  expect not warns_of_loss(tab)
}
