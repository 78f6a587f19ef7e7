// Players have saves like this one in their browsers. If a test here fails, the change would lose
// their gardens or rosettes, so take it back, and leave the save and these tests as they are.
import codec
import json
import sha256 { sha256 }
import test_tabs { css }
import ./helpers {
  caption, date, drag, listed, open_garden, open_saved, rain, save_key, saved_text, score, toasts,
  turn_to, use_tool,
}
import ./rules/game { Game }
import ./rules/step { play }
import ./rules/visitors { own_hill, own_title, visitors }

// The page wrote this in January 2027, when every visitor had been pleased and then the player's
// own hill had had a turn of each tool.
const old_save: [u8] = embed "saves/2027-01.json"

// Otherwise, replacing a title in every file would pass.
test "players' saves are at stake: the old save is still just as the page wrote it" {
  expect codec.hex(sha256(old_save))
    == "78ef096cd5a78266f744906a3d8828256c98e391f78c330c8b767c9b2b52d166"
}

test "players' saves are at stake: titles are permanent, and each still takes its own steps" {
  for title, steps in json.decode<Notebook>(old_save.utf8_lossy()).older_steps {
    visitor = visitors.first_where(it => it.title == title)
    expect (visitor?.title else own_title) == title

    var game = Game(visitor?.request else own_hill)
    for step in steps { play(edit game, step) }
    expect visitor is none or game.verdict == :pleased
  }
}

test "players' saves are at stake: an old one opens with every step and rosette" with test_tabs {
  set_time_limit(2m)
  tab = open_saved(old_save.utf8_lossy())
  expect score(tab) == "12/12"
  for index, year in [2, 2, 2, 2, 2, 2, 2, 3, 3, 3, 3, 3] {
    tab.click("Visitors")
    tab.click(css(".guest:nth-child({index + 1})"))
    expect tab.is_visible("Summer, year {year}") and tab.is_visible("A rosette for you")
  }

  tab.click("Go to your own hill")
  expect tab.is_visible("Autumn, year 2")
  expect ["A2", "A3", "B3", "C3", "C4", "D3", "F1", "F9"].map(tile => caption(tab, tile)) == [
    "A2: a peat bed on sand", "A3: a chalk wall on sand", "B3: a lilac bush on clay",
    "C3: a drain on sand", "C4: bare sand, terraced to the right", "D3: bare loam",
    "F1: a lilac bush on sand", "F9: a lilac bush on loam",
  ]
}

// The page wrote this before pieces could be moved. It has each kind of change that there then was.
const journals_save: [u8] = embed "saves/2027-01-journals.json"

test "players' saves are at stake: one with journals opens as it was left" with test_tabs {
  set_time_limit(2m)
  tab = open_saved(journals_save.utf8_lossy())
  expect score(tab) == "1/12" and date(tab) == "Autumn, year 1"
  expect ["A1", "B3", "C3", "C4"].map(tile => caption(tab, tile)) == [
    "A1: bare loam",
    "B3: a drain on clay",
    "C3: bare sand",
    "C4: bare sand, terraced to the right",
  ]
  turn_to(tab, "The twins")
  expect date(tab) == "Summer, year 2" and tab.is_visible("A rosette for you")
}

test "players' saves are at stake: neither is taken for one that can't be read" with test_tabs {
  set_time_limit(2m)
  tab = open_saved(each(old_save.utf8_lossy(), journals_save.utf8_lossy()))
  expect toasts(tab) == ""
  tab.click("Let it rain")
  expect tab.stored_keys(:local) == [save_key]
}

// Neither save from January has a move in it.
const save_with_move = `{"open":"The twins","diaries":{},"journals":{"The twins":{"changes":[`
  + `{"add":[0,{"job":{"place":"peat"},"tile":10}]},`
  + `{"add":[0,{"job":{"move":["peat",11]},"tile":10}]}],"season":0}},`
  + `"pleased":[],"shows_loss":false}`

test "players' saves are at stake: a move is saved in just these words" with test_tabs {
  tab = open_garden("The twins")
  use_tool(tab, "Peat bed", "C2")
  drag(tab, "C2 C3")
  expect saved_text(tab) == save_with_move
}

test "players' saves are at stake: one with a move opens, and can be played on" with test_tabs {
  set_time_limit(2m)
  tab = open_saved(save_with_move)
  expect toasts(tab) == ""
  expect listed(tab) == ["Peat bed placed on C2", "Peat bed moved from C2 to C3"]
  use_tool(tab, "Chalk wall", "C4")
  rain(tab, 4)
  expect score(tab) == "1/12"
}

test "starting over leaves an older page's clicks in the save, and none comes back" with test_tabs {
  set_time_limit(2m)
  older = `{"open":"The twins","diaries":{"The twins":[{"use":["peat",10]},"rain"]}`
  tab = open_saved(older + "}")
  expect date(tab) == "Autumn, year 1" and caption(tab, "C2") == "C2: a peat bed on loam"
  drag(tab, "C2 C3")
  expect listed(tab) == ["Peat bed moved from C2 to C3"]
  tab.click("Start over")
  tab.click("Clear it")
  tab.reload()
  expect date(tab) == "Summer, year 1"
  expect ["C2", "C3"].map(tile => caption(tab, tile)) == ["C2: bare loam", "C3: bare sand"]
  expect saved_text(tab)
    == older
      + `,"journals":{"The twins":{"changes":[],"season":0}},"pleased":[],"shows_loss":false}`
}
