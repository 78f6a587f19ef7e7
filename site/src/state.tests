import test_tabs { BrowserTab, css }
import ./helpers { caption, open_garden, open_page, rain, use_tool }
import ./rules/sketch { moves_from }

with test_tabs

fn open_saved(text: Str) -> BrowserTab {
  tab = open_page()
  tab.store(:local, "hydrangea-hillside", text)
  tab.reload()
  tab
}

test "a damaged notebook starts a new game" {
  tab = open_saved(`{"diaries":{"Something blue":[{"use":["peat",39]}]}}`)
  rain(tab, 1)
  expect tab.is_visible("Something blue") and tab.is_visible("Autumn, year 1")
}

test "a forged diary can't overdraw the shed" {
  var forged = Notebook {}
  forged.diaries["Something blue"] = moves_from("peat C3 C4")
  tab = open_saved(json.encode(forged))
  expect caption(tab, "C3") == "C3: a peat bed on loam" and caption(tab, "C4") == "C4: bare loam"
}

test "the last rosette leads to your own hill" {
  tab = open_saved(json.encode(Notebook { pleased: visitors[1..].map(it => it.title) }))
  use_tool(tab, "Peat bed", "D4")
  rain(tab, 4)
  tab.click("Go to your own hill")
  expect tab.texts(css(".score")) == ["12/12"] and tab.count(css(".tool")) == 10
}

test "a garden can be tended for centuries" {
  set_time_limit(2m)
  var ancient = Notebook { open: own_title }
  ancient.diaries[own_title] = moves_from("rain 2000")
  tab = open_saved(json.encode(ancient))
  expect tab.is_visible("Summer, year 501")
  rain(tab, 1)
  expect tab.is_visible("Autumn, year 501")
}

test "the game goes on when nothing can be saved" {
  tab = open_page()
  tab.set_storage_full(true)
  use_tool(tab, "Peat bed", "D4")
  rain(tab, 4)
  expect tab.is_visible("A rosette for you")
}

test "a tool is put down when another tab opens a garden without it" {
  first = open_garden("own hill")
  use_tool(first, "Clay", "")
  _ = open_garden("Soft edges")
  expect first.texts(css(".tool[aria-pressed=true] > span")) == ["Bush"]
}

test "random clicks and keys break nothing" {
  set_time_limit(2m)
  open_page().run_random_steps(60)
}
