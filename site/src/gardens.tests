import json
import test_tabs { css }
import ./helpers { open_saved, rain, score, use_tool }
import ./rules/notebook { Notebook }
import ./rules/sketch { steps_from }

with test_tabs

test "the next visitor is the one after this, going round to any who were skipped" {
  for next in ["Two weddings", "Something blue"] {
    var nearly = Notebook { open: "The twins" }
    nearly.pleased = visitors[1..].map(it => it.title).filter(it => it != next)
    nearly.older_steps["The twins"] = steps_from("peat C3, chalk C4, rain 4")
    tab = open_saved(json.encode(nearly))
    tab.click("Next visitor")
    expect tab.texts(css(".visitor h2")) == [next]
  }
}

test "the last rosette leads to your own hill" {
  tab = open_saved(json.encode(Notebook { pleased: visitors[1..].map(it => it.title) }))
  use_tool(tab, "Peat bed", "D4")
  rain(tab, 4)
  tab.click("Go to your own hill")
  expect score(tab) == "12/12" and tab.count(css(".tool")) == 10
}
