import test_tabs { BrowserTab, becomes_true, css }
import ../helpers {
  hillside, hover_tile, open_page, painted_bubbles, painted_names, rain, settle, spot, ticked,
  use_tool,
}

with test_tabs

test "a postcard is a PNG that's named for its garden" {
  tab = open_page()
  settle()
  tab.click("Save a postcard")
  expect becomes_true(10s, () => tab.downloads().size == 1)
  card = tab.downloads()[0]
  expect card.name == "Something blue.png"
  expect card.body.be32(16) == 1500 and card.body.be32(20) == 1250
}

// Takes some steps, and returns the picture that they download.
fn postcard_from(tab: BrowserTab, steps: fn()) -> List<u8> {
  earlier = tab.downloads().size
  steps()
  expect becomes_true(10s, () => tab.downloads().size > earlier)
  tab.downloads()[earlier].body
}

test "a postcard that's saved by keyboard has no cursor or ghost on it" {
  set_time_limit(2m)
  tab = open_page()
  settle()
  clean = postcard_from(tab, () => tab.click("Save a postcard"))
  tab.press_in(css("[role=application]"), "up")
  settle()
  tab.press("shift+tab")
  settle()
  is_clean = postcard_from(tab, () => tab.press("enter")) == clean
  expect is_clean
}

test "a postcard has no names on it, and the hill gets them back" {
  set_time_limit(2m)
  tab = open_page()
  use_tool(tab, "Peat bed", "D4")
  rain(tab, 1)
  tab.click("Forecast")
  settle()
  clean = postcard_from(tab, () => tab.click("Save a postcard"))
  tab.click("Stuck? Show an answer")
  expect painted_names(tab, "D4") == "D4"
  is_clean = postcard_from(tab, () => tab.click("Save a postcard")) == clean
  expect is_clean and painted_names(tab, "D4") == "D4"
}

test "a postcard has none of Look ahead's flowers or ticks, and the hill gets them back" {
  set_time_limit(2m)
  tab = open_page()
  use_tool(tab, "Peat bed", "D4")
  clean = postcard_from(tab, () => tab.click("Save a postcard"))
  tab.click("Look ahead")
  expect painted_bubbles(tab, "E4") == "blue" and ticked(tab, "E4") == "E4"
  is_clean = postcard_from(tab, () => tab.click("Save a postcard")) == clean
  expect is_clean and painted_bubbles(tab, "E4") == "blue"
}

type Device = mouse | finger | keyboard

test "whatever pointed at the hill, and whatever saves it, the postcard is the same" {
  set_time_limit(2m)
  tab = open_page()
  settle()
  clean = postcard_from(tab, () => tab.click("Save a postcard"))
  point = spot(tab, "C3")
  var spoiled = List<(Device, Device)>()
  for pointer in Device.all {
    for saver in Device.all {
      match pointer {
        :mouse => {
          hover_tile(tab, "C3")
          settle()
          tab.hover(css("h1"))
        }
        :finger => {
          tab.finger_down(hillside(), point.x, point.y)
          settle()
          tab.cancel_touch()
        }
        :keyboard => tab.press_in(css("[role=application]"), "up")
      }

      settle()
      card = postcard_from(tab, () => match saver {
        :mouse => tab.click("Save a postcard")
        :finger => tab.tap("Save a postcard")
        :keyboard => tab.press_in("Save a postcard", "enter")
      })

      if card != clean { spoiled.push((pointer, saver)) }
    }
  }

  expect spoiled == []
}
