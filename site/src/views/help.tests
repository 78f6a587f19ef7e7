import test_tabs { css }
import ../helpers { open_page }

with test_tabs

test "How to play says what a tick means" {
  tab = open_page()
  tab.click("How to play")
  expect tab.has_text(css("dialog"), "it means that the next rain will bud that bush as asked")
}

test "How to play explains seasons, waiting and Look ahead, with their keys" {
  tab = open_page()
  tab.click("How to play")
  for heading in ["Rework any season", "A use can wait", "Look ahead"] {
    expect tab.texts(css("dialog h3")).has(heading)
  }

  for label in ["The season before", "Look ahead"] {
    expect tab.has_text(css("dl.shortcuts"), label)
  }
}

test "How to play explains both ways to move a piece" {
  tab = open_page()
  tab.click("How to play")
  for phrase in [
    "by mouse or finger",
    "M lifts the piece under the cursor",
    "Escape puts it back",
  ] {
    expect tab.has_text(css("dialog"), phrase)
  }

  expect tab.has_text(css("dl.shortcuts"), "Lift a piece")
}
