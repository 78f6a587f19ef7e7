import test_tabs { css }
import ../helpers { open_garden, open_played, rain }

with test_tabs

test "starting over asks first" {
  tab = open_garden("own hill")
  rain(tab, 2)
  tab.click("Start over")
  tab.click("Cancel")
  expect tab.is_visible("Winter, year 1")
  tab.click("Start over")
  tab.click("Clear it")
  expect tab.is_visible("Summer, year 1")
}

test "a phone repeats the count of the visit that's awaited" {
  set_time_limit(2m)
  tab = open_played("Two weddings", "drain B2, terrace B4 C4, rain 3")
  tab.resize(390, 667)
  for (button, count) in [
    ("Look ahead", "Summer, year 2: 3 of 3 will bloom as asked"),
    ("Let it rain", "Summer, year 3: 0 of 3 will bloom as asked"),
    ("Look ahead", "Summer, year 3: 0 of 3 planted in the right soil"),
  ] {
    tab.click(button)
    expect tab.texts(css(".count")) == [count]
  }
}
