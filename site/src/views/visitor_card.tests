import json
import test_tabs { BrowserTab, css, role }
import ../helpers {
  caption, counts, hillside, loam, nearest_color, open_garden, open_page, painted_names,
  painted_shades, rain, sand, score, settle, store_save, ticked, toasts, use_tool,
}
import ../art/layout { Point, at, picture_width }
import ../rules/notebook { Notebook }
import ../rules/sketch { steps_from }

with test_tabs

test "the first visitor is pleased by following the advice" {
  tab = open_page()
  use_tool(tab, "Peat bed", "D4")
  for (outlook, progress) in [
    ("Buds set in 3 rains", "0 of 3 planted in the right soil"),
    ("Buds set in 2 rains", "2 of 3 planted in the right soil"),
    ("Buds set in the next rain", "3 of 3 will bud as asked"),
    ("The buds have set", "3 of 3 budded as asked"),
  ] {
    expect tab.is_visible(outlook) and tab.texts(css(".visit span")) == [progress]
    rain(tab, 1)
  }

  settle()
  expect painted_shades(tab, "E4 E5 F5") == "blue blue blue"
  expect tab.is_visible("A rosette for you") and tab.is_disabled("Let it rain")
  expect score(tab) == "1/12"
  tab.click("Next visitor")
  expect tab.is_visible("Soft edges") and tab.is_visible("Summer, year 1")
}

test "a disappointed visitor says why, and going back keeps the first summer's uses" {
  tab = open_garden("Soft edges")
  use_tool(tab, "Chalk wall", "D3")
  use_tool(tab, "Bush", "E3 E4")
  rain(tab, 4)
  expect tab.is_visible("E3 was to be blush, but it bloomed pink. 2 others missed too.")
  expect tab.is_visible("1 of 4 bloomed as asked") and score(tab) == "0/12"
  tab.click("Back to the first summer")
  expect tab.is_visible("Summer, year 1") and caption(tab, "D3") == "D3: a chalk wall on sand"
  expect tab.texts(css(".tool b")) == ["2 left", "0 left"]
}

test "a refused click is explained, and leaves nothing to undo" {
  tab = open_page()
  use_tool(tab, "Peat bed", "E4")
  expect toasts(tab).contains("has to stay") and tab.is_disabled("Undo")
  use_tool(tab, "Peat bed", "D4 C3")
  expect toasts(tab).contains("none left") and caption(tab, "C3") == "C3: bare loam"
  use_tool(tab, "Peat bed", "D4 C3")
  expect caption(tab, "C3") == "C3: a peat bed on loam"
}

test "a rosette is won once, and kept" {
  tab = open_page()
  use_tool(tab, "Peat bed", "D4")
  rain(tab, 4)
  tab.press("ctrl+z")
  expect tab.is_visible("Spring, year 1")
  expect score(tab) == "1/12"
  rain(tab, 1)
  tab.reload()
  tab.click("Visitors")
  expect tab.count(css(".rosette")) == 1
}

test "the labels move on to the second visit once the first is granted" {
  tab = open_garden("Two weddings")
  papers = [("blue", 0x1a4bd1), ("pink", 0xe81779), ("sand", sand)]
  expect tab.is_visible(role(:img, "pink at D4, E4, E5"))
  expect tab.is_visible(role(:img, "blue at D4, E4, E5"))
  use_tool(tab, "Drain", "B2")
  use_tool(tab, "Terrace", "B4 C4")
  settle()
  expect nearest_color(tab, "D4", [at(0.0, 31.0)], papers) == "pink"
  rain(tab, 4)
  settle()
  expect nearest_color(tab, "D4", [at(0.0, 31.0)], papers) == "blue"
  expect tab.texts(css(".visit p"))
    == ["Summer, year 2 Granted", "Summer, year 3 0 of 3 planted in the right soil"]
  expect tab.is_visible("Delighted, and coming back") and score(tab) == "0/12"
}

test "the visitor's boat is on the brook only during the visit" {
  tab = open_page()
  colors = [("hull", 0xfbf1dd), ("water", 0x68adc2)]
  rain(tab, 3)
  settle()
  expect nearest_color(tab, "F2", [at(20.0, 103.0)], colors) == "water"
  rain(tab, 1)
  settle()
  expect nearest_color(tab, "F2", [at(20.0, 103.0)], colors) == "hull"
}

test "the little map has each wish in its place and color" {
  tab = open_garden("One blue note")
  expect tab.count(css("circle.pink")) == 6
  expect tab.attribute(css("circle.blue"), "cx") == "500"
  expect tab.attribute(css("circle.blue"), "cy") == "431"
}

test "only the labels that are on course have a tick" {
  tab = open_page()
  use_tool(tab, "Peat bed", "D3")
  rain(tab, 2)
  expect ticked(tab, "E4 E5", ground: loam) == "E4"
}

test "on the day, the ticks, the count and the complaint follow the flowers and not the soil" {
  set_time_limit(2m)
  (budded_in, swapped_for, count, complaint, ticks) = each(
    ("Peat bed", "Chalk wall", 6, "B2 was to be pink, but it bloomed blue. 3 others", "C3"),
    ("Chalk wall", "Peat bed", 4, "C2 was to be blue, but it bloomed pink. 5 others", "B2"),
  )
  tab = open_garden("A sailor's jersey")
  use_tool(tab, budded_in, "A2")
  rain(tab, 7)
  use_tool(tab, swapped_for, "A2")
  rain(tab, 1)
  settle()
  expect tab.texts(css(".visit span")) == ["{count} of 10 bloomed as asked"]
  expect tab.texts(css(".ending p")) == ["{complaint} missed too."]
  expect ticked(tab, "B2 C3") == ticks
}

test "the last winter's ticks follow each placement and Undo, and then come true" {
  set_time_limit(2m)
  labels = "D3 D4 D5 E3 E4 E5 E6 F5"
  tab = open_garden("The twins")
  if each(false, true) { tab.click("Forecast") }
  use_tool(tab, "Peat bed", "C3")
  use_tool(tab, "Chalk wall", "C4")
  rain(tab, 2)
  expect (ticked(tab, labels), counts(tab)) == (labels, "8 of 8 will bud as asked")
  use_tool(tab, "Peat bed", "C3")
  expect (ticked(tab, labels), counts(tab)) == ("D5 E3 E4 E5 E6 F5", "6 of 8 will bud as asked")
  tab.click("Undo")
  expect (ticked(tab, labels), counts(tab)) == (labels, "8 of 8 will bud as asked")
  use_tool(tab, "Peat bed", "C3")
  rain(tab, 1)
  expect (ticked(tab, labels), counts(tab)) == ("D5 E3 E4 E5 E6 F5", "6 of 8 budded as asked")
}

test "the right answer has every tick in its last winter" {
  set_time_limit(2m)
  labels = "B2 B3 C2 C3 C4 D3 D4 E3 E4 E5"
  tab = open_garden("A sailor's jersey")
  for (tool, rains) in [("Peat bed", 4), ("Chalk wall", 1), ("Peat bed", 1)] {
    use_tool(tab, tool, "A2")
    rain(tab, rains)
  }

  expect counts(tab) == "8 of 10 will bud as asked"
  expect ticked(tab, labels) == "C2 C3 C4 D3 D4 E3 E4 E5"
  use_tool(tab, "Chalk wall", "A2")
  expect counts(tab) == "10 of 10 will bud as asked" and ticked(tab, labels) == labels
}

test "an earlier winter goes by the soil as it is" {
  tab = open_garden("A sailor's jersey")
  use_tool(tab, "Chalk wall", "A2")
  rain(tab, 2)
  expect counts(tab) == "2 of 10 planted in the right soil"
}

test "in the last winter, the right soil isn't ticked until it has a bush" {
  tab = open_garden("Soft edges")
  use_tool(tab, "Chalk wall", "B3")
  rain(tab, 2)
  expect counts(tab) == "0 of 4 will bud as asked"
  use_tool(tab, "Bush", "E4")
  expect counts(tab) == "1 of 4 will bud as asked" and ticked(tab, "E3 E4 E5 E6") == "E4"
}

test "each of two visits has its own last winter" {
  tab = open_garden("Two weddings")
  use_tool(tab, "Drain", "B2")
  use_tool(tab, "Terrace", "B4 C4")
  rain(tab, 2)
  expect counts(tab) == "3 of 3 will bud as asked; The visit after"
  rain(tab, 4)
  expect counts(tab) == "Granted; 0 of 3 will bud as asked"
}

// The corner of a mouth is up in a smile, and down in a frown. The face is `size` pixels to a unit.
fn expression(tab: BrowserTab, canvas: Str, center: Point, size: F64) -> Text {
  corners = [("smile", at(5.5, 13.7)), ("frown", at(5.5, 18.2))]
  darkest = corners.min_by(((_, corner)) => {
    point = center + corner * size
    tab.color_at(canvas, point.x, point.y).g
  })

  (darkest else panic("a mouth has corners")).0
}

fn on_the_request(tab: BrowserTab) -> Text {
  portrait = css(".visitor canvas")
  width = tab.bounding_box(portrait).width
  expression(tab, portrait, at(width, width) * 0.5, width / 100.0)
}

test "the portrait frowns with the parson, and smiles again when you go back" {
  set_time_limit(2m)
  tab = open_garden("Two weddings")
  use_tool(tab, "Drain", "B2")
  use_tool(tab, "Terrace", "B4 C4")
  rain(tab, 4)
  use_tool(tab, "Trowel", "B2")
  use_tool(tab, "Drain", "B4")
  expect on_the_request(tab) == "smile"
  rain(tab, 4)
  expect tab.is_visible("Not quite") and on_the_request(tab) == "frown"
  expect tab.has_text(css(".ending"), "D4 was to be") and painted_names(tab, "D4 E4 E5") == "D4"
  tab.click("Back to the first summer")
  expect on_the_request(tab) == "smile"
}

fn in_the_boat(tab: BrowserTab) -> Text {
  settle()
  scale = tab.bounding_box(hillside()).width / picture_width
  expression(tab, hillside(), at(200.0, 663.0) * scale, 0.68 * scale)
}

test "at every kind of visit, however it came to be shown, both faces agree" {
  set_time_limit(2m)
  tab = open_page()
  for (plan, face) in [
    ("rain 4", "frown"),
    ("drain B2, terrace B4 C4, rain 4", "smile"),
    ("drain B2, terrace B4 C4, rain 8", "frown"),
    (
      "drain B2, terrace B4 C4, rain 4, trowel B2 C4, drain B4, terrace B2 B2 C3 C3, rain 4",
      "smile",
    ),
  ] {
    var saved = Notebook { open: "Two weddings" }
    saved.older_steps["Two weddings"] = steps_from(plan)
    store_save(tab, json.encode(saved))
    expect (plan, on_the_request(tab), in_the_boat(tab)) == (plan, face, face)
    tab.reload()
    expect (plan, on_the_request(tab), in_the_boat(tab)) == (plan, face, face)
  }
}
