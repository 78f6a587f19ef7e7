import test_tabs { BrowserTab, wait }
import ../art/layout { Point, at }
import ../helpers {
  go_to, hillside, open_garden, open_played, painted_leaves, rain, settle, spot, use_tool,
}

with test_tabs

fn start_moving(tab: BrowserTab) {
  tab.set_reduced_motion(false)
  settle()
  tab.set_frame_rate(10)
}

// Lets it rain, and lists the places that a fat drop rolls over, in order. Only such a drop is
// opaque, so a trickle never has just its color.
fn watch_shower(tab: BrowserTab, places: [(Str, Point)]) -> List<Text> {
  var seen = List<Text>()
  rain(tab, 1)
  for _ in 0..20 {
    wait(100ms)
    for (name, point) in places {
      pixel = tab.color_at(hillside(), point.x, point.y)
      sighting = match (pixel.r << 16) | (pixel.g << 8) | pixel.b {
        0x6aa5ff => "acid {name}"
        0xff8fc0 => "lime {name}"
        else => continue
      }

      if not seen.has(sighting) { seen.push(sighting) }
    }
  }

  seen
}

test "a shower rolls its own season's shares downhill" {
  set_time_limit(2m)
  tab = open_garden("Dusk to dawn")
  use_tool(tab, "Peat bed", "C3")
  start_moving(tab)
  places = [
    ("below D3", spot(tab, "D3", offset: at(-25.0, 41.5))),
    ("nearing D3", spot(tab, "C3", offset: at(-40.0, 66.4))),
    ("leaving C3", spot(tab, "C3", offset: at(-10.0, 16.6))),
    ("above C3", spot(tab, "C3", offset: at(25.0, -41.5))),
  ]
  expect watch_shower(tab, places) == ["acid leaving C3", "acid nearing D3"]
  expect watch_shower(tab, places) == ["acid leaving C3", "acid below D3", "acid nearing D3"]
}

test "a shower rolls the bottom row's shares into the brook" {
  set_time_limit(2m)
  tab = open_garden("Dusk to dawn")
  use_tool(tab, "Chalk wall", "F9")
  start_moving(tab)
  places = [
    ("at the brook", spot(tab, "F9", offset: at(0.0, 88.0))),
    ("leaving F9", spot(tab, "F9", offset: at(0.0, 22.0))),
  ]
  expect watch_shower(tab, places) == ["lime leaving F9", "lime at the brook"]
}

test "a rain into a kept season has its shower, though that season has uses of its own" {
  set_time_limit(2m)
  tab = open_played("Dusk to dawn", "peat C3, rain 1, chalk C3")
  go_to(tab, "Summer, year 1")
  start_moving(tab)
  places = [("leaving C3", spot(tab, "C3", offset: at(-10.0, 16.6)))]
  expect watch_shower(tab, places) == ["acid leaving C3"]
}

test "a shower begins in the old season, and ends in the new" {
  set_time_limit(2m)
  tab = open_garden("Soft edges")
  use_tool(tab, "Bush", "B3")
  start_moving(tab)
  rain(tab, 1)
  for (pause, expected) in [(600ms, "green"), (1s, "gold")] {
    wait(pause)
    expect painted_leaves(tab, "B3") == expected
  }
}
