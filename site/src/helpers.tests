// Ways for a page test to open a garden, to work on the hill, and to read back what's shown.
import json
import test_tabs { BrowserTab, css, open_blank_tab, wait }
import ./art/layout { Point, at, center_of, picture_width }
import ./art/lettering { bubble_center }
import ./rules/hill { tile_named }
import ./rules/notebook { Notebook, SavedJournal }
import ./rules/schedule { changes_from }
import ./rules/sketch { steps_from }
import ./rules/visitors { request_for }

// Opening the page.

pub const small_phone = (390, 667)

// The picture is kept still, which makes it quick to paint and steady to read back.
pub fn open_page(window: (Int, Int)? = none, has_touch_screen: Bool = false) -> BrowserTab {
  tab = open_blank_tab()
  if has_touch_screen { tab.add_touch_screen() }
  tab.set_reduced_motion(true)
  tab.set_frame_rate(4)
  if window is some((width, height)) { tab.resize(width, height) }
  tab.visit("/")
  tab
}

pub fn open_garden(title: Str) -> BrowserTab {
  tab = open_page()
  turn_to(tab, title)
  tab
}

pub fn open_on_phone(title: Str) -> BrowserTab {
  tab = open_page(window: small_phone, has_touch_screen: true)
  turn_to(tab, title)
  tab
}

pub fn open_saved(text: Str) -> BrowserTab {
  tab = open_page()
  store_save(tab, text)
  tab.reload()
  tab
}

// Opens a garden in which these steps were taken, and no rosette was won.
pub fn open_played(title: Str, plan: Str) -> BrowserTab {
  var saved = Notebook { open: title }
  saved.older_steps[title] = steps_from(plan)
  open_saved(json.encode(saved))
}

// The parson has been pleased once, and is disappointed by his second year.
pub const two_weddings = "drain B2, terrace B4 C4, rain 4, trowel B2, drain B4, rain 4"

// The save.

// Players' saves are under this key, so it's spelled out here, and not taken from the page.
pub const save_key = "hydrangea-hillside"
pub const unread_key = "{save_key}.unread"

pub fn saved_text(tab: BrowserTab) -> Text? { tab.stored(:local, save_key) }

pub fn saved_notebook(tab: BrowserTab) -> Notebook {
  json.decode<Notebook>(saved_text(tab) else panic("nothing was saved"))
}

// Saves as another tab would. One that's frozen, or in the back/forward cache, doesn't hear of it.
pub fn store_save(tab: BrowserTab, text: Str?, is_heard: Bool = true) {
  tab.store(:local, save_key, text, is_heard: is_heard)
}

pub fn save_unheard(tab: BrowserTab, saved: Notebook) {
  store_save(tab, json.encode(saved), is_heard: false)
}

// Leaves a change in the save, and the tab as though it had never heard of it.
pub fn miss_change(tab: BrowserTab, make_change: fn()) {
  stale = saved_text(tab)
  make_change()
  newer = saved_text(tab)
  store_save(tab, stale)
  store_save(tab, newer, is_heard: false)
}

// The journal of a garden whose seasons were played in order.
pub fn journal_for(title: Str, plan: Str, season: Size) -> SavedJournal {
  SavedJournal { changes: changes_from(request_for(title), steps_from(plan)), season }
}

// Working on the hill.

pub fn hillside() -> Text { css("#hillside") }

// Where a point near a tile's center is, in the canvas's pixels.
pub fn spot(tab: BrowserTab, tile: Str, offset: Point = Point {}) -> Point {
  (center_of(tile_named(tile)) + offset) * (tab.bounding_box(hillside()).width / picture_width)
}

pub fn turn_to(tab: BrowserTab, title: Str) {
  tab.click("Visitors")
  tab.click(css("dialog button", showing: title))
}

pub fn go_to(tab: BrowserTab, season: Str) { tab.click(css(".seasons [data-tip='{season}']")) }

pub fn rain(tab: BrowserTab, seasons: Int) {
  for _ in 0..seasons { tab.click("Let it rain") }
}

pub fn hover_tile(tab: BrowserTab, tile: Str) {
  point = spot(tab, tile)
  tab.point_at(hillside(), point.x, point.y)
}

// Points so many of the window's pixels from a tile's center.
pub fn point_beside(tab: BrowserTab, tile: Str, right: F64, up: F64) {
  center = spot(tab, tile)
  tab.point_at(hillside(), center.x + right, center.y - up)
}

pub fn use_tool(tab: BrowserTab, tool: Str, tiles: Str) {
  tab.click(css(".tool", showing: tool))
  for tile in tiles.words() {
    hover_tile(tab, tile)
    tab.pointer_down()
    tab.pointer_up()
  }
}

// Presses on the first of these, and goes to each of the others in turn without letting go.
pub fn carry(tab: BrowserTab, path: Str) {
  for index, place in path.words().list() {
    match place {
      "sky" => tab.point_at(hillside(), tab.bounding_box(hillside()).width / 2.0, 20.0)
      "header" => tab.point_at(hillside(), 100.0, -20.0)
      else => hover_tile(tab, place)
    }

    if index == 0 { tab.pointer_down() }
  }
}

pub fn drag(tab: BrowserTab, path: Str) {
  carry(tab, path)
  tab.pointer_up()
}

// Puts a finger on the first of these tiles, and slides it to each of the others.
pub fn touch(tab: BrowserTab, path: Str, finger: Int = 1) {
  for index, tile in path.words().list() {
    point = spot(tab, tile)
    if index == 0 {
      tab.finger_down(hillside(), point.x, point.y, finger: finger)
    } else {
      tab.finger_move(hillside(), point.x, point.y, finger: finger)
    }
  }
}

pub fn tap_tool(tab: BrowserTab, tool: Str, tiles: Str) {
  tab.tap(css(".tool", showing: tool))
  for tile in tiles.words() {
    touch(tab, tile)
    tab.finger_up()
  }
}

// Reading what's written.

pub fn date(tab: BrowserTab) -> Text { tab.texts(css(".calendar h2")).join("") }

pub fn counts(tab: BrowserTab) -> Text { tab.texts(css(".visit span")).join("; ") }

pub fn caption(tab: BrowserTab, tile: Str) -> Text {
  hover_tile(tab, tile)
  tab.texts(css("figcaption")).join("")
}

pub fn listed(tab: BrowserTab) -> List<Text> { tab.texts(css(".uses li span")) }

pub fn reasons_to_wait(tab: BrowserTab) -> List<Text> { tab.texts(css(".uses small")) }

pub fn seasons_that_wait(tab: BrowserTab) -> List<Text> {
  List
    .filled_by(9, index => css(".seasons button.waits:nth-of-type({index + 1})"))
    .filter(button => tab.count(button) == 1)
    .filter_map(button => tab.attribute(button, "data-tip"))
}

pub fn toasts(tab: BrowserTab) -> Text { tab.texts(css(".toast")).join(" ") }

pub fn score(tab: BrowserTab) -> Text { tab.texts(css(".score")).join("") }

pub fn in_hand(tab: BrowserTab) -> Text {
  tab.texts(css(".tool[aria-pressed=true] > span")).join("")
}

// Reading what's painted.

pub const sand = 0xecd9a4
pub const loam = 0x97764f

// Waits for the picture to catch up.
pub fn settle() { wait(1s) }

// Which of some named colors is nearest to the average of a few pixels on a tile.
pub fn nearest_color(tab: BrowserTab, tile: Str, offsets: [Point], colors: [(Str, Int)]) -> Text {
  pixels = offsets.map(offset => {
    point = spot(tab, tile, offset: offset)
    tab.color_at(hillside(), point.x, point.y)
  })

  seen = [pixels.sum(it => it.b), pixels.sum(it => it.g), pixels.sum(it => it.r)]
  nearest = colors.min_by(
    ((_, rgb)) => [0, 1, 2].sum(
      part => (seen[part] / pixels.size - ((rgb >> (8 * part)) & 255)).pow(2)
    )
  )
  (nearest else panic("there are no colors")).0
}

pub fn painted_soils(tab: BrowserTab, tiles: Str) -> Text {
  soils = [("sand", sand), ("loam", loam), ("clay", 0xd2805a)]
  tiles.words().list().map(tile => nearest_color(tab, tile, [at(0.0, 29.0)], soils)).join(" ")
}

const shades: [(Str, Int)] = [
  ("blue", 0x406de7), ("sky", 0x8ed1f5), ("lilac", 0xba94e1), ("blush", 0xfcbfc9),
  ("pink", 0xee4f99), ("leaves", 0x3f8248),
]

pub fn painted_shades(tab: BrowserTab, tiles: Str) -> Text {
  heads = [at(0.0, -16.0), at(-13.0, 0.0), at(13.0, 0.0), at(-26.0, -14.0)]
  tiles.words().list().map(tile => nearest_color(tab, tile, heads, shades)).join(" ")
}

// The flower in each tile's bubble, which is told from a bush by its white rim.
pub fn painted_bubbles(tab: BrowserTab, tiles: Str) -> Text {
  settle()
  florets = [at(0.0, 0.0), at(-5.0, 3.0), at(5.0, -3.0), at(3.0, 5.0)].map(it => bubble_center + it)
  found = tiles.words().list().map(tile => {
    point = spot(tab, tile, offset: bubble_center + at(0.0, -18.0))
    rim = tab.color_at(hillside(), point.x, point.y)
    if min(rim.r, min(rim.g, rim.b)) > 235 {
      nearest_color(tab, tile, florets, shades)
    } else {
      "none"
    }
  })

  found.join(" ")
}

// Those of these tiles whose labels have a tick.
pub fn ticked(tab: BrowserTab, tiles: Str, ground: Int = sand) -> Text {
  colors = [("tick", 0x22884a), ("none", ground)]
  settle()
  names = tiles.words().list()
  names.filter(tile => nearest_color(tab, tile, [at(31.0, 21.0)], colors) == "tick").join(" ")
}

// Those of these tiles that have their names on them.
pub fn painted_names(tab: BrowserTab, tiles: Str) -> Text {
  settle()
  names = tiles.words().list().filter(tile => {
    point = spot(tab, tile, offset: at(-43.5, -15.0))
    pixel = tab.color_at(hillside(), point.x, point.y)
    pixel.r > 240 and pixel.g > 210 and pixel.b < 110
  })

  names.join(" ")
}

// Whether each of these tiles of loam has a solid peat bed, has the ghost of one, or is bare.
pub fn painted_peat(tab: BrowserTab, tiles: Str) -> Text {
  colors = [("ghost", 0x636479), ("solid", 0x39569b), ("bare", loam)]
  settle()
  tiles.words().list().map(tile => nearest_color(tab, tile, [at(0.0, 9.0)], colors)).join(" ")
}

pub fn painted_leaves(tab: BrowserTab, tile: Str) -> Text {
  colors = [("green", 0x3f8248), ("gold", 0xa8823a)]
  nearest_color(tab, tile, [at(12.0, -9.0), at(-12.0, -9.0)], colors)
}
