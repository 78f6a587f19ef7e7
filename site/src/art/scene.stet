// Puts the whole picture together, from the back to the front.
import browser
import ../rules/garden { Garden }
import ./countryside { paint_countryside }
import ./ground { paint_ground }
import ./layout { center_of }
import ./pen { Pen, placed }
import ./stamps { Stamps, one_tile, whole_picture }

// Neighbors look different, though only this many of each thing are ever painted.
const variations = 3

pub fn paint_land(pen: Pen, edit stamps: Stamps, garden: Garden) {
  season = garden.season()
  stamps.press(pen, season.name, whole_picture, sheet => paint_countryside(sheet, season))
  for tile, plot in garden.plots {
    seed = tile % variations
    placed(pen, center_of(tile), () => {
      name = "{plot.soil.name} {season.name} {seed}"
      stamps.press(pen, name, one_tile, sheet => paint_ground(sheet, plot.soil, season, seed))
    })
  }
}
