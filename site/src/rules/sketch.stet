// Reads the shorthand in which gardens, wishes and steps are written down. It's all in the source,
// so a wrong word is a bug.
import ./calendar { rains_a_year }
import ./garden { Garden }
import ./hill { Side, tile_named }
import ./plot { Piece, Plot }
import ./request { Visit, Wish }
import ./shade { Shade }
import ./step { Step }
import ./tool { Tool }

// A drawing has a word for each tile, and each letter adds something to it. The soils are `.` for
// sand, `:` for loam and `#` for clay. `B`, `P`, `C` and `D` are a bush, peat, chalk and a drain,
// and `O` is a boulder. `<` and `>` are terraces that spill that way.
pub fn garden_from(drawing: Str) -> Garden {
  Garden { plots: drawing.words().list().map(plot_from) }
}

fn plot_from(word: Str) -> Plot {
  var plot = Plot {}
  for letter in word.chars {
    match letter {
      '.' => plot.soil = :sand
      ':' => plot.soil = :loam
      '#' => plot.soil = :clay
      'B' => plot.piece = Piece.bush
      'P' => plot.piece = Piece.peat
      'C' => plot.piece = Piece.chalk
      'D' => plot.piece = Piece.drain
      'O' => plot.piece = Piece.boulder
      '<' => plot.terrace = Side.left
      '>' => plot.terrace = Side.right
      else => panic("a drawing has an unknown letter")
    }
  }

  plot
}

// A drawn garden that has stood for long enough to be in flower when the gardener arrives.
pub fn grown(drawing: Str) -> Garden {
  var garden = garden_from(drawing)
  for _ in 0..8 * rains_a_year { garden = garden.after_rain() }
  Garden { ..garden, rains: 0 }
}

// Reads wishes such as "blue D3 D4, pink D5".
pub fn visit_after(years: Int, wishes: Str) -> Visit {
  var visit = Visit { years, wishes: [] }
  for phrase in wishes.split(',') {
    words = phrase.words().list()
    shade = Shade.from_name(words[0]) else panic("a wish has an unknown shade")
    for name in words[1..] { visit.wishes.push(Wish { tile: tile_named(name), shade }) }
  }

  visit
}

// Reads a plan such as "peat C3, terrace C3 D4, rain 4".
pub fn steps_from(plan: Str) -> List<Step> {
  var steps = List<Step>()
  for phrase in plan.split(',') {
    words = phrase.words().list()
    if words[0] == "rain" {
      steps.grow_by(words[1].to_int() else panic("a plan has to count its rains"), :rain)
    } else {
      tool = Tool.from_name(words[0]) else panic("a plan has an unknown tool")
      for name in words[1..] { steps.push(:click(tool, tile_named(name))) }
    }
  }

  steps
}
